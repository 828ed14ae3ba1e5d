// Shows that `is_right_plan` leaves the code no freedom, so that a combination's score is fixed by
// the rules and not by what `plan` happens to return.

part of backpressure

// A combination has only one right plan.
pub proof fn right_plans_agree(scheduler: Scheduler, backlogs: [Amount], a: Plan, b: Plan) {
  require is_right_plan(scheduler, backlogs, a), is_right_plan(scheduler, backlogs, b)
  require a.combination == b.combination

  claim a == b

  shorter = min(a.orders.size, b.orders.size)
  first_orders_agree(scheduler, backlogs, a, b, shorter)
  if shorter < a.orders.size { next_order_is_matched(scheduler, backlogs, a, b, shorter) }
  if shorter < b.orders.size { next_order_is_matched(scheduler, backlogs, b, a, shorter) }
  prove a.orders == b.orders
}

proof fn first_orders_agree(
  scheduler: Scheduler,
  backlogs: [Amount],
  a: Plan,
  b: Plan,
  count: Int,
) {
  require is_right_plan(scheduler, backlogs, a), is_right_plan(scheduler, backlogs, b)
  require a.combination == b.combination, 0 <= count <= min(a.orders.size, b.orders.size)

  claim a.orders[..count] == b.orders[..count]

  if count > 0 {
    first_orders_agree(scheduler, backlogs, a, b, count - 1)
    next_order_is_matched(scheduler, backlogs, a, b, count - 1)
    next_order_is_matched(scheduler, backlogs, b, a, count - 1)
    prove a.orders[count - 1] == b.orders[count - 1]
  }
}

// After the same orders, `b` has to match `a`'s next one, in rank and then in amount.
proof fn next_order_is_matched(
  scheduler: Scheduler,
  backlogs: [Amount],
  a: Plan,
  b: Plan,
  at: Int,
) {
  require is_right_plan(scheduler, backlogs, a), is_right_plan(scheduler, backlogs, b)
  require a.combination == b.combination, 0 <= at < a.orders.size, at <= b.orders.size
  require a.orders[..at] == b.orders[..at]

  spec listed = scheduler.network.combinations[a.combination].transfers
  spec next = a.orders[at]

  claim at < b.orders.size
    and not outranks(scheduler, backlogs, listed, next.transfer, b.orders[at].transfer)
    and if b.orders[at].transfer == next.transfer { b.orders[at].amount >= next.amount }

  less_would_not_saturate(scheduler.network, backlogs, a.orders, at, 0)
  prove at < b.orders.size
  if b.orders[at].transfer == next.transfer and b.orders[at].amount < next.amount {
    less_would_not_saturate(scheduler.network, backlogs, a.orders, at, b.orders[at].amount)
    prove b.orders[..at + 1] == a.orders[..at] + [Move { ..next, amount: b.orders[at].amount }]
  }
}

// A safe order shows that its transfer could move that much, after the orders before it.
proof fn less_would_not_saturate(
  network: Network,
  backlogs: [Amount],
  orders: [Move],
  at: Int,
  amount: Amount,
) {
  require never_overdraws(network, backlogs, orders), never_overfills(network, backlogs, orders)
  require keeps_to_rates(network, orders), 0 <= at < orders.size, amount < orders[at].amount

  spec id = orders[at].transfer

  claim not is_saturated(network, backlogs, orders[..at], id)
  claim not is_saturated(network, backlogs, orders[..at] + [Move { transfer: id, amount }], id)

  transfer = network.transfers[id]
  prove orders[..at].sum(order => if order.transfer == id { order.amount } else { 0 }) == 0
  prove taken_from(network, orders[..at], transfer.from) + orders[at].amount
    <= taken_from(network, orders, transfer.from)
  if transfer.to is some(to) {
    prove sent_to(network, orders[..at], to) + orders[at].amount <= sent_to(network, orders, to)
  }
}
