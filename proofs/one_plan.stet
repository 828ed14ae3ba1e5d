// Shows that `is_right_plan` leaves the code no freedom, so that a combination's score is fixed by
// the rules and not by what `plan` happens to return.

part of backpressure

// A combination has only one right plan.
pub proof fn right_plans_agree(scheduler: Scheduler, backlogs: [Amount], a: Plan, b: Plan) {
  require is_right_plan(scheduler, backlogs, a), is_right_plan(scheduler, backlogs, b)
  require a.combination == b.combination

  claim a == b

  listed = unjammed(scheduler, scheduler.network.combinations[a.combination])
  right_orders_agree(scheduler, backlogs, listed, a.orders, b.orders)
}

// So a choice that passes over a combination for losing too much misses no right plan.
proof fn right_plan_is_not_hopeless(scheduler: Scheduler, backlogs: [Amount], plan: Plan) {
  require is_right_plan(scheduler, backlogs, plan)

  claim not loses_too_much(scheduler, backlogs, plan.combination)

  listed = unjammed(scheduler, scheduler.network.combinations[plan.combination])
  prove every other: List<Move> {
    if are_right_orders(scheduler, backlogs, listed, other) { other == plan.orders }
  } by {
    right_orders_agree(scheduler, backlogs, listed, other, plan.orders)
  }
}

proof fn right_orders_agree(
  scheduler: Scheduler,
  backlogs: [Amount],
  listed: [TransferId],
  a: [Move],
  b: [Move],
) {
  require are_right_orders(scheduler, backlogs, listed, a)
  require are_right_orders(scheduler, backlogs, listed, b)

  claim a == b

  shorter = min(a.size, b.size)
  first_orders_agree(scheduler, backlogs, listed, a, b, shorter)
  if shorter < a.size {
    next_order_is_matched(scheduler, backlogs, listed, a, b, shorter)
  }

  if shorter < b.size {
    next_order_is_matched(scheduler, backlogs, listed, b, a, shorter)
  }
}

proof fn first_orders_agree(
  scheduler: Scheduler,
  backlogs: [Amount],
  listed: [TransferId],
  a: [Move],
  b: [Move],
  count: Int,
) {
  require are_right_orders(scheduler, backlogs, listed, a)
  require are_right_orders(scheduler, backlogs, listed, b)
  require 0 <= count <= min(a.size, b.size)

  claim a[..count] == b[..count]

  if count > 0 {
    first_orders_agree(scheduler, backlogs, listed, a, b, count - 1)
    next_order_is_matched(scheduler, backlogs, listed, a, b, count - 1)
    next_order_is_matched(scheduler, backlogs, listed, b, a, count - 1)
  }
}

// After the same orders, `b` has to match `a`'s next one, in rank and then in amount.
proof fn next_order_is_matched(
  scheduler: Scheduler,
  backlogs: [Amount],
  listed: [TransferId],
  a: [Move],
  b: [Move],
  at: Int,
) {
  require are_right_orders(scheduler, backlogs, listed, a)
  require are_right_orders(scheduler, backlogs, listed, b)
  require 0 <= at < a.size, at <= b.size
  require a[..at] == b[..at]

  spec next = a[at]

  claim at < b.size
    and not comes_before(scheduler, backlogs, listed, a[..at], next.transfer, b[at].transfer)
    and if b[at].transfer == next.transfer { b[at].amount >= next.amount }

  less_would_not_saturate(scheduler.network, backlogs, a, at, 0)

  // The next transfer could still move something, so `b` can't end here.
  prove at < b.size
  if b[at].transfer == next.transfer and b[at].amount < next.amount {
    less_would_not_saturate(scheduler.network, backlogs, a, at, b[at].amount)
  }
}

// A safe order shows that its transfer could move that much, after the orders before it.
proof fn less_would_not_saturate(
  network: Network,
  backlogs: [Amount],
  orders: [Move],
  at: Int,
  amount: Amount,
) {
  require never_overdraws(network, backlogs, orders), never_overfills(network, backlogs, orders)
  require keeps_to_rates(network, orders), 0 <= at < orders.size, amount < orders[at].amount

  spec id = orders[at].transfer

  claim not is_saturated(network, backlogs, orders[..at], id)
  claim not is_saturated(network, backlogs, orders[..at] + [Move { transfer: id, amount }], id)
}
