// The lemmas about the order of serving that the rounds and choice.stet need.

part of backpressure

// Filling the next transfer keeps the orders in rank, and undoes nothing that was settled.
proof fn fill_keeps_rank(
  scheduler: Scheduler,
  backlogs: [Amount],
  listed: [TransferId],
  earlier: [Move],
  orders: [Move],
  id: TransferId,
) {
  require is_served_by_rank(scheduler, backlogs, listed, earlier)
  require orders == earlier or may_go_next(scheduler, backlogs, listed, earlier, id)
  require orders == earlier or is_saturated(scheduler.network, backlogs, orders, id)
  require adds_at_most(earlier, orders, id)

  claim is_served_by_rank(scheduler, backlogs, listed, orders)
  claim every other: TransferId {
    if is_saturated(scheduler.network, backlogs, earlier, other) {
      is_saturated(scheduler.network, backlogs, orders, other)
    }
  }

  claim every other: TransferId {
    if is_short(scheduler.network, backlogs, earlier, other) {
      is_short(scheduler.network, backlogs, orders, other)
    }
  }

  claim every other: TransferId {
    if is_still_in_overdue_round(scheduler, backlogs, orders, other) {
      is_still_in_overdue_round(scheduler, backlogs, earlier, other)
    }
  }
}

// The first attempt that isn't used up belongs to the transfer that the rules put next.
proof fn next_attempt_is_right(
  scheduler: Scheduler,
  backlogs: [Amount],
  listed: [TransferId],
  attempts: [Attempt],
  at: Int,
  earlier: [Move],
) {
  require are_attempts_of(scheduler, backlogs, listed, attempts), are_in_order(listed, attempts)
  require 0 <= at < attempts.size
  require every done in attempts[..at] { is_used_up(scheduler, backlogs, earlier, done) }

  spec next = attempts[at]

  claim is_used_up(scheduler, backlogs, earlier, next)
    or may_go_next(scheduler, backlogs, listed, earlier, next.id)

  prove every attempt in attempts {
    if is_earlier_attempt(listed, attempt, next) {
      is_used_up(scheduler, backlogs, earlier, attempt)
    }
  }
}

proof fn orders_stay_saturated(
  scheduler: Scheduler,
  backlogs: [Amount],
  listed: [TransferId],
  orders: [Move],
) {
  require is_served_by_rank(scheduler, backlogs, listed, orders)

  claim every order in orders {
    is_saturated(scheduler.network, backlogs, orders, order.transfer)
  }
}

// No order is from a later queue than the first is.
proof fn first_order_is_latest(
  scheduler: Scheduler,
  backlogs: [Amount],
  listed: [TransferId],
  orders: [Move],
  at: Int,
) {
  require are_right_orders(scheduler, backlogs, listed, orders), 0 <= at < orders.size

  claim lateness_behind(scheduler, backlogs, orders[at])
    <= lateness_behind(scheduler, backlogs, orders[0])

  id = orders[at].transfer
  prove not is_saturated(scheduler.network, backlogs, orders[..0], id)
}
