// The lemmas about the order of serving that serving.stet and choice.stet need.

part of backpressure

// Filling a transfer in its turn keeps the orders in rank, and undoes nothing that was settled.
proof fn fill_keeps_rank(
  scheduler: Scheduler,
  backlogs: [Amount],
  listed: [TransferId],
  earlier: [Move],
  orders: [Move],
  id: TransferId,
) {
  require is_served_by_rank(scheduler, backlogs, listed, earlier)
  require orders == earlier or has_its_turn(scheduler, backlogs, listed, earlier, id)
  require orders == earlier or is_saturated(scheduler.network, backlogs, orders, id)
  require adds_at_most(earlier, orders, id)

  claim is_served_by_rank(scheduler, backlogs, listed, orders)
  claim every other: TransferId {
    if is_saturated(scheduler.network, backlogs, earlier, other) {
      is_saturated(scheduler.network, backlogs, orders, other)
    }
  }

  claim every other: TransferId {
    if is_short(scheduler.network, backlogs, earlier, other) {
      is_short(scheduler.network, backlogs, orders, other)
    }
  }

  claim every other: TransferId {
    if is_urgent(scheduler, backlogs, orders, other) {
      is_urgent(scheduler, backlogs, earlier, other)
    }
  }
}

// Just the late transfers have turns. Each has a first, and a second if it needs several items.
spec fn are_turns_of(
  scheduler: Scheduler,
  backlogs: [Amount],
  ids: [TransferId],
  turns: [Turn],
) -> Bool {
  (every turn in turns {
    ids.has(turn.id)
      and is_late(scheduler, backlogs, turn.id)
      and source_of(scheduler.network, turn.id) == turn.from
      and turn.lateness == lateness_of(scheduler, turn.from)
      and turn.gain == gain_of(scheduler, backlogs, turn.id)
  })
    and (every id in ids {
      if is_late(scheduler, backlogs, id) {
        any turn in turns { turn.id == id and not turn.may_be_short }
      }
    })
    and every id in ids {
      if is_late(scheduler, backlogs, id) and smallest_load_of(scheduler.network, id) > 1 {
        any turn in turns { turn.id == id and turn.may_be_short }
      }
    }
}

spec fn are_in_turn(listed: [TransferId], turns: [Turn]) -> Bool {
  every i, turn in turns {
    every j in 0..i { is_earlier_turn(listed, turns[j], turn) }
  }
}

spec fn is_earlier_turn(listed: [TransferId], a: Turn, b: Turn) -> Bool {
  if a.lateness != b.lateness { return a.lateness > b.lateness }
  if a.from != b.from { return a.from < b.from }
  if a.is_preferred() != b.is_preferred() { return a.is_preferred() }
  if a.gain != b.gain { return a.gain > b.gain }
  if a.may_be_short != b.may_be_short { return b.may_be_short }
  position_in(listed, a.id) < position_in(listed, b.id)
}

// After these orders, the turn would give no other.
spec fn is_used_up(scheduler: Scheduler, backlogs: [Amount], orders: [Move], turn: Turn) -> Bool {
  not is_urgent(scheduler, backlogs, orders, turn.id)
    or is_saturated(scheduler.network, backlogs, orders, turn.id)
    or (is_short(scheduler.network, backlogs, orders, turn.id) and not turn.may_be_short)
}

// The first turn that isn't used up belongs to the transfer that the rules put next.
proof fn next_turn_is_right(
  scheduler: Scheduler,
  backlogs: [Amount],
  listed: [TransferId],
  turns: [Turn],
  at: Int,
  earlier: [Move],
) {
  require are_turns_of(scheduler, backlogs, listed, turns), are_in_turn(listed, turns)
  require 0 <= at < turns.size
  require every done in turns[..at] { is_used_up(scheduler, backlogs, earlier, done) }

  spec next = turns[at]

  claim is_used_up(scheduler, backlogs, earlier, next)
    or has_its_turn(scheduler, backlogs, listed, earlier, next.id)

  prove every turn in turns {
    if is_earlier_turn(listed, turn, next) { is_used_up(scheduler, backlogs, earlier, turn) }
  }
}

proof fn orders_stay_saturated(
  scheduler: Scheduler,
  backlogs: [Amount],
  listed: [TransferId],
  orders: [Move],
) {
  require is_served_by_rank(scheduler, backlogs, listed, orders)

  claim every order in orders {
    is_saturated(scheduler.network, backlogs, orders, order.transfer)
  }
}

// No order is from a later queue than the first is.
proof fn first_order_is_latest(
  scheduler: Scheduler,
  backlogs: [Amount],
  listed: [TransferId],
  orders: [Move],
  at: Int,
) {
  require are_right_orders(scheduler, backlogs, listed, orders), 0 <= at < orders.size

  claim lateness_behind(scheduler, backlogs, orders[at])
    <= lateness_behind(scheduler, backlogs, orders[0])

  id = orders[at].transfer
  prove not is_saturated(scheduler.network, backlogs, orders[..0], id)
}
