// The rules that a combination's orders have to meet, whichever round gave them. They're only for
// claims, and proofs/one_plan.stet shows that just one list of orders meets them.

part of backpressure

// The orders are safe, they're served by rank, and no listed transfer that's still wanted could
// move any more.
pub spec fn are_right_orders(
  scheduler: Scheduler,
  backlogs: [Amount],
  listed: [TransferId],
  orders: [Move],
) -> Bool {
  network = scheduler.network
  never_overdraws(network, backlogs, orders)
    and never_overfills(network, backlogs, orders)
    and keeps_to_rates(network, orders)
    and (every id in listed {
      if is_wanted(scheduler, backlogs, orders, id) { is_saturated(network, backlogs, orders, id) }
    })
    and is_served_by_rank(scheduler, backlogs, listed, orders)
}

// Each order is for a transfer that may go next, and takes all that the earlier ones left for it.
pub spec fn is_served_by_rank(
  scheduler: Scheduler,
  backlogs: [Amount],
  listed: [TransferId],
  orders: [Move],
) -> Bool {
  every i, order in orders {
    order.amount > 0
      and may_go_next(scheduler, backlogs, listed, orders[..i], order.transfer)
      and is_saturated(scheduler.network, backlogs, orders[..i + 1], order.transfer)
  }
}

// After the earlier orders, the transfer is wanted, and none that comes before it could move more.
spec fn may_go_next(
  scheduler: Scheduler,
  backlogs: [Amount],
  listed: [TransferId],
  earlier: [Move],
  id: TransferId,
) -> Bool {
  listed.has(id) and is_wanted(scheduler, backlogs, earlier, id) and every other in listed {
    if comes_before(scheduler, backlogs, listed, earlier, other, id) {
      is_saturated(scheduler.network, backlogs, earlier, other)
    }
  }
}

spec fn is_wanted(
  scheduler: Scheduler,
  backlogs: [Amount],
  earlier: [Move],
  id: TransferId,
) -> Bool {
  (gain_of(scheduler, backlogs, id) > 0 and not is_short(scheduler.network, backlogs, earlier, id))
    or is_still_in_overdue_round(scheduler, backlogs, earlier, id)
}

// The transfer entered the overdue round, and the earlier orders took nothing from its source.
spec fn is_still_in_overdue_round(
  scheduler: Scheduler,
  backlogs: [Amount],
  earlier: [Move],
  id: TransferId,
) -> Bool {
  from = source_of(scheduler.network, id) else return false
  enters_overdue_round(scheduler, backlogs, id)
    and taken_from(scheduler.network, earlier, from) == 0
}

// The transfer's source is overdue, and its gain fits in a score.
spec fn enters_overdue_round(scheduler: Scheduler, backlogs: [Amount], id: TransferId) -> Bool {
  from = source_of(scheduler.network, id) else return false
  is_overdue(scheduler, backlogs, from) and gain_of(scheduler, backlogs, id) >= i128.min_value()
}

spec fn comes_before(
  scheduler: Scheduler,
  backlogs: [Amount],
  listed: [TransferId],
  earlier: [Move],
  a: TransferId,
  b: TransferId,
) -> Bool {
  if is_still_in_overdue_round(scheduler, backlogs, earlier, b) {
    is_still_in_overdue_round(scheduler, backlogs, earlier, a)
      and goes_first_in_overdue_round(scheduler, backlogs, listed, earlier, a, b)
  } else {
    is_still_in_overdue_round(scheduler, backlogs, earlier, a)
      or (outranks(scheduler, backlogs, listed, a, b)
        and not is_short(scheduler.network, backlogs, earlier, a))
  }
}

// Transfer `a` is from a later queue than `b`, or from one that's as late and was added first. Or
// they're from the same one, and `a` is its better way out.
spec fn goes_first_in_overdue_round(
  scheduler: Scheduler,
  backlogs: [Amount],
  listed: [TransferId],
  earlier: [Move],
  a: TransferId,
  b: TransferId,
) -> Bool {
  from_a = source_of(scheduler.network, a) else return false
  from_b = source_of(scheduler.network, b) else return false
  if from_a == from_b {
    return is_better_way_out(scheduler, backlogs, listed, earlier, a, b)
  }

  lead = lateness_of(scheduler, from_a) - lateness_of(scheduler, from_b)
  lead > 0 or (lead == 0 and from_a < from_b)
}

// A full load at a positive gain comes first. Otherwise the greater gain does, and a tie goes to a
// full load, and then to the first listed.
spec fn is_better_way_out(
  scheduler: Scheduler,
  backlogs: [Amount],
  listed: [TransferId],
  earlier: [Move],
  a: TransferId,
  b: TransferId,
) -> Bool {
  (gain_a, gain_b) = (gain_of(scheduler, backlogs, a), gain_of(scheduler, backlogs, b))
  is_a_full = not is_short(scheduler.network, backlogs, earlier, a)
  is_b_full = not is_short(scheduler.network, backlogs, earlier, b)
  if is_a_full and not is_b_full { return gain_a > 0 or gain_a >= gain_b }
  if is_b_full and not is_a_full { return gain_b <= 0 and gain_a > gain_b }
  outranks(scheduler, backlogs, listed, a, b)
}

// Transfer `a` gains more than `b`, or gains the same and is listed first.
spec fn outranks(
  scheduler: Scheduler,
  backlogs: [Amount],
  listed: [TransferId],
  a: TransferId,
  b: TransferId,
) -> Bool {
  lead = gain_of(scheduler, backlogs, a) - gain_of(scheduler, backlogs, b)
  lead > 0 or (lead == 0 and position_in(listed, a) < position_in(listed, b))
}
