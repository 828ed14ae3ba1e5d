// Decides which of a combination's transfers are served, and in what order.

part of backpressure

// Serves the overdue queues, and then the other transfers by gain.
fn Scheduler.orders_for(self, backlogs: [Amount], listed: [TransferId]) -> List<Move> {
  proved require backlogs.size == @network.queues.size
  proved require are_sound_ids(listed, @network.transfers.size)

  claim are_right_orders(self, backlogs, listed, result)

  var draft = Draft {}, served = Set<TransferId>()
  if @network.has_longest_waits {
    draft = @serve_overdue(backlogs, listed)
    served = Set.of(draft.orders.map(order => order.transfer))
  }

  spec first_round = draft.orders

  prove every id: TransferId { served.has(id) == has_order_for(first_round, id) }
  prove every order in first_round {
    is_saturated(@network, backlogs, first_round, order.transfer)
  } by {
    orders_stay_saturated(self, backlogs, listed, first_round)
  }

  ranked = @ranked(backlogs, listed)
  for at, id in ranked {
    invariant is_sound_draft(@network, backlogs, draft)
    invariant is_served_by_rank(self, backlogs, listed, draft.orders)
    invariant has_served_overdue(self, backlogs, listed, draft.orders)
    invariant every order in draft.orders {
      served.has(order.transfer) or ranked[..at].has(order.transfer)
    }

    invariant every done: TransferId {
      if served.has(done) or ranked[..at].has(done) {
        is_saturated(@network, backlogs, draft.orders, done)
          or is_short(@network, backlogs, draft.orders, done)
      }
    }

    if served.has(id) { continue }
    spec earlier = draft.orders
    prove every other in listed {
      if outranks(self, backlogs, listed, other, id) { ranked[..at].has(other) }
    }

    prove if is_still_in_overdue_round(self, backlogs, earlier, id) {
      is_saturated(@network, backlogs, earlier, id)
    }

    draft.fill(@network, backlogs, id)
    proof fill_keeps_rank(self, backlogs, listed, earlier, draft.orders, id)
  }

  draft.orders
}

// Gives each overdue queue one order, in the first of its attempts that can still move anything.
fn Scheduler.serve_overdue(self, backlogs: [Amount], listed: [TransferId]) -> Draft {
  proved require backlogs.size == @network.queues.size
  proved require are_sound_ids(listed, @network.transfers.size)

  claim is_sound_draft(@network, backlogs, result)
  claim is_served_by_rank(self, backlogs, listed, result.orders)
  claim has_served_overdue(self, backlogs, listed, result.orders)

  var draft = Draft {}
  attempts = @overdue_attempts(backlogs, listed)
  for at, attempt in attempts {
    invariant is_sound_draft(@network, backlogs, draft)
    invariant is_served_by_rank(self, backlogs, listed, draft.orders)
    invariant every done in attempts[..at] { is_used_up(self, backlogs, draft.orders, done) }

    if (draft.taken.get(attempt.from) else 0) > 0 { continue }
    spec earlier = draft.orders
    proof next_attempt_is_right(self, backlogs, listed, attempts, at, earlier)
    draft.fill(@network, backlogs, attempt.id, attempt.may_be_short)
    proof fill_keeps_rank(self, backlogs, listed, earlier, draft.orders, attempt.id)
  }

  draft
}

// A transfer's chance to serve an overdue queue.
type Attempt { id: TransferId, from: QueueId, lateness: Amount, gain: i128, may_be_short: Bool }

// A full load only goes before a greater gain if it gains something itself. Otherwise no debt could
// deter it, and it could move items round a loop in place of letting them out.
fn Attempt.is_preferred(self) -> Bool { @gain > 0 and not @may_be_short }

// Returns an attempt for each transfer from an overdue queue, even one that loses. A queue mustn't
// wait for ever to make up a load, so each transfer that needs more than one item has a second
// attempt, in which its load may be short.
//
// They're in order of lateness and of their sources. A queue's preferred attempts come first, and
// then the greatest gain, a full load, and the first listed.
fn Scheduler.overdue_attempts(self, backlogs: [Amount], ids: [TransferId]) -> List<Attempt> {
  proved require backlogs.size == @network.queues.size
  proved require are_sound_ids(ids, @network.transfers.size)

  claim are_attempts_of(self, backlogs, ids, result) and are_in_order(ids, result)

  var attempts = List<Attempt>()
  for at, id in ids {
    invariant are_attempts_of(self, backlogs, ids[..at], attempts)
    invariant every i, attempt in attempts {
      every j in 0..i {
        attempts[j].may_be_short != attempt.may_be_short
          or position_in(ids, attempts[j].id) < position_in(ids, attempt.id)
      }
    }

    Transfer { from, smallest_load, .. } = @network.transfers[id]
    if @lateness(backlogs, from) is some(lateness) and @gain(backlogs, id) is some(gain) {
      first = Attempt { id, from, lateness, gain, may_be_short: false }
      attempts.push(first)
      if smallest_load > 1 { attempts.push(Attempt { ..first, may_be_short: true }) }
    }
  }

  attempts.sort_with((a, b) => {
    if a.lateness != b.lateness { return a.lateness > b.lateness }
    if a.from != b.from { return a.from < b.from }
    if a.is_preferred() != b.is_preferred() { return a.is_preferred() }
    if a.gain != b.gain { a.gain > b.gain } else { b.may_be_short and not a.may_be_short }
  })

  attempts
}

type Candidate { id: TransferId, gain: i128 }

// Returns the transfers that gain something, with the greatest gain first. Those that tie stay in
// the order that they were listed.
fn Scheduler.ranked(self, backlogs: [Amount], ids: [TransferId]) -> List<TransferId> {
  proved require backlogs.size == @network.queues.size
  proved require are_sound_ids(ids, @network.transfers.size)

  claim are_sound_ids(result, @network.transfers.size)
  claim every id in result { ids.has(id) and gain_of(self, backlogs, id) > 0 }
  claim every id in ids {
    if gain_of(self, backlogs, id) > 0 { result.has(id) }
  }

  claim every i, id in result {
    every j in 0..i { outranks(self, backlogs, ids, result[j], id) }
  }

  var candidates = List<Candidate>()
  for at, id in ids {
    invariant every candidate in candidates {
      candidate.gain == gain_of(self, backlogs, candidate.id)
        and position_in(ids, candidate.id) < at
    }

    invariant every i, candidate in candidates {
      every j in 0..i {
        position_in(ids, candidates[j].id) < position_in(ids, candidate.id)
      }
    }

    invariant every done in ids[..at] {
      if gain_of(self, backlogs, done) > 0 {
        any candidate in candidates { candidate.id == done }
      }
    }

    if @gain(backlogs, id) is some(gain) and gain > 0 { candidates.push(Candidate { id, gain }) }
  }

  candidates.sort_with((a, b) => a.gain > b.gain)
  candidates.map(candidate => candidate.id)
}

// The orders are safe, they're served by rank, and no listed transfer that's still wanted could
// move any more.
pub spec fn are_right_orders(
  scheduler: Scheduler,
  backlogs: [Amount],
  listed: [TransferId],
  orders: [Move],
) -> Bool {
  network = scheduler.network
  never_overdraws(network, backlogs, orders)
    and never_overfills(network, backlogs, orders)
    and keeps_to_rates(network, orders)
    and (every id in listed {
      if is_wanted(scheduler, backlogs, orders, id) { is_saturated(network, backlogs, orders, id) }
    })
    and is_served_by_rank(scheduler, backlogs, listed, orders)
}

// Each order is for a transfer that may go next, and takes all that the earlier ones left for it.
pub spec fn is_served_by_rank(
  scheduler: Scheduler,
  backlogs: [Amount],
  listed: [TransferId],
  orders: [Move],
) -> Bool {
  every i, order in orders {
    order.amount > 0
      and may_go_next(scheduler, backlogs, listed, orders[..i], order.transfer)
      and is_saturated(scheduler.network, backlogs, orders[..i + 1], order.transfer)
  }
}

// After the earlier orders, the transfer is wanted, and none that comes before it could move more.
spec fn may_go_next(
  scheduler: Scheduler,
  backlogs: [Amount],
  listed: [TransferId],
  earlier: [Move],
  id: TransferId,
) -> Bool {
  listed.has(id) and is_wanted(scheduler, backlogs, earlier, id) and every other in listed {
    if comes_before(scheduler, backlogs, listed, earlier, other, id) {
      is_saturated(scheduler.network, backlogs, earlier, other)
    }
  }
}

spec fn is_wanted(
  scheduler: Scheduler,
  backlogs: [Amount],
  earlier: [Move],
  id: TransferId,
) -> Bool {
  (gain_of(scheduler, backlogs, id) > 0 and not is_short(scheduler.network, backlogs, earlier, id))
    or is_still_in_overdue_round(scheduler, backlogs, earlier, id)
}

// The transfer entered the overdue round, and the earlier orders took nothing from its source.
spec fn is_still_in_overdue_round(
  scheduler: Scheduler,
  backlogs: [Amount],
  earlier: [Move],
  id: TransferId,
) -> Bool {
  from = source_of(scheduler.network, id) else return false
  enters_overdue_round(scheduler, backlogs, id)
    and taken_from(scheduler.network, earlier, from) == 0
}

// The transfer's source is overdue, and its gain fits in a score.
spec fn enters_overdue_round(scheduler: Scheduler, backlogs: [Amount], id: TransferId) -> Bool {
  from = source_of(scheduler.network, id) else return false
  is_overdue(scheduler, backlogs, from) and gain_of(scheduler, backlogs, id) >= i128.min_value()
}

// None of the transfers could move anything for an overdue queue that has had no order.
spec fn has_served_overdue(
  scheduler: Scheduler,
  backlogs: [Amount],
  ids: [TransferId],
  orders: [Move],
) -> Bool {
  every id in ids {
    if is_still_in_overdue_round(scheduler, backlogs, orders, id) {
      is_saturated(scheduler.network, backlogs, orders, id)
    }
  }
}

spec fn has_order_for(orders: [Move], id: TransferId) -> Bool {
  any order in orders { order.transfer == id }
}

spec fn comes_before(
  scheduler: Scheduler,
  backlogs: [Amount],
  listed: [TransferId],
  earlier: [Move],
  a: TransferId,
  b: TransferId,
) -> Bool {
  if is_still_in_overdue_round(scheduler, backlogs, earlier, b) {
    is_still_in_overdue_round(scheduler, backlogs, earlier, a)
      and goes_first_in_overdue_round(scheduler, backlogs, listed, earlier, a, b)
  } else {
    is_still_in_overdue_round(scheduler, backlogs, earlier, a)
      or (outranks(scheduler, backlogs, listed, a, b)
        and not is_short(scheduler.network, backlogs, earlier, a))
  }
}

// Transfer `a` is from a later queue than `b`, or from one that's as late and was added first. Or
// they're from the same one, and `a` is its better way out.
spec fn goes_first_in_overdue_round(
  scheduler: Scheduler,
  backlogs: [Amount],
  listed: [TransferId],
  earlier: [Move],
  a: TransferId,
  b: TransferId,
) -> Bool {
  from_a = source_of(scheduler.network, a) else return false
  from_b = source_of(scheduler.network, b) else return false
  if from_a == from_b {
    return is_better_way_out(scheduler, backlogs, listed, earlier, a, b)
  }

  lead = lateness_of(scheduler, from_a) - lateness_of(scheduler, from_b)
  lead > 0 or (lead == 0 and from_a < from_b)
}

// A full load at a positive gain comes first. Otherwise the greater gain does, and a tie goes to a
// full load, and then to the first listed.
spec fn is_better_way_out(
  scheduler: Scheduler,
  backlogs: [Amount],
  listed: [TransferId],
  earlier: [Move],
  a: TransferId,
  b: TransferId,
) -> Bool {
  (gain_a, gain_b) = (gain_of(scheduler, backlogs, a), gain_of(scheduler, backlogs, b))
  is_a_full = not is_short(scheduler.network, backlogs, earlier, a)
  is_b_full = not is_short(scheduler.network, backlogs, earlier, b)
  if is_a_full and not is_b_full { return gain_a > 0 or gain_a >= gain_b }
  if is_b_full and not is_a_full { return gain_b <= 0 and gain_a > gain_b }
  outranks(scheduler, backlogs, listed, a, b)
}

// Transfer `a` gains more than `b`, or gains the same and is listed first.
spec fn outranks(
  scheduler: Scheduler,
  backlogs: [Amount],
  listed: [TransferId],
  a: TransferId,
  b: TransferId,
) -> Bool {
  lead = gain_of(scheduler, backlogs, a) - gain_of(scheduler, backlogs, b)
  lead > 0 or (lead == 0 and position_in(listed, a) < position_in(listed, b))
}
