// The second round of serving, which gives what's left to the transfers that gain something.

part of backpressure

// Adds to the overdue round's orders, the greatest gain first, and returns them all.
fn Scheduler.serve_by_gain(
  self,
  backlogs: [Amount],
  listed: [TransferId],
  take draft: Draft,
) -> List<Move> {
  proved require backlogs.size == @network.queues.size
  proved require are_sound_ids(listed, @network.transfers.size)
  proved require is_sound_draft(@network, backlogs, draft)
  proved require is_served_by_rank(self, backlogs, listed, draft.orders)
  proved require has_served_overdue(self, backlogs, listed, draft.orders)

  claim are_right_orders(self, backlogs, listed, result)

  var served = Set<TransferId>()
  if not draft.orders.is_empty() { served = Set.of(draft.orders.map(order => order.transfer)) }
  spec first_round = draft.orders

  prove every order in first_round {
    is_saturated(@network, backlogs, first_round, order.transfer)
  } by {
    orders_stay_saturated(self, backlogs, listed, first_round)
  }

  ranked = @ranked(backlogs, listed)
  for at, id in ranked {
    // The orders stay safe and in rank, as the overdue round left them.
    invariant is_sound_draft(@network, backlogs, draft)
      and is_served_by_rank(self, backlogs, listed, draft.orders)
    invariant has_served_overdue(self, backlogs, listed, draft.orders)
    invariant every order in draft.orders {
      served.has(order.transfer) or ranked[..at].has(order.transfer)
    }

    invariant every done: TransferId {
      if served.has(done) or ranked[..at].has(done) {
        is_saturated(@network, backlogs, draft.orders, done)
          or is_short(@network, backlogs, draft.orders, done)
      }
    }

    if served.has(id) { continue }
    spec earlier = draft.orders
    prove every other in listed {
      if outranks(self, backlogs, listed, other, id) { ranked[..at].has(other) }
    }

    draft.fill(@network, backlogs, id)
    proof fill_keeps_rank(self, backlogs, listed, earlier, draft.orders, id)
  }

  draft.orders
}

type Candidate { id: TransferId, gain: i128 }

// Returns the transfers that gain something, with the greatest gain first. Those that tie stay in
// the order that they were listed.
fn Scheduler.ranked(self, backlogs: [Amount], ids: [TransferId]) -> List<TransferId> {
  proved require backlogs.size == @network.queues.size
  proved require are_sound_ids(ids, @network.transfers.size)

  claim are_sound_ids(result, @network.transfers.size)
  claim every id in result { ids.has(id) and gain_of(self, backlogs, id) > 0 }
  claim every id in ids {
    if gain_of(self, backlogs, id) > 0 { result.has(id) }
  }

  claim every i, id in result {
    every j in 0..i { outranks(self, backlogs, ids, result[j], id) }
  }

  var candidates = List<Candidate>()
  for at, id in ids {
    invariant every candidate in candidates {
      candidate.gain == gain_of(self, backlogs, candidate.id)
        and position_in(ids, candidate.id) < at
    }

    invariant every i, candidate in candidates {
      every j in 0..i {
        position_in(ids, candidates[j].id) < position_in(ids, candidate.id)
      }
    }

    invariant every done in ids[..at] {
      if gain_of(self, backlogs, done) > 0 {
        any candidate in candidates { candidate.id == done }
      }
    }

    if @gain(backlogs, id) is some(gain) and gain > 0 { candidates.push(Candidate { id, gain }) }
  }

  candidates.sort_with((a, b) => a.gain > b.gain)
  candidates.map(candidate => candidate.id)
}
