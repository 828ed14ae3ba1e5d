// Decides which of a combination's transfers are served, and in what order.

part of backpressure

fn Scheduler.orders_for(self, backlogs: [Amount], listed: [TransferId]) -> List<Move> {
  proved require backlogs.size == @network.queues.size
  proved require are_sound_ids(listed, @network.transfers.size)

  claim are_right_orders(self, backlogs, listed, result)

  var draft = Draft {}
  for id in @ranked(backlogs, listed) { draft.fill(@network, backlogs, id) }
  draft.orders
}

type Candidate { id: TransferId, gain: i128 }

// Returns the transfers that gain something, with the greatest gain first. Those that tie stay in
// the order that they were listed.
fn Scheduler.ranked(self, backlogs: [Amount], ids: [TransferId]) -> List<TransferId> {
  proved require backlogs.size == @network.queues.size
  proved require are_sound_ids(ids, @network.transfers.size)

  claim are_sound_ids(result, @network.transfers.size)
  claim every id in result { ids.has(id) and gain_of(self, backlogs, id) > 0 }
  claim every id in ids {
    if gain_of(self, backlogs, id) > 0 { result.has(id) }
  }

  claim every i, id in result {
    every j in 0..i { outranks(self, backlogs, ids, result[j], id) }
  }

  var candidates = List<Candidate>()
  for at, id in ids {
    invariant every candidate in candidates {
      candidate.gain == gain_of(self, backlogs, candidate.id)
        and position_in(ids, candidate.id) < at
    }

    invariant every i, candidate in candidates {
      every j in 0..i {
        position_in(ids, candidates[j].id) < position_in(ids, candidate.id)
      }
    }

    invariant every candidate in candidates {
      ids[..at].has(candidate.id) and gain_of(self, backlogs, candidate.id) > 0
    }

    invariant every done in ids[..at] {
      if gain_of(self, backlogs, done) > 0 {
        any candidate in candidates { candidate.id == done }
      }
    }

    if @gain(backlogs, id) is some(gain) and gain > 0 { candidates.push(Candidate { id, gain }) }
  }

  candidates.sort_with((a, b) => a.gain > b.gain)
  candidates.map(candidate => candidate.id)
}

// The orders are safe, they're for just those of the listed transfers that gain something, none
// could be larger, and they're served by rank.
pub spec fn are_right_orders(
  scheduler: Scheduler,
  backlogs: [Amount],
  listed: [TransferId],
  orders: [Move],
) -> Bool {
  network = scheduler.network
  never_overdraws(network, backlogs, orders)
    and never_overfills(network, backlogs, orders)
    and keeps_to_rates(network, orders)
    and (every order in orders {
      listed.has(order.transfer)
        and order.amount > 0
        and gain_of(scheduler, backlogs, order.transfer) > 0
    })
    and (every id in listed {
      if gain_of(scheduler, backlogs, id) > 0 { is_saturated(network, backlogs, orders, id) }
    })
    and is_served_by_rank(scheduler, backlogs, listed, orders)
}

// Each order takes all that the earlier ones left for it, and none is given while a transfer that
// outranks it could still move more.
pub spec fn is_served_by_rank(
  scheduler: Scheduler,
  backlogs: [Amount],
  listed: [TransferId],
  orders: [Move],
) -> Bool {
  every i, order in orders {
    is_saturated(scheduler.network, backlogs, orders[..i + 1], order.transfer)
      and every id in listed {
        if outranks(scheduler, backlogs, listed, id, order.transfer) {
          is_saturated(scheduler.network, backlogs, orders[..i], id)
        }
      }
  }
}

// Transfer `a` gains more than `b`, or gains the same and is listed first.
spec fn outranks(
  scheduler: Scheduler,
  backlogs: [Amount],
  listed: [TransferId],
  a: TransferId,
  b: TransferId,
) -> Bool {
  lead = gain_of(scheduler, backlogs, a) - gain_of(scheduler, backlogs, b)
  lead > 0 or (lead == 0 and position_in(listed, a) < position_in(listed, b))
}
