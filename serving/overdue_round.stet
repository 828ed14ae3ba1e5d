// The first round of serving, which gives each overdue queue one order, even at a loss.

part of backpressure

// Gives each overdue queue one order, in the first of its attempts that can still move anything.
fn Scheduler.serve_overdue(self, backlogs: [Amount], listed: [TransferId]) -> Draft {
  proved require backlogs.size == @network.queues.size
  proved require are_sound_ids(listed, @network.transfers.size)

  claim is_sound_draft(@network, backlogs, result)
  claim is_served_by_rank(self, backlogs, listed, result.orders)
  claim has_served_overdue(self, backlogs, listed, result.orders)

  var draft = Draft {}
  attempts = @overdue_attempts(backlogs, listed)
  for at, attempt in attempts {
    invariant is_sound_draft(@network, backlogs, draft)
    invariant is_served_by_rank(self, backlogs, listed, draft.orders)
    invariant every done in attempts[..at] { is_used_up(self, backlogs, draft.orders, done) }

    if (draft.taken.get(attempt.from) else 0) > 0 { continue }
    spec earlier = draft.orders
    proof next_attempt_is_right(self, backlogs, listed, attempts, at, earlier)
    draft.fill(@network, backlogs, attempt.id, attempt.may_be_short)
    proof fill_keeps_rank(self, backlogs, listed, earlier, draft.orders, attempt.id)
  }

  draft
}

// A transfer's chance to serve an overdue queue.
type Attempt { id: TransferId, from: QueueId, lateness: Amount, gain: i128, may_be_short: Bool }

// A full load only goes before a greater gain if it gains something itself. Otherwise no debt could
// deter it, and it could move items round a loop in place of letting them out.
fn Attempt.is_preferred(self) -> Bool { @gain > 0 and not @may_be_short }

// Returns an attempt for each transfer from an overdue queue, even one that loses. A queue mustn't
// wait for ever to make up a load, so each transfer that needs more than one item has a second
// attempt, in which its load may be short.
//
// They're in order of lateness and of their sources. A queue's preferred attempts come first, and
// then the greatest gain, a full load, and the first listed.
fn Scheduler.overdue_attempts(self, backlogs: [Amount], ids: [TransferId]) -> List<Attempt> {
  proved require backlogs.size == @network.queues.size
  proved require are_sound_ids(ids, @network.transfers.size)

  claim are_attempts_of(self, backlogs, ids, result) and are_in_order(ids, result)

  var attempts = List<Attempt>()
  for at, id in ids {
    invariant are_attempts_of(self, backlogs, ids[..at], attempts)
    invariant every i, attempt in attempts {
      every j in 0..i {
        attempts[j].may_be_short != attempt.may_be_short
          or position_in(ids, attempts[j].id) < position_in(ids, attempt.id)
      }
    }

    Transfer { from, smallest_load, .. } = @network.transfers[id]
    if @lateness(backlogs, from) is some(lateness) and @gain(backlogs, id) is some(gain) {
      first = Attempt { id, from, lateness, gain, may_be_short: false }
      attempts.push(first)
      if smallest_load > 1 { attempts.push(Attempt { ..first, may_be_short: true }) }
    }
  }

  attempts.sort_with((a, b) => {
    if a.lateness != b.lateness { return a.lateness > b.lateness }
    if a.from != b.from { return a.from < b.from }
    if a.is_preferred() != b.is_preferred() { return a.is_preferred() }
    if a.gain != b.gain { a.gain > b.gain } else { b.may_be_short and not a.may_be_short }
  })

  attempts
}

// None of the transfers could move anything for an overdue queue that has had no order.
spec fn has_served_overdue(
  scheduler: Scheduler,
  backlogs: [Amount],
  ids: [TransferId],
  orders: [Move],
) -> Bool {
  every id in ids {
    if is_still_in_overdue_round(scheduler, backlogs, orders, id) {
      is_saturated(scheduler.network, backlogs, orders, id)
    }
  }
}

// Just the transfers that enter the round have attempts. Each has a first, and a second if it needs
// several items.
spec fn are_attempts_of(
  scheduler: Scheduler,
  backlogs: [Amount],
  ids: [TransferId],
  attempts: [Attempt],
) -> Bool {
  (every attempt in attempts {
    ids.has(attempt.id)
      and enters_overdue_round(scheduler, backlogs, attempt.id)
      and source_of(scheduler.network, attempt.id) == attempt.from
      and attempt.lateness == lateness_of(scheduler, attempt.from)
      and attempt.gain == gain_of(scheduler, backlogs, attempt.id)
  })
    and (every id in ids {
      if enters_overdue_round(scheduler, backlogs, id) {
        any attempt in attempts { attempt.id == id and not attempt.may_be_short }
      }
    })
    and every id in ids {
      if enters_overdue_round(scheduler, backlogs, id)
          and smallest_load_of(scheduler.network, id) > 1 {
        any attempt in attempts { attempt.id == id and attempt.may_be_short }
      }
    }
}

spec fn are_in_order(listed: [TransferId], attempts: [Attempt]) -> Bool {
  every i, attempt in attempts {
    every j in 0..i { is_earlier_attempt(listed, attempts[j], attempt) }
  }
}

spec fn is_earlier_attempt(listed: [TransferId], a: Attempt, b: Attempt) -> Bool {
  if a.lateness != b.lateness { return a.lateness > b.lateness }
  if a.from != b.from { return a.from < b.from }
  if a.is_preferred() != b.is_preferred() { return a.is_preferred() }
  if a.gain != b.gain { return a.gain > b.gain }
  if a.may_be_short != b.may_be_short { return b.may_be_short }
  position_in(listed, a.id) < position_in(listed, b.id)
}

// After these orders, the attempt would give no other.
spec fn is_used_up(
  scheduler: Scheduler,
  backlogs: [Amount],
  orders: [Move],
  attempt: Attempt,
) -> Bool {
  not is_still_in_overdue_round(scheduler, backlogs, orders, attempt.id)
    or is_saturated(scheduler.network, backlogs, orders, attempt.id)
    or (is_short(scheduler.network, backlogs, orders, attempt.id) and not attempt.may_be_short)
}
