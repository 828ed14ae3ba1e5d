// Counts how long the running combination has run and each queue has waited, and says when those
// counts outrank a score.

part of backpressure

// The count stops at the largest Int.
fn Scheduler.run_length_after(self, ran: CombinationId?) -> Amount {
  if ran is none { 0 } else if ran == @running { @run_length.saturating_add(1) } else { 1 }
}

// Returns each queue's wait after a tick that began with these backlogs. A wait stops at the
// largest Int.
fn Scheduler.waits_after(
  self,
  backlogs: [Amount],
  ran: CombinationId?,
  moved: [Move],
) -> List<Amount> {
  proved require backlogs.size == @network.queues.size and is_sound_report(@network, ran, moved)

  claim result.size == @waits.size
  claim every queue: QueueId {
    if Int(queue) < result.size {
      result[Int(queue)] == wait_after(self, backlogs, ran, moved, queue)
    }
  }

  var waits = List.filled_by(backlogs.size, q => {
    Amount(if backlogs[q] == 0 { 0 } else { @waits[q].saturating_add(1) })
  })

  spec grown = waits
  for at, move in moved {
    invariant every queue: QueueId {
      if Int(queue) < waits.size {
        waits[Int(queue)]
          == if draws_on(@network, moved[..at], queue) { 0 } else { grown[Int(queue)] }
      }
    }

    if move.amount > 0 { waits[Int(@network.transfers[move.transfer].from)] = 0 }
  }

  // An order ends an overdue queue's wait even if nothing left it, so that a jam doesn't keep it
  // ahead of the other overdue queues.
  if ran is some(id) and @network.has_longest_waits {
    combination = @network.combinations[id]
    orders = @orders_for(backlogs, combination)
    spec listed = unjammed(self, combination)
    prove every other: List<Move> {
      if are_right_orders(self, backlogs, listed, other) { other == orders }
    } by {
      right_orders_agree(self, backlogs, listed, other, orders)
    }

    spec by_moves = waits
    for at, order in orders {
      invariant every queue: QueueId {
        if Int(queue) < waits.size {
          waits[Int(queue)]
            == if is_overdue(self, backlogs, queue) and draws_on(@network, orders[..at], queue) {
              0
            } else {
              by_moves[Int(queue)]
            }
        }
      }

      from = @network.transfers[order.transfer].from
      if @lateness(backlogs, from) is not none { waits[Int(from)] = 0 }
    }
  }

  waits
}

// Returns how far a queue's wait is past its longest wait, or none if it isn't overdue.
fn Scheduler.lateness(self, backlogs: [Amount], queue: QueueId) -> Amount? {
  proved require backlogs.size == @network.queues.size and Int(queue) < backlogs.size

  claim (result is not none) == is_overdue(self, backlogs, queue)
  claim if result is some(lateness) { lateness == lateness_of(self, queue) }

  longest_wait = try @network.queues[queue].longest_wait
  if backlogs[Int(queue)] == 0 { none } else { Amount.of(@waits[Int(queue)] - longest_wait) }
}

fn Scheduler.is_held(self, id: CombinationId) -> Bool {
  proved require Int(id) < @network.combinations.size

  claim result == (ticks_owed_to(self, id) > 0)

  @running == id and @run_length < @network.combinations[id].shortest_run
}

// What's left of a combination's shortest run, or 0 if it isn't the one running.
pub spec fn ticks_owed_to(scheduler: Scheduler, id: CombinationId) -> Int {
  combination = scheduler.network.combinations.get(Int(id)) else return 0
  if scheduler.running == id { max(combination.shortest_run - scheduler.run_length, 0) } else { 0 }
}

pub spec fn is_overdue(scheduler: Scheduler, backlogs: [Amount], queue: QueueId) -> Bool {
  backlog_of(backlogs, queue) > 0 and lateness_of(scheduler, queue) >= 0
}

// This is negative until the queue's wait reaches its longest wait, and always if it has none.
pub spec fn lateness_of(scheduler: Scheduler, queue: QueueId) -> Int {
  longest_wait = longest_wait_of(scheduler.network, queue) else return -1
  wait_of(scheduler, queue) - longest_wait
}

pub spec fn wait_after(
  before: Scheduler,
  backlogs: [Amount],
  ran: CombinationId?,
  moved: [Move],
  queue: QueueId,
) -> Int {
  if backlog_of(backlogs, queue) == 0 or draws_on(before.network, moved, queue) { return 0 }
  if is_overdue(before, backlogs, queue) and was_ordered_from(before, backlogs, ran, queue) {
    return 0
  }

  min(wait_of(before, queue) + 1, Int.max_value())
}

// The right orders for the combination that ran take from the queue, whatever their score.
pub spec fn was_ordered_from(
  before: Scheduler,
  backlogs: [Amount],
  ran: CombinationId?,
  queue: QueueId,
) -> Bool {
  id = ran else return false
  combination = before.network.combinations.get(Int(id)) else return false
  any orders: List<Move> {
    are_right_orders(before, backlogs, unjammed(before, combination), orders)
      and draws_on(before.network, orders, queue)
  }
}

// Some of the moves take an item from the queue.
pub spec fn draws_on(network: Network, moves: [Move], queue: QueueId) -> Bool {
  any move in moves {
    move.amount > 0 and source_of(network, move.transfer) == queue
  }
}
