// The lemmas behind the bound on waits. Once a queue is overdue, every choice that's free serves it
// or one that's at least as late, and a queue that has been served stays behind it.

part of backpressure

// N, the number of queues with a longest wait.
pub spec fn timed_queue_count(network: Network) -> Int {
  network.queues.count(queue => queue.longest_wait is not none)
}

// S is `slot`, which is at least 1, and no shortest run is longer.
pub spec fn runs_fit_in(network: Network, slot: Int) -> Bool {
  slot >= 1 and every combination in network.combinations { combination.shortest_run <= slot }
}

// The combination lists an unmarked transfer that has an item to take from the queue, room to put
// it in, and a gain that fits in a score. It needn't be able to make up its smallest load.
pub spec fn could_move_from(
  scheduler: Scheduler,
  backlogs: [Amount],
  id: CombinationId,
  queue: QueueId,
) -> Bool {
  combination = scheduler.network.combinations.get(Int(id)) else return false
  any way in unjammed(scheduler, combination) { is_way_out(scheduler, backlogs, way, queue) }
}

spec fn is_way_out(
  scheduler: Scheduler,
  backlogs: [Amount],
  id: TransferId,
  queue: QueueId,
) -> Bool {
  transfer = scheduler.network.transfers.get(Int(id)) else return false
  transfer.from == queue
    and transfer.rate > 0
    and backlog_of(backlogs, queue) > 0
    and gain_of(scheduler, backlogs, id) >= i128.min_value()
    and if transfer.to is some(to) and capacity_of(scheduler.network, to) is some(capacity) {
      backlog_of(backlogs, to) < capacity
    }
}

// The queue will be served in time, even if it has to wait for the rest of the present run, and
// then for a whole slot for each other queue that's as late.
pub spec fn is_on_course(scheduler: Scheduler, queue: QueueId, slot: Int) -> Bool {
  lateness = lateness_of(scheduler, queue)
  owed = if scheduler.running is some(id) { ticks_owed_to(scheduler, id) } else { 0 }
  others = queues_as_late(scheduler, lateness, scheduler.waits.size) - 1
  lateness <= 0
    or lateness + owed + others * slot <= timed_queue_count(scheduler.network) * slot - 1
}

// How many of the first `count` queues are at least that late.
spec fn queues_as_late(scheduler: Scheduler, lateness: Int, count: Int) -> Int {
  claim result >= 0

  if count <= 0 { return 0 }
  is_as_late = count <= 1 << 32 and lateness_of(scheduler, QueueId(count - 1)) >= lateness
  queues_as_late(scheduler, lateness, count - 1) + if is_as_late { 1 } else { 0 }
}

// `after` has the waits and the run that `record` gives `before` for this report.
pub spec fn has_counted(
  before: Scheduler,
  after: Scheduler,
  backlogs: [Amount],
  ran: CombinationId,
  moved: [Move],
) -> Bool {
  identical(after.network, before.network)
    and after.running == ran
    and after.run_length
      == (if before.running == ran { min(before.run_length + 1, Int.max_value()) } else { 1 })
    and every queue: QueueId {
      if Int(queue) < after.waits.size {
        wait_of(after, queue) == wait_after(before, backlogs, ran, moved, queue)
      }
    }
}

pub proof fn on_course_is_in_time(scheduler: Scheduler, queue: QueueId, slot: Int) {
  require longest_wait_of(scheduler.network, queue) is not none, slot >= 1
  require is_on_course(scheduler, queue, slot)

  claim lateness_of(scheduler, queue) <= timed_queue_count(scheduler.network) * slot - 1

  prove timed_queue_count(scheduler.network) >= 1
}

// The rival is any allowed plan that could move an item from the queue.
pub proof fn one_tick_stays_on_course(
  before: Scheduler,
  after: Scheduler,
  backlogs: [Amount],
  chosen: Plan,
  rival: Plan,
  moved: [Move],
  queue: QueueId,
  slot: Int,
) {
  require is_on_course(before, queue, slot), runs_fit_in(before.network, slot)
  require is_overdue(before, backlogs, queue),
    could_move_from(before, backlogs, rival.combination, queue)
  require is_right_plan(before, backlogs, chosen), is_right_plan(before, backlogs, rival)
  require wins_against(before, backlogs, chosen, rival)
  require has_counted(before, after, backlogs, chosen.combination, moved)
  require wait_of(before, queue) < Int.max_value()

  claim is_on_course(after, queue, slot)

  lateness = lateness_of(before, queue)
  count = before.waits.size
  if lateness_of(after, queue) > 0 {
    prove lateness_of(after, queue) == lateness + 1
    only_timed_queues_are_late(before, lateness, count)

    // No queue gains on this one, since each wait grows by one at most.
    prove every other: QueueId {
      if lateness_of(after, other) > lateness { lateness_of(before, other) >= lateness }
    }

    if ticks_owed_to(before, chosen.combination) > 0 {
      none_catches_up(before, after, lateness, count, none)
    } else {
      a_way_out_is_served(before, backlogs, rival, queue)

      // The chosen plan beat the rival, so it serves a queue that's at least as late.
      prove greatest_lateness(before, backlogs, chosen.orders) >= lateness
      if chosen.orders.first_where(order => lateness_behind(before, backlogs, order) >= lateness)
            is some(order)
          and source_of(before.network, order.transfer) is some(served) {
        // That ends its wait, whatever moved.
        prove was_ordered_from(before, backlogs, chosen.combination, served)
        none_catches_up(before, after, lateness, count, served)
        a_served_queue_frees_a_slot(before, after, queue, slot)
      }
    }
  }
}

// A queue that was as late has dropped behind, and its slot covers this tick and the run it began.
proof fn a_served_queue_frees_a_slot(
  before: Scheduler,
  after: Scheduler,
  queue: QueueId,
  slot: Int,
) {
  spec lateness = lateness_of(before, queue)
  spec as_late = queues_as_late(before, lateness, before.waits.size)
  spec still_as_late = queues_as_late(after, lateness + 1, after.waits.size)

  require is_on_course(before, queue, slot), runs_fit_in(after.network, slot)
  require identical(after.network, before.network), lateness_of(after, queue) == lateness + 1
  require still_as_late < as_late <= timed_queue_count(before.network)

  claim is_on_course(after, queue, slot)

  // One queue fewer is ahead, which saves a whole slot.
  mul_monotonic(still_as_late, as_late - 1, slot)

  // A queue that has only just become overdue can have every other one ahead of it.
  mul_monotonic(as_late, timed_queue_count(before.network), slot)
}

// A plan that could move an item from an overdue queue serves it, or one that's at least as late.
proof fn a_way_out_is_served(scheduler: Scheduler, backlogs: [Amount], plan: Plan, queue: QueueId) {
  require is_right_plan(scheduler, backlogs, plan), is_overdue(scheduler, backlogs, queue)
  require could_move_from(scheduler, backlogs, plan.combination, queue)

  claim greatest_lateness(scheduler, backlogs, plan.orders) >= lateness_of(scheduler, queue)

  listed = unjammed(scheduler, scheduler.network.combinations[plan.combination])
  if listed.first_where(way => is_way_out(scheduler, backlogs, way, queue)) is some(way) {
    prove may_go_next(scheduler, backlogs, listed, plan.orders[..0], plan.orders[0].transfer)
    prove lateness_behind(scheduler, backlogs, plan.orders[0]) >= lateness_of(scheduler, queue)
  }
}

proof fn none_catches_up(
  before: Scheduler,
  after: Scheduler,
  lateness: Int,
  count: Int,
  served: QueueId?,
) {
  require every other: QueueId {
    if lateness_of(after, other) > lateness { lateness_of(before, other) >= lateness }
  }

  require if served is some(queue) {
    lateness_of(before, queue) >= lateness >= lateness_of(after, queue)
  }

  claim queues_as_late(after, lateness + 1, count)
    <= queues_as_late(before, lateness, count)
      - if served is some(queue) and Int(queue) < count { 1 } else { 0 }

  if count > 0 { none_catches_up(before, after, lateness, count - 1, served) }
}

proof fn only_timed_queues_are_late(scheduler: Scheduler, lateness: Int, count: Int) {
  require lateness >= 0, 0 <= count <= scheduler.network.queues.size

  claim queues_as_late(scheduler, lateness, count)
    <= scheduler.network.queues[..count].count(queue => queue.longest_wait is not none)

  if count > 0 { only_timed_queues_are_late(scheduler, lateness, count - 1) }
}
