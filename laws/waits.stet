// The law on waits. Its lemmas are in proofs/waits.stet, at the top of the package.
import ../backpressure {
  Amount, Plan, QueueId, Scheduler, could_move_from, is_on_course, is_overdue, is_right_plan,
  longest_wait_of, on_course_is_in_time, one_tick_stays_on_course, runs_fit_in, timed_queue_count,
  wait_of,
}
import ./ticks { Tick, change_marks, choose_for, is_allowed }

// No queue starves: its wait never passes its longest wait + N × S − 1, whatever arrives, whatever
// is reported to move, and for however long. S is `slot`. It starts from any state in which that
// wait isn't yet past the longest wait. In each tick the chosen combination runs, and is reported
// with the same backlogs and marks.
pub fn no_wait_passes_its_bound(
  edit scheduler: Scheduler,
  ticks: [Tick],
  queue: QueueId,
  longest_wait: Amount,
  slot: Amount,
) -> ProofOnly<Bool> {
  proved require longest_wait_of(scheduler.network, queue) == longest_wait
  proved require runs_fit_in(scheduler.network, slot), wait_of(scheduler, queue) <= longest_wait

  claim result

  spec network = scheduler.network
  spec bound = longest_wait + timed_queue_count(network) * slot - 1
  spec var applies = true
  for tick in ticks {
    // The law holds after every tick, for as long as the user keeps to its condition. A bound
    // beyond the largest Int holds anyway, since a wait stops there.
    invariant if applies and bound < Int.max_value() { is_on_course(scheduler, queue, slot) }

    change_marks(edit scheduler, tick)
    spec before = scheduler
    plan = (choose_for(scheduler, tick) catch _ { none }) else continue
    spec applies = applies
      and if is_overdue(before, tick.backlogs, queue) {
        any rival: Plan { offers_a_way_out(before, tick, rival, queue) }
      }

    scheduler.record(plan.combination, tick.report.moved, tick.backlogs) catch _ { continue }
    prove every rival: Plan {
      if applies
          and bound < Int.max_value()
          and is_overdue(before, tick.backlogs, queue)
          and offers_a_way_out(before, tick, rival, queue) {
        is_on_course(scheduler, queue, slot)
      }
    } by {
      on_course_is_in_time(before, queue, slot)
      one_tick_stays_on_course(
        before, scheduler, tick.backlogs, plan, rival, tick.report.moved, queue, slot,
      )
    }
  }

  proof_only(if applies { wait_of(scheduler, queue) <= bound })
}

// The plan's combination is allowed and could move an item from the queue. A combination has a
// right plan just when its score fits.
spec fn offers_a_way_out(scheduler: Scheduler, tick: Tick, plan: Plan, queue: QueueId) -> Bool {
  is_allowed(tick, plan.combination)
    and is_right_plan(scheduler, tick.backlogs, plan)
    and could_move_from(scheduler, tick.backlogs, plan.combination, queue)
}
