// What a user may do in one tick, for the laws that hold over any run of ticks.
import ../backpressure {
  Amount, CombinationId, Move, Plan, Scheduler, TransferId, is_right_plan, wins_against,
}

pub data Report { ran: CombinationId?, moved: List<Move>, backlogs: List<Amount>? }

// A tick begins by marking some transfers, and clearing others. With no list of what's allowed,
// everything is.
pub data Tick {
  marked: List<TransferId>,
  cleared: List<TransferId>,
  backlogs: List<Amount>,
  allowed: List<CombinationId>?,
  report: Report,
}

internal spec fn is_allowed(tick: Tick, id: CombinationId) -> Bool {
  if tick.allowed is some(allowed) { allowed.has(id) } else { true }
}

internal fn change_marks(edit scheduler: Scheduler, tick: Tick) {
  claim identical(scheduler.network, old scheduler.network)
  claim scheduler.pressure_weight == old scheduler.pressure_weight
  claim scheduler.debts == old scheduler.debts and scheduler.waits == old scheduler.waits
  claim scheduler.running == old scheduler.running
    and scheduler.run_length == old scheduler.run_length

  for id in tick.marked {
    scheduler.mark_jam(id) catch _ { continue }
  }

  for id in tick.cleared {
    scheduler.clear_jam(id) catch _ { continue }
  }
}

internal fn choose_for(scheduler: Scheduler, tick: Tick) -> Plan? {
  claim if succeeds and result is some(best) { is_allowed(tick, best.combination) }
  claim if succeeds and result is some(best) {
    is_right_plan(scheduler, tick.backlogs, best) and every rival: Plan {
      if is_allowed(tick, rival.combination) and is_right_plan(scheduler, tick.backlogs, rival) {
        wins_against(scheduler, tick.backlogs, best, rival)
      }
    }
  }

  allowed = tick.allowed else return scheduler.choose(tick.backlogs)
  scheduler.choose_among(tick.backlogs, allowed)
}
