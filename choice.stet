// Picks the best of the combinations that are allowed.

part of backpressure

// Returns the best plan of all, or none if the network has no combinations. Choosing changes
// nothing, so follow it with `record`.
pub fn Scheduler.choose(self, backlogs: [Amount]) -> Plan? fails Problem {
  claim if backlogs.size == @network.queues.size {
    succeeds or fails :score_too_large
  } else {
    fails
  }

  claim if backlogs.size == @network.queues.size {
    fails
      == ((any id: CombinationId { gains_too_much(self, backlogs, id) })
        or (not @network.combinations.is_empty() and every id: CombinationId {
          if Int(id) < @network.combinations.size { loses_too_much(self, backlogs, id) }
        }))
  }

  claim if succeeds { (result is none) == @network.combinations.is_empty() }
  claim if succeeds and result is some(best) {
    is_right_plan(self, backlogs, best) and every id: CombinationId {
      if Int(id) < @network.combinations.size and not loses_too_much(self, backlogs, id) {
        wins_against(self, best, @plan(backlogs, id))
      }
    }
  }

  claim if succeeds and result is some(best) {
    every rival: Plan {
      if is_right_plan(self, backlogs, rival) { wins_against(self, best, rival) }
    }
  }

  all = List.filled_by(@network.combinations.size, n => CombinationId(n))
  prove every id: CombinationId {
    if Int(id) < all.size { all.has(id) }
  }

  @choose_among(backlogs, all)
}

// Returns the best plan among the combinations that are allowed in this tick, or none if there are
// none. The running one is kept until its shortest run is over. Otherwise the highest score wins,
// and a tie goes to the one that's running, or else to the one that was added first.
pub fn Scheduler.choose_among(self, backlogs: [Amount], allowed: [CombinationId]) -> Plan?
    fails Problem {
  claim if is_sound_request(@network, backlogs, allowed) {
    succeeds or fails :score_too_large
  } else {
    fails
  }

  // However dear some combinations are, they don't stop another from being chosen.
  claim if is_sound_request(@network, backlogs, allowed) {
    fails
      == ((any id in allowed { gains_too_much(self, backlogs, id) })
        or (not allowed.is_empty() and every id in allowed { loses_too_much(self, backlogs, id) }))
  }

  claim if succeeds { (result is none) == allowed.is_empty() }
  claim if succeeds and result is some(best) {
    allowed.has(best.combination)
      and best == @plan(backlogs, best.combination)
      and is_right_plan(self, backlogs, best)
  }

  claim if succeeds and result is some(best) {
    every id in allowed {
      loses_too_much(self, backlogs, id) or wins_against(self, best, @plan(backlogs, id))
    }
  }

  // This goes by the rules alone, and not by what `plan` returns.
  claim if succeeds and result is some(best) {
    every rival: Plan {
      if allowed.has(rival.combination) and is_right_plan(self, backlogs, rival) {
        wins_against(self, best, rival)
      }
    }
  }

  @check_backlogs(backlogs)
  var leader: Plan? = none
  for at, id in allowed {
    invariant (leader is none)
      == every done in allowed[..at] { loses_too_much(self, backlogs, done) }

    invariant if leader is some(best) {
      every rival: Plan {
        if allowed[..at].has(rival.combination) and is_right_plan(self, backlogs, rival) {
          wins_against(self, best, rival)
        }
      }
    }

    prove every rival: Plan {
      if rival.combination == id and is_right_plan(self, backlogs, rival) {
        not loses_too_much(self, backlogs, id)
      }
    } by {
      right_plan_is_not_hopeless(self, backlogs, rival)
    }

    plan = @plan_unless_hopeless(backlogs, id) else continue
    prove every rival: Plan {
      if rival.combination == id and is_right_plan(self, backlogs, rival) { rival == plan }
    } by {
      right_plans_agree(self, backlogs, rival, plan)
    }

    if leader is some(best) and not @prefers(plan, best) { continue }
    leader = plan
  }

  if leader is none and not allowed.is_empty() { fail :score_too_large }
  leader
}

fn Scheduler.prefers(self, plan: Plan, other: Plan) -> Bool {
  proved require Int(plan.combination) < @network.combinations.size
  proved require Int(other.combination) < @network.combinations.size

  if @is_held(other.combination) { return false }
  if @is_held(plan.combination) { return true }
  if plan.score != other.score { return plan.score > other.score }
  if @running == other.combination { return false }
  @running == plan.combination or plan.combination < other.combination
}

// An unfinished shortest run counts first, and then the score.
pub spec fn wins_against(scheduler: Scheduler, winner: Plan, rival: Plan) -> Bool {
  ticks_owed_to(scheduler, winner.combination) > 0
    or (ticks_owed_to(scheduler, rival.combination) == 0
      and holds_against(scheduler.running, winner, rival))
}

// The rival scores no higher than the winner, and if they tie, the tie was settled rightly.
pub spec fn holds_against(running: CombinationId?, winner: Plan, rival: Plan) -> Bool {
  rival.score <= winner.score
    and if rival.score == winner.score {
      running == winner.combination
        or (running != rival.combination and winner.combination <= rival.combination)
    }
}
