// Picks the best of the combinations that are allowed.

part of backpressure

// Returns the best plan of all, or none if the network has no combinations. Choosing changes
// nothing, so follow it with `record`.
pub fn Scheduler.choose(self, backlogs: [Amount]) -> Plan? fails Problem {
  claim if backlogs.size == @network.queues.size {
    succeeds or fails :score_too_large
  } else {
    fails
  }

  claim if backlogs.size == @network.queues.size {
    fails
      == ((any id: CombinationId { gains_too_much(self, backlogs, id) })
        or (not @network.combinations.is_empty() and every id: CombinationId {
          if Int(id) < @network.combinations.size { loses_too_much(self, backlogs, id) }
        }))
  }

  claim if succeeds { (result is none) == @network.combinations.is_empty() }
  claim if succeeds and result is some(best) { is_right_plan(self, backlogs, best) }
  claim if succeeds and result is some(best) {
    every rival: Plan {
      if is_right_plan(self, backlogs, rival) { wins_against(self, backlogs, best, rival) }
    }
  }

  all = List.filled_by(@network.combinations.size, n => CombinationId(n))
  prove every id: CombinationId {
    if Int(id) < all.size { all.has(id) }
  }

  @choose_among(backlogs, all)
}

// Returns the best plan among the combinations that are allowed in this tick, or none if there are
// none. The running one is kept until its shortest run is over. Otherwise the greatest lateness
// that a plan serves wins, and then the highest score. A tie goes to the one that's running, or
// else to the one that was added first.
pub fn Scheduler.choose_among(self, backlogs: [Amount], allowed: [CombinationId]) -> Plan?
    fails Problem {
  claim if is_sound_request(@network, backlogs, allowed) {
    succeeds or fails :score_too_large
  } else {
    fails
  }

  // However dear some combinations are, they don't stop another from being chosen.
  claim if is_sound_request(@network, backlogs, allowed) {
    fails
      == ((any id in allowed { gains_too_much(self, backlogs, id) })
        or (not allowed.is_empty() and every id in allowed { loses_too_much(self, backlogs, id) }))
  }

  claim if succeeds { (result is none) == allowed.is_empty() }
  claim if succeeds and result is some(best) { best == @plan(backlogs, best.combination) }
  claim if succeeds and result is some(best) {
    allowed.has(best.combination) and is_right_plan(self, backlogs, best)
  }

  // Nothing cuts an allowed combination's shortest run off, but a score that's too low to hold.
  claim if succeeds and @running is some(id) and allowed.has(id) {
    if @run_length < @network.combinations[id].shortest_run
        and not loses_too_much(self, backlogs, id) {
      result?.combination == id
    }
  }

  // The rivals are all the plans that the rules allow. That covers whatever `plan` returns, since
  // it claims to return a right plan.
  claim if succeeds and result is some(best) {
    every rival: Plan {
      if allowed.has(rival.combination) and is_right_plan(self, backlogs, rival) {
        wins_against(self, backlogs, best, rival)
      }
    }
  }

  @check_backlogs(backlogs)
  var leader: Plan? = none
  for at, id in allowed {
    invariant (leader is none)
      == every done in allowed[..at] { loses_too_much(self, backlogs, done) }

    invariant if leader is some(best) {
      every rival: Plan {
        if allowed[..at].has(rival.combination) and is_right_plan(self, backlogs, rival) {
          wins_against(self, backlogs, best, rival)
        }
      }
    }

    prove every rival: Plan {
      if rival.combination == id and is_right_plan(self, backlogs, rival) {
        not loses_too_much(self, backlogs, id)
      }
    } by {
      right_plan_is_not_hopeless(self, backlogs, rival)
    }

    plan = @plan_unless_hopeless(backlogs, id) else continue
    prove every rival: Plan {
      if rival.combination == id and is_right_plan(self, backlogs, rival) { rival == plan }
    } by {
      right_plans_agree(self, backlogs, rival, plan)
    }

    if leader is some(best) and not @prefers(backlogs, plan, best) { continue }
    leader = plan
  }

  if leader is none and not allowed.is_empty() { fail :score_too_large }
  leader
}

fn Scheduler.prefers(self, backlogs: [Amount], plan: Plan, other: Plan) -> Bool {
  proved require backlogs.size == @network.queues.size
  proved require is_right_plan(self, backlogs, plan), is_right_plan(self, backlogs, other)

  if @is_held(other.combination) { return false }
  if @is_held(plan.combination) { return true }
  (served, other_served) = (@lateness_served(backlogs, plan), @lateness_served(backlogs, other))
  if served != other_served { return served > other_served }
  if plan.score != other.score { return plan.score > other.score }
  if @running == other.combination { return false }
  @running == plan.combination or plan.combination < other.combination
}

// Returns the greatest lateness that a plan serves, which is its first order's, or -1 if it serves
// no overdue queue.
fn Scheduler.lateness_served(self, backlogs: [Amount], plan: Plan) -> Int {
  proved require backlogs.size == @network.queues.size and is_right_plan(self, backlogs, plan)

  claim result == greatest_lateness(self, backlogs, plan.orders)

  if not @network.has_longest_waits { return -1 }
  first = plan.orders.first() else return -1
  prove every at, order in plan.orders {
    lateness_behind(self, backlogs, order) <= lateness_behind(self, backlogs, first)
  } by {
    first_order_is_latest(
      self,
      backlogs,
      unjammed(self, @network.combinations[plan.combination]),
      plan.orders,
      at,
    )
  }

  @lateness(backlogs, @network.transfers[first.transfer].from) else -1
}

// An unfinished shortest run counts first, then the greatest lateness served, and then the score.
pub spec fn wins_against(
  scheduler: Scheduler,
  backlogs: [Amount],
  winner: Plan,
  rival: Plan,
) -> Bool {
  if ticks_owed_to(scheduler, winner.combination) > 0 { return true }
  if ticks_owed_to(scheduler, rival.combination) > 0 { return false }
  lead = greatest_lateness(scheduler, backlogs, winner.orders)
    - greatest_lateness(scheduler, backlogs, rival.orders)
  lead > 0 or (lead == 0 and holds_against(scheduler.running, winner, rival))
}

// The greatest lateness of the overdue queues that the orders are from, or -1 if there are none.
pub spec fn greatest_lateness(scheduler: Scheduler, backlogs: [Amount], orders: [Move]) -> Int {
  claim result >= -1
  claim every order in orders { lateness_behind(scheduler, backlogs, order) <= result }
  claim result == -1
    or any order in orders { lateness_behind(scheduler, backlogs, order) == result }

  last = orders.last() else return -1
  max(
    greatest_lateness(scheduler, backlogs, orders[..orders.size - 1]),
    lateness_behind(scheduler, backlogs, last),
  )
}

spec fn lateness_behind(scheduler: Scheduler, backlogs: [Amount], order: Move) -> Int {
  from = source_of(scheduler.network, order.transfer) else return -1
  if is_overdue(scheduler, backlogs, from) { lateness_of(scheduler, from) } else { -1 }
}

// The rival scores no higher than the winner, and if they tie, the tie was settled rightly.
pub spec fn holds_against(running: CombinationId?, winner: Plan, rival: Plan) -> Bool {
  rival.score <= winner.score
    and if rival.score == winner.score {
      running == winner.combination
        or (running != rival.combination and winner.combination <= rival.combination)
    }
}
