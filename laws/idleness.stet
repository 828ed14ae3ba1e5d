// The law on idleness.
import ../backpressure {
  Amount, CombinationId, Network, Plan, Scheduler, gains_too_much, greatest_lateness, is_right_plan,
  is_sound_request, ticks_owed_to,
}

// While the network is allowed to stand idle for free, it's never told to do something that costs
// more than it gains, except to finish a shortest run or to serve an overdue queue. And no debt or
// cost can leave it without a plan.
pub fn never_runs_at_a_loss(
  scheduler: Scheduler,
  backlogs: [Amount],
  allowed: [CombinationId],
  idle: CombinationId,
) -> Plan? {
  require allowed.has(idle)
  require is_free_and_empty(scheduler.network, idle)

  claim if succeeds {
    result is some(best) and (best.score >= 0 or is_forced(scheduler, backlogs, best))
  }

  claim if fails and is_sound_request(scheduler.network, backlogs, allowed) {
    any id in allowed { gains_too_much(scheduler, backlogs, id) }
  }

  // Standing idle scores 0, and the choice holds against it.
  prove is_right_plan(scheduler, backlogs, Plan { combination: idle, orders: [], score: 0 })
  scheduler.choose_among(backlogs, allowed)
}

// The plan is for an unfinished shortest run, or serves an overdue queue.
pub spec fn is_forced(scheduler: Scheduler, backlogs: [Amount], plan: Plan) -> Bool {
  ticks_owed_to(scheduler, plan.combination) > 0
    or greatest_lateness(scheduler, backlogs, plan.orders) >= 0
}

internal fn is_free_and_empty(network: Network, idle: CombinationId) -> Bool {
  network.combinations.get(Int(idle)) is some(combination)
    and combination.transfers.is_empty()
    and combination.running_costs.is_empty()
    and combination.start_costs.is_empty()
    and combination.changeover == 0
}
