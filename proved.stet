// Laws about several calls. This file is only here for its proofs, and users can't import it.
import ./backpressure {
  Amount, CombinationId, Move, Network, Plan, Scheduler, debt_curbs_spending, full_rate_spending,
  gains_too_much, is_right_plan, is_sound_request, keeps_to, most_spending, spending, stays_within,
  stopping_debt,
}

pub data Report { ran: CombinationId?, moved: List<Move> }

// No overspending is forgotten: whatever is reported, and for however long, a budget's spending
// exceeds its limits by no more than its debt has grown.
pub fn debt_covers_overspending(
  edit scheduler: Scheduler,
  reports: [Report],
  budget: Size,
) -> ProofOnly<Bool> {
  require budget < scheduler.debts.size

  claim result

  spec start = scheduler
  spec limit = start.network.budgets[budget].limit
  spec var spent = 0
  spec var ticks = 0
  for report in reports {
    // Each tick adds at least its overspending to the debt, so the law holds after every one.
    invariant spent - ticks * limit <= scheduler.debts[budget] - start.debts[budget]

    spec before = scheduler
    scheduler.record(report.ran, report.moved) catch _ { continue }
    spec spent += spending(before, report.ran, report.moved, budget)
    spec ticks += 1
  }

  proof_only(spent - ticks * limit <= scheduler.debts[budget] - start.debts[budget])
}

// While the network is allowed to stand idle for free, it's never told to do something that costs
// more than it gains, and no debt or cost can leave it without a plan.
pub fn never_runs_at_a_loss(
  scheduler: Scheduler,
  backlogs: [Amount],
  allowed: [CombinationId],
  idle: CombinationId,
) -> Plan? {
  require allowed.has(idle)
  require is_free_and_empty(scheduler.network, idle)

  claim if succeeds { result is some(best) and best.score >= 0 }
  claim if fails and is_sound_request(scheduler.network, backlogs, allowed) {
    any id in allowed { gains_too_much(scheduler, backlogs, id) }
  }

  // Standing idle scores 0, and the choice holds against it.
  prove is_right_plan(scheduler, backlogs, Plan { combination: idle, orders: [], score: 0 })
  scheduler.choose_among(backlogs, allowed)
}

// With no list of what's allowed, everything is.
pub data Tick { backlogs: List<Amount>, allowed: List<CombinationId>?, report: Report }

// The limit wins, whatever arrives and for however long: the debt never passes `bound`, and so all
// the spending exceeds all the limits by no more than that.
//
// This covers both ways in README.md. To rely on capacities alone, they're the ceilings and the
// cutoff is the largest Int. To rely on the cutoff alone, the ceilings are the largest Int.
pub fn the_limit_wins(
  edit scheduler: Scheduler,
  ticks: [Tick],
  budget: Size,
  idle: CombinationId,
  ceilings: [Amount],
  cutoff: Amount,
  bound: Amount,
) -> ProofOnly<Bool> {
  require budget < scheduler.debts.size, is_free_and_empty(scheduler.network, idle)

  claim result

  spec start = scheduler
  spec limit = start.network.budgets[budget].limit
  spec var applies = is_debt_bound(start, budget, ceilings, cutoff, bound)
  spec var overspent = 0
  for tick in ticks {
    // The law holds after every tick, for as long as the user keeps to its conditions.
    invariant if applies { is_debt_bound(scheduler, budget, ceilings, cutoff, bound) }
    invariant overspent <= scheduler.debts[budget]

    spec before = scheduler
    Report { ran, moved } = tick.report
    chosen = choose_with_cutoff(scheduler, tick, budget, idle, cutoff) catch _ { none }

    // The backlogs are within the ceilings, idleness is allowed, and no more runs than was ordered.
    spec applies = applies
      and stays_within(tick.backlogs, ceilings)
      and (if tick.allowed is some(allowed) { allowed.has(idle) })
      and if chosen is some(plan) {
        keeps_to(plan, ran, moved)
      } else {
        ran is none and moved.is_empty()
      }

    spec spent = spending(before, ran, moved, budget)

    prove if applies { before.debts[budget] + spent - limit <= bound } by {
      if chosen is some(plan) {
        one_tick_keeps_the_bound(before, tick, plan, budget, idle, ceilings, cutoff, bound)
      }
    }

    scheduler.record(ran, moved) catch _ { continue }
    spec overspent += spent - limit
  }

  proof_only(if applies { scheduler.debts[budget] <= bound and overspent <= bound })
}

// README.md's bound for a cutoff alone is one that `the_limit_wins` holds for, however long the
// queues get.
pub proof fn a_cutoff_needs_no_capacities(
  scheduler: Scheduler,
  b: Size,
  cutoff: Amount,
  bound: Amount,
  ceilings: [Amount],
) {
  require b < scheduler.debts.size, scheduler.debts[b] <= bound

  spec network = scheduler.network

  require every combination in network.combinations {
    cutoff + full_rate_spending(network, combination, b) - network.budgets[b].limit <= bound
  }

  claim is_debt_bound(scheduler, b, ceilings, cutoff, bound)
}

// The bound covers the present debt, and each combination's dearest tick on top of the highest debt
// at which it could still spend.
pub spec fn is_debt_bound(
  scheduler: Scheduler,
  b: Int,
  ceilings: [Amount],
  cutoff: Int,
  bound: Int,
) -> Bool {
  network = scheduler.network
  budget = network.budgets.get(b) else return false
  scheduler.debts[b] <= bound and every combination in network.combinations {
    min(cutoff, stopping_debt(network, scheduler.pressure_weight, ceilings, combination, b))
        + most_spending(network, ceilings, combination, b)
        - budget.limit
      <= bound
  }
}

proof fn one_tick_keeps_the_bound(
  scheduler: Scheduler,
  tick: Tick,
  plan: Plan,
  b: Size,
  idle: CombinationId,
  ceilings: [Amount],
  cutoff: Amount,
  bound: Amount,
) {
  require is_debt_bound(scheduler, b, ceilings, cutoff, bound),
    stays_within(tick.backlogs, ceilings)
  require is_right_plan(scheduler, tick.backlogs, plan), plan.score >= 0
  require keeps_to(plan, tick.report.ran, tick.report.moved)
  require is_free_and_empty(scheduler.network, idle)
  require scheduler.debts[b] <= cutoff or plan.combination == idle

  spec spent = spending(scheduler, tick.report.ran, tick.report.moved, b)

  claim scheduler.debts[b] + spent - scheduler.network.budgets[b].limit <= bound

  debt_curbs_spending(
    scheduler, tick.backlogs, ceilings, plan, tick.report.ran, tick.report.moved, b,
  )
}

// Allows only idleness while the budget's debt is above the cutoff.
fn choose_with_cutoff(
  scheduler: Scheduler,
  tick: Tick,
  budget: Size,
  idle: CombinationId,
  cutoff: Amount,
) -> Plan? {
  require budget < scheduler.debts.size, is_free_and_empty(scheduler.network, idle)

  claim if succeeds and result is some(best) {
    is_right_plan(scheduler, tick.backlogs, best)
      and (if scheduler.debts[budget] > cutoff { best.combination == idle })
      and if (if tick.allowed is some(allowed) { allowed.has(idle) }) { best.score >= 0 }
  }

  prove is_right_plan(scheduler, tick.backlogs, Plan { combination: idle, orders: [], score: 0 })
  if scheduler.debts[budget] > cutoff { return scheduler.choose_among(tick.backlogs, [idle]) }
  allowed = tick.allowed else return scheduler.choose(tick.backlogs)
  scheduler.choose_among(tick.backlogs, allowed)
}

fn is_free_and_empty(network: Network, idle: CombinationId) -> Bool {
  network.combinations.get(Int(idle)) is some(combination)
    and combination.transfers.is_empty()
    and combination.running_costs.is_empty()
    and combination.start_costs.is_empty()
    and combination.changeover == 0
}
