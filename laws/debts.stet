// The laws on debts, and then the terms that they use.
import ../backpressure {
  Amount, Combination, CombinationId, Network, Plan, Scheduler, any_longest_wait, balance_after,
  debt_curbs_a_shortest_run, debt_curbs_spending, full_rate_spending, has_running_cost, is_cut_off,
  is_right_plan, keeps_to, limit_of, most_spending, no_tick_is_dearer, spending, stays_within,
  stopping_debt, ticks_owed_to,
}
import ./idleness { is_forced, is_free_and_empty }
import ./ticks { Report, Tick, change_marks, choose_for, is_allowed }

part proofs/one_tick

// No overspending is forgotten: whatever is reported, and for however long, a budget's spending
// exceeds its limits by no more than its debt has grown.
pub fn debt_covers_overspending(
  edit scheduler: Scheduler,
  reports: [Report],
  budget: Size,
) -> ProofOnly<Bool> {
  require budget < scheduler.debts.size

  claim result

  spec start = scheduler
  spec limit = start.network.budgets[budget].limit
  spec var spent = 0
  spec var ticks = 0
  for report in reports {
    // Each tick adds at least its overspending to the debt, so the law holds after every one.
    invariant spent - ticks * limit <= scheduler.debts[budget] - start.debts[budget]

    spec before = scheduler
    scheduler.record(report.ran, report.moved, report.backlogs) catch _ { continue }
    spec spent += spending(before, report.ran, report.moved, budget)
    spec ticks += 1
  }

  proof_only(spent - ticks * limit <= scheduler.debts[budget] - start.debts[budget])
}

// The limit wins, whatever arrives and for however long: the debt never passes `bound`, and so all
// the spending exceeds all the limits by no more than that.
//
// This covers both ways in README.md. To rely on capacities alone, they're the ceilings and the
// cutoff is the largest Int. To rely on the cutoff alone, the ceilings are the largest Int.
pub fn the_limit_wins(
  edit scheduler: Scheduler,
  ticks: [Tick],
  budget: Size,
  idle: CombinationId,
  ceilings: [Amount],
  cutoff: Amount,
  bound: Amount,
) -> ProofOnly<Bool> {
  require budget < scheduler.debts.size, is_free_and_empty(scheduler.network, idle)

  claim result

  spec start = scheduler
  spec limit = start.network.budgets[budget].limit
  spec var applies = is_debt_bound(start, budget, ceilings, cutoff, bound)
  spec var overspent = 0
  for tick in ticks {
    // The law holds after every tick, for as long as the user keeps to its conditions.
    invariant if applies { is_debt_bound(scheduler, budget, ceilings, cutoff, bound) }
    invariant overspent <= scheduler.debts[budget]

    change_marks(edit scheduler, tick)
    spec before = scheduler
    Report { ran, moved, backlogs } = tick.report
    chosen = choose_for(scheduler, tick) catch _ { none }

    // The backlogs are within the ceilings, the cutoff is kept, and no more runs than was ordered.
    spec applies = applies
      and stays_within(tick.backlogs, ceilings)
      and keeps_to_cutoff(before, tick, budget, idle, cutoff)
      and if chosen is some(plan) {
        keeps_to(plan, ran, moved)
      } else {
        ran is none and moved.is_empty()
      }

    spec spent = spending(before, ran, moved, budget)

    prove is_right_plan(before, tick.backlogs, Plan { combination: idle, orders: [], score: 0 })
    prove if applies { before.debts[budget] + spent - limit <= bound } by {
      if chosen is some(plan) {
        one_tick_keeps_the_bound(before, tick, plan, budget, ceilings, cutoff, bound)
      }
    }

    scheduler.record(ran, moved, backlogs) catch _ { continue }
    prove if applies {
      covers_present_run(scheduler, budget, ceilings, cutoff, bound)
    } by {
      if chosen is some(plan) and ran is not none {
        one_tick_covers_the_run(before, scheduler, tick, plan, budget, ceilings, cutoff, bound)
      }
    }

    spec overspent += spent - limit
  }

  proof_only(if applies { scheduler.debts[budget] <= bound and overspent <= bound })
}

// The reference's bound for a cutoff alone is one that `the_limit_wins` holds for, however long the
// queues get, and with any timing.
pub proof fn a_cutoff_needs_no_capacities(
  scheduler: Scheduler,
  b: Size,
  cutoff: Amount,
  bound: Amount,
  ceilings: [Amount],
) {
  require b < scheduler.debts.size, scheduler.debts[b] <= bound

  spec network = scheduler.network

  require every combination in network.combinations {
    cutoff + full_rate_spending(network, combination, b) - network.budgets[b].limit <= bound
  }

  claim is_debt_bound(scheduler, b, ceilings, cutoff, bound)
}

// `allowed_by_cutoff` gives a list that `the_limit_wins` holds for, and so does any part of it that
// keeps idleness.
pub fn a_cutoff_is_kept(
  scheduler: Scheduler,
  tick: Tick,
  b: Size,
  idle: CombinationId,
  cutoff: Amount,
) -> List<CombinationId> {
  require b < scheduler.debts.size, is_free_and_empty(scheduler.network, idle)

  claim result.has(idle)
  claim if tick.allowed is some(allowed)
      and allowed.has(idle)
      and every id in allowed { result.has(id) } {
    keeps_to_cutoff(scheduler, tick, b, idle, cutoff)
  }

  scheduler.allowed_by_cutoff(cutoff)
}

// Idleness is allowed, and nothing that the cutoff bars for this budget. More may be barred.
spec fn keeps_to_cutoff(
  scheduler: Scheduler,
  tick: Tick,
  b: Int,
  idle: CombinationId,
  cutoff: Int,
) -> Bool {
  is_allowed(tick, idle) and every id: CombinationId {
    if is_allowed(tick, id) { not is_cut_off(scheduler, id, b, cutoff) }
  }
}

// The bound covers the present debt and the present run. For each combination, it covers either its
// dearest tick on top of the cutoff, or a whole shortest run on top of the highest debt at which it
// could start. Only the first will do if any queue has a longest wait.
pub spec fn is_debt_bound(
  scheduler: Scheduler,
  b: Int,
  ceilings: [Amount],
  cutoff: Int,
  bound: Int,
) -> Bool {
  network = scheduler.network
  debt = scheduler.debts.get(b) else return false
  debt <= bound
    and covers_present_run(scheduler, b, ceilings, cutoff, bound)
    and every combination in network.combinations {
      cutoff + dearest_rise(network, ceilings, combination, b) <= bound
        or (not any_longest_wait(network.queues)
          and stopping_debt(network, scheduler.pressure_weight, ceilings, combination, b)
              + dearest_rise(network, ceilings, combination, b)
              + max(combination.shortest_run - 1, 0) * forced_rise(
                network, ceilings, combination, b,
              )
            <= bound)
    }
}

// The bound covers what's left of the running combination's shortest run.
spec fn covers_present_run(
  scheduler: Scheduler,
  b: Int,
  ceilings: [Amount],
  cutoff: Int,
  bound: Int,
) -> Bool {
  network = scheduler.network
  id = scheduler.running else return true
  combination = network.combinations.get(Int(id)) else return true
  debt = scheduler.debts.get(b) else return false
  cutoff + dearest_rise(network, ceilings, combination, b) <= bound
    or debt + ticks_owed_to(scheduler, id) * forced_rise(network, ceilings, combination, b) <= bound
}

// A combination's dearest tick, less the limit.
spec fn dearest_rise(
  network: Network,
  ceilings: [Amount],
  combination: Combination,
  b: Int,
) -> Int {
  most_spending(network, ceilings, combination, b) - limit_of(network, b)
}

// The most that a tick of a shortest run can add to a debt, however high that is already.
spec fn forced_rise(network: Network, ceilings: [Amount], combination: Combination, b: Int) -> Int {
  claim result >= 0

  if has_running_cost(combination, b) {
    max(dearest_rise(network, ceilings, combination, b), 0)
  } else {
    0
  }
}
