// Keeps each budget to one purpose. If one paid for both starts and work, the debt that a costly
// combination runs up would raise the price of leaving it too, and could keep it running for ever.

part of backpressure

// Work is running costs and unit costs.
type Purpose = starts | work

// Sets aside the budgets that a new transfer or combination spends, each for its purpose. The time
// that it takes depends on those costs, and not on the network's size.
fn assign_purposes(edit purposes: [Purpose?], work_costs: [Cost], start_costs: [Cost])
    fails Problem {
  proved require are_sound_costs(work_costs, purposes.size)
  proved require are_sound_costs(start_costs, purposes.size)

  claim succeeds == every budget: BudgetId {
    not would_share(old purposes, work_costs, start_costs, budget)
  }

  claim if succeeds {
    every budget: BudgetId {
      has_purpose(purposes, budget, :work)
          == (has_purpose(old purposes, budget, :work) or spends(work_costs, Int(budget)))
        and has_purpose(purposes, budget, :starts)
          == (has_purpose(old purposes, budget, :starts) or spends(start_costs, Int(budget)))
    }
  } else {
    purposes == old purposes
  }

  for_work = budgets_spent_by(work_costs)
  for_starts = budgets_spent_by(start_costs)
  at_fault = for_work.keys().filter(id => purposes[Int(id)] == :starts or for_starts.has(id))
    + for_starts.keys().filter(id => purposes[Int(id)] == :work)
  if at_fault.min() is some(id) { fail :shared_budget(id) }

  for id in for_work { purposes[Int(id)] = :work }
  for id in for_starts { purposes[Int(id)] = :starts }
}

fn budgets_spent_by(costs: [Cost]) -> Set<BudgetId> {
  claim every budget: BudgetId { result.has(budget) == spends(costs, Int(budget)) }

  var budgets = Set<BudgetId>()
  for cost in costs {
    if cost.amount > 0 { budgets.add(cost.budget) }
  }

  budgets
}

spec fn has_purpose(purposes: [Purpose?], budget: BudgetId, purpose: Purpose) -> Bool {
  Int(budget) < purposes.size and purposes[Int(budget)] == purpose
}

spec fn would_share(
  purposes: [Purpose?],
  work_costs: [Cost],
  start_costs: [Cost],
  budget: BudgetId,
) -> Bool {
  (has_purpose(purposes, budget, :work) or spends(work_costs, Int(budget)))
    and (has_purpose(purposes, budget, :starts) or spends(start_costs, Int(budget)))
}

spec fn keeps_starts_apart(transfers: [Transfer], combinations: [Combination]) -> Bool {
  every budget: BudgetId { not pays_for_both(transfers, combinations, budget) }
}

spec fn pays_for_both(
  transfers: [Transfer],
  combinations: [Combination],
  budget: BudgetId,
) -> Bool {
  pays_for_starts(combinations, budget) and pays_for_work(transfers, combinations, budget)
}

spec fn pays_for_starts(combinations: [Combination], budget: BudgetId) -> Bool {
  any combination in combinations { spends(combination.start_costs, Int(budget)) }
}

spec fn pays_for_work(
  transfers: [Transfer],
  combinations: [Combination],
  budget: BudgetId,
) -> Bool {
  (any combination in combinations { spends(combination.running_costs, Int(budget)) })
    or any transfer in transfers { spends(transfer.unit_costs, Int(budget)) }
}
