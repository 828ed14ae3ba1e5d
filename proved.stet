// Laws about several calls. This file is only here for its proofs, and users can't import it.
import ./backpressure { Amount, CombinationId, Move, Plan, Scheduler, spending }

pub data Report { ran: CombinationId?, moved: List<Move> }

// No overspending is forgotten: whatever is reported, and for however long, a budget's spending
// exceeds its limits by no more than its debt has grown.
pub fn debt_covers_overspending(
  edit scheduler: Scheduler,
  reports: [Report],
  budget: Size,
) -> ProofOnly<Bool> {
  require budget < scheduler.debts.size

  claim result

  spec start = scheduler
  spec limit = start.network.budgets[budget].limit
  spec var spent = 0
  spec var ticks = 0
  for report in reports {
    // Each tick adds at least its overspending to the debt, so the law holds after every one.
    invariant spent - ticks * limit <= scheduler.debts[budget] - start.debts[budget]

    spec before = scheduler
    scheduler.record(report.ran, report.moved) catch _ { continue }
    spec spent += spending(before, report.ran, report.moved, budget)
    spec ticks += 1
  }

  proof_only(spent - ticks * limit <= scheduler.debts[budget] - start.debts[budget])
}

// While the network is allowed to stand idle for free, it's never told to do something that costs
// more than it gains.
pub fn never_runs_at_a_loss(
  scheduler: Scheduler,
  backlogs: [Amount],
  allowed: [CombinationId],
  idle: CombinationId,
) -> Plan? {
  require allowed.has(idle)
  require scheduler.network.combinations.get(Int(idle)) is some(combination)
    and combination.transfers.is_empty()
    and combination.running_costs.is_empty()
    and combination.start_costs.is_empty()
    and combination.changeover == 0

  claim if succeeds { result is some(best) and best.score >= 0 }

  scheduler.choose_among(backlogs, allowed)
}
