// Chooses which compatible transfers to run in a network of queues, from observed backlogs alone,
// while keeping long-run spending near its limits.

pub module

must only panic explicitly

import big

part network, purposes, debts, timing, jams, orders, serving, plans, choice, cutoffs
part serving/overdue_round
part serving/gain_round
part serving/rules
part lookups, bounds
part proofs/draining
part proofs/loads
part proofs/marks
part proofs/one_plan
part proofs/ranks
part proofs/sums
part proofs/waits

// A count of items, or of whole units of a budget.
pub type Amount = Int where it >= 0

// How much a difference in backlogs counts for, against debts and changeovers.
pub type Weight = Int where it >= 1

// An order to move some items, or a report that they moved.
pub data Move { transfer: TransferId, amount: Amount }

pub type Scheduler {
  pub readonly network: Network,
  pub readonly pressure_weight: Weight,
  pub readonly debts: List<Amount>,      // One for each budget, in the order that they were added.
  pub readonly running: CombinationId?,  // What ran in the last tick that was recorded.
  pub readonly run_length: Amount,       // How many reports in a row have named it.
  // The ticks that each queue has gone unserved with items in it.
  pub readonly waits: List<Amount>,
  pub readonly jammed: Set<TransferId>,  // The transfers that are marked as jammed.
}
  claim @waits.size == @network.queues.size
  claim @debts.size == @network.budgets.size
  claim (@run_length == 0) == (@running is none)

// Starts with no debts or marks, and with nothing running.
pub fn Scheduler.new(take network: Network, pressure_weight: Weight = 1) -> Scheduler {
  claim identical(result.network, old network) and result.pressure_weight == pressure_weight
  claim result.running is none and every debt in result.debts { debt == 0 }
  claim result.run_length == 0 and every wait in result.waits { wait == 0 }
  claim result.jammed.is_empty()

  debts = List<Amount>.filled(network.budgets.size, 0)
  waits = List<Amount>.filled(network.queues.size, 0)
  Scheduler { network, pressure_weight, debts, running: none, run_length: 0, waits, jammed: Set() }
}

// Takes up the `debts` and `running` of an earlier scheduler, so that a restart or a change to the
// network doesn't forgive what was overspent. With no `run_length`, a running combination has run
// for one tick, and with no `waits`, they're all 0. The marks on jams stay as they are.
pub fn Scheduler.restore(
  edit self,
  debts: [Amount],
  running: CombinationId?,
  run_length: Amount? = none,
  waits: [Amount]? = none,
) fails Problem {
  claim succeeds
    == (debts.size == @network.budgets.size
      and is_sound_report(@network, running, [])
      and (if waits is some(given) { given.size == @network.queues.size })
      and if run_length is some(ticks) { (ticks == 0) == (running is none) })

  claim if succeeds {
    @run_length == (run_length else if running is none { 0 } else { 1 })
  }

  claim if succeeds {
    if waits is some(given) {
      @waits == given
    } else {
      every wait in @waits { wait == 0 }
    }
  }

  claim if succeeds { @debts == debts and @running == running } else { identical(self, old self) }
  claim identical(@network, old @network) and @pressure_weight == old @pressure_weight
  claim identical(@jammed, old @jammed)

  if debts.size != @debts.size { fail :wrong_debt_count(@debts.size) }
  if running is some(id) and Int(id) >= @network.combinations.size { fail :unknown_combination(id) }
  if waits is some(given) and given.size != @waits.size { fail :wrong_wait_count(@waits.size) }
  ticks = run_length else if running is none { 0 } else { 1 }
  if (ticks == 0) != (running is none) { fail :wrong_run_length }

  @debts = copy debts
  @running = running
  @run_length = ticks
  @waits = if waits is some(given) { copy given } else { List<Amount>.filled(@waits.size, 0) }
}

// Why a call was refused. A call that's refused changes nothing.
pub type Problem =
  | unknown_queue(QueueId)
  | unknown_budget(BudgetId)
  | unknown_transfer(TransferId)
  | unknown_combination(CombinationId)
  | feeds_itself(QueueId)
  | load_above_rate
  | repeated_transfer(TransferId)
  | shared_budget(BudgetId)
  | wrong_backlog_count(Size)
  | wrong_debt_count(Size)
  | wrong_wait_count(Size)
  | wrong_run_length
  | missing_backlogs
  | debt_too_large(BudgetId)
  | score_too_large

Problem is Shown {
  fn text(self) -> Text {
    match self {
      :unknown_queue(id) => "the network has no queue {id}"
      :unknown_budget(id) => "the network has no budget {id}"
      :unknown_transfer(id) => "the network has no transfer {id}"
      :unknown_combination(id) => "the network has no combination {id}"
      :feeds_itself(id) => "a transfer can't lead from queue {id} back into it"
      :load_above_rate => "a transfer's smallest load can't be above its rate"
      :repeated_transfer(id) => "a combination lists transfer {id} twice"
      :shared_budget(id) =>
        "budget {id} can't pay for both starts and work, so give start costs a budget of their own"
      :wrong_backlog_count(queues) => "there must be one backlog for each queue, {queues} in all"
      :wrong_debt_count(budgets) => "there must be one debt for each budget, {budgets} in all"
      :wrong_wait_count(queues) => "there must be one wait for each queue, {queues} in all"
      :wrong_run_length => "the run length must be 0 if nothing is running, and otherwise above 0"
      :missing_backlogs => "a report must give the backlogs if any queue has a longest wait"
      :debt_too_large(id) => "the debt of budget {id} wouldn't fit in an Int"
      :score_too_large => "a part of a score wouldn't fit in an i128"
    }
  }
}
