// Chooses which compatible transfers to run in a network of queues, from observed backlogs alone,
// while keeping long-run spending near its limits.

pub module

must only panic explicitly

part network

// A count of items, or of whole units of a budget.
pub type Amount = Int where it >= 0

// Why a call was refused. A call that's refused changes nothing.
pub type Problem =
  | unknown_queue(QueueId)
  | unknown_budget(BudgetId)
  | unknown_transfer(TransferId)
  | feeds_itself(QueueId)
  | repeated_transfer(TransferId)

Problem is Shown {
  fn text(self) -> Text {
    match self {
      :unknown_queue(id) => "the network has no queue {id}"
      :unknown_budget(id) => "the network has no budget {id}"
      :unknown_transfer(id) => "the network has no transfer {id}"
      :feeds_itself(id) => "a transfer can't lead from queue {id} back into it"
      :repeated_transfer(id) => "a combination lists transfer {id} twice"
    }
  }
}
