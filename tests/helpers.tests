// What the worked examples share.
import backpressure { Amount, CombinationId, Move, Plan, Problem, Scheduler, TransferId }

// Carries out the best plan, and reports it with its backlogs. A stuck transfer moves nothing.
pub fn tick(edit scheduler: Scheduler, edit backlogs: [Amount], stuck: [TransferId] = []) -> Plan {
  plan = scheduler.choose(backlogs) else panic("there are combinations")
  moved = plan.orders.filter(order => not stuck.has(order.transfer))
  scheduler.record(plan.combination, moved, backlogs)
  for order in moved {
    transfer = scheduler.network.transfers[order.transfer]
    backlogs[Int(transfer.from)] -= order.amount
    if transfer.to is some(to) { backlogs[Int(to)] += order.amount }
  }

  plan
}

// Each pair is a transfer's number and an amount.
pub fn moves_of(pairs: [(Int, Amount)]) -> List<Move> {
  pairs.map(((transfer, amount)) => Move { transfer: TransferId(transfer), amount })
}

pub fn plan_of(combination: CombinationId, orders: [(Int, Amount)], score: i128) -> Plan {
  Plan { combination, orders: moves_of(orders), score }
}

// Returns why the call was refused, or none if it was accepted.
pub fn refusal<T>(call: fn() -> T fails Problem) -> Problem? {
  _ = call() catch problem { return problem }
  none
}
