// What the worked examples share.
import backpressure { Amount, CombinationId, Move, Plan, Scheduler, TransferId }

// Carries out the best plan, and reports it with its backlogs. A stuck transfer moves nothing.
pub fn tick(edit scheduler: Scheduler, edit backlogs: [Amount], stuck: [TransferId] = []) -> Plan {
  plan = scheduler.choose(backlogs) else panic("there are combinations")
  moved = plan.orders.filter(order => not stuck.has(order.transfer))
  scheduler.record(plan.combination, moved, backlogs)
  for order in moved {
    transfer = scheduler.network.transfers[order.transfer]
    backlogs[Int(transfer.from)] -= order.amount
    if transfer.to is some(to) { backlogs[Int(to)] += order.amount }
  }

  plan
}

// Each order is a transfer's number and an amount.
pub fn plan_of(combination: CombinationId, orders: [(Int, Amount)], score: i128) -> Plan {
  moves = orders.map(((transfer, amount)) => Move { transfer: TransferId(transfer), amount })
  Plan { combination, orders: moves, score }
}
