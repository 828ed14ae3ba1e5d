// The small lookups that the claims share. Each has an answer even for a part that the network
// lacks. The code that they check doesn't use them.

part of backpressure

spec fn backlog_of(backlogs: [Amount], queue: QueueId) -> Int { backlogs.get(Int(queue)) else 0 }

spec fn capacity_of(network: Network, queue: QueueId) -> Amount? {
  (try network.queues.get(Int(queue))).capacity
}

pub spec fn longest_wait_of(network: Network, queue: QueueId) -> Amount? {
  (try network.queues.get(Int(queue))).longest_wait
}

pub spec fn wait_of(scheduler: Scheduler, queue: QueueId) -> Int {
  scheduler.waits.get(Int(queue)) else 0
}

spec fn source_of(network: Network, id: TransferId) -> QueueId? {
  network.transfers.get(Int(id))?.from
}

// This is none for an exit.
spec fn destination_of(network: Network, id: TransferId) -> QueueId? {
  (try network.transfers.get(Int(id))).to
}

spec fn rate_of(network: Network, id: TransferId) -> Int {
  network.transfers.get(Int(id))?.rate else 0
}

spec fn smallest_load_of(network: Network, id: TransferId) -> Int {
  network.transfers.get(Int(id))?.smallest_load else 0
}

spec fn unit_costs_of(network: Network, id: TransferId) -> [Cost] {
  transfer = network.transfers.get(Int(id)) else return []
  transfer.unit_costs
}

spec fn position_in(ids: [TransferId], id: TransferId) -> Int { ids.find(id) else ids.size }

// Here and below, `b` is a budget's number.
internal spec fn limit_of(network: Network, b: Int) -> Int { network.budgets.get(b)?.limit else 0 }

spec fn debt_of(scheduler: Scheduler, b: Int) -> Int { scheduler.debts.get(b) else 0 }

spec fn cost_to(b: Int, costs: [Cost]) -> Int {
  claim result >= 0

  costs.sum(cost => if Int(cost.budget) == b { cost.amount } else { 0 })
}

spec fn unit_cost(network: Network, id: TransferId, b: Int) -> Int {
  claim result >= 0

  cost_to(b, unit_costs_of(network, id))
}

// One of the costs is above 0 in the budget.
spec fn spends(costs: [Cost], b: Int) -> Bool {
  claim result == (cost_to(b, costs) > 0)

  any cost in costs { Int(cost.budget) == b and cost.amount > 0 }
}
