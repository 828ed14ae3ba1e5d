// Builds the small networks that the worked examples share.
import backpressure {
  Amount, Budget, BudgetId, Combination, Cost, Network, Queue, QueueId, Scheduler, Transfer,
  TransferId,
}

// A network's parts as plain lists, which a test can write out or edit.
pub data Blueprint {
  queues: List<Queue>,
  budgets: List<Budget>,
  transfers: List<Transfer>,
  combinations: List<Combination>,
}

pub fn Blueprint.network(self) -> Network {
  var network = Network.new()
  for queue in @queues { _ = network.add_queue(queue.capacity, queue.longest_wait) }
  for budget in @budgets { _ = network.add_budget(budget.limit) }
  for transfer in @transfers { _ = network.add_transfer(transfer) }
  for combination in @combinations { _ = network.add_combination(combination) }
  network
}

// Each combination lists its transfers by their positions. There's one budget.
pub fn scheduler_of(
  queues: [Queue],
  transfers: [Transfer],
  lists: [List<Int>],
  limit: Amount = 1,
) -> Scheduler {
  combinations = lists.map(listed => Combination { transfers: listed.map(n => TransferId(n)) })
  blueprint = Blueprint { queues, budgets: [Budget { limit }], transfers, combinations }
  Scheduler.new(blueprint.network())
}

// The queues of `scheduler_of`, by their positions.
pub const a = QueueId(0)
pub const b = QueueId(1)
pub const c = QueueId(2)
pub const d = QueueId(3)

pub const roomy = Queue { capacity: none }
pub const bin = Queue { capacity: 10 }

pub fn waiting(longest_wait: Amount?) -> Queue { Queue { capacity: none, longest_wait } }

pub fn belt(from: QueueId, to: QueueId? = none, rate: Amount = 3) -> Transfer {
  Transfer { from, to, rate }
}

pub fn cart(from: QueueId, to: QueueId? = none) -> Transfer {
  Transfer { from, to, rate: 10, smallest_load: 6 }
}

// Gives the transfer a unit cost for each amount, all in the first budget.
pub fn at_a_cost(transfer: Transfer, amounts: [Amount]) -> Transfer {
  Transfer { ..transfer, unit_costs: amounts.map(amount => Cost { budget: BudgetId(0), amount }) }
}

pub data Road { rate: Amount = 2, shortest_run: Amount = 0, longest_wait: Amount? = none }

// Each road is a queue with an exit, and a combination of just that exit.
pub fn junction(roads: [Road], changeover: Amount = 0) -> Scheduler {
  var network = Network.new()
  for Road { rate, shortest_run, longest_wait } in roads {
    from = network.add_queue(longest_wait: longest_wait)
    exit = network.add_transfer(Transfer { from, to: none, rate })
    _ = network.add_combination(Combination { transfers: [exit], changeover, shortest_run })
  }

  Scheduler.new(network)
}
