import backpressure { BudgetId, Combination, Cost, Network, QueueId, Transfer, TransferId }

test "each kind of id counts from 0" {
  var network = Network.new()
  first = network.add_queue()
  second = network.add_queue(capacity: 5)
  power = network.add_budget(limit: 3)
  belt = network.add_transfer(Transfer { from: first, to: second, rate: 2 })
  running = network.add_combination(Combination { transfers: [belt] })
  expect [Int(first), Int(second), Int(power), Int(belt), Int(running)] == [0, 1, 0, 0, 0]
  expect network.queues[second].capacity == 5 and network.budgets[power].limit == 3
}

test "a transfer has to join two queues of the network, and spend its budgets" {
  var network = Network.new()
  queue = network.add_queue()
  stray = QueueId(1)
  unit_costs: List<Cost> = [Cost { budget: BudgetId(0), amount: 1 }]

  expect network.add_transfer(Transfer { from: stray, to: none, rate: 1 }) fails :unknown_queue(_)
  expect network.add_transfer(Transfer { from: queue, to: stray, rate: 1 }) fails :unknown_queue(_)
  expect network.add_transfer(Transfer { from: queue, to: queue, rate: 1 }) fails :feeds_itself(_)
  expect network.add_transfer(Transfer {
    from: queue,
    to: none,
    rate: 1,
    unit_costs,
  }) fails :unknown_budget(_)

  expect network.transfers.is_empty()
}

test "a combination has to list the network's transfers once each, and spend its budgets" {
  var network = Network.new()
  queue = network.add_queue()
  exit = network.add_transfer(Transfer { from: queue, to: none, rate: 1 })
  costs: List<Cost> = [Cost { budget: BudgetId(0), amount: 1 }]

  expect network.add_combination(Combination {
    transfers: [TransferId(1)],
  }) fails :unknown_transfer(_)

  expect network.add_combination(Combination { transfers: [exit, exit] }) fails :repeated_transfer(
    _
  )
  expect network.add_combination(Combination {
    transfers: [],
    running_costs: costs,
  }) fails :unknown_budget(_)

  expect network.add_combination(Combination {
    transfers: [],
    start_costs: costs,
  }) fails :unknown_budget(_)

  expect network.combinations.is_empty()
}
