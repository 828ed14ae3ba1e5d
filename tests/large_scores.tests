// The line between a large score that's exact and one that's refused.
import backpressure {
  Amount, BudgetId, Combination, CombinationId, Cost, Move, Network, Plan, Scheduler, Transfer,
}

const most = Int.max_value()

test "a transfer that debt has priced beyond an i128 is left out, like any that loses" {
  var network = Network.new()
  source = network.add_queue()
  ahead = network.add_queue()
  budget = network.add_budget(limit: 0)

  // With two of these the price fits but the loss doesn't, and with three neither does.
  unit_costs = List.filled(each(2, 3), Cost { budget, amount: most })
  dear = network.add_transfer(Transfer { from: source, to: ahead, rate: 1, unit_costs })
  free = network.add_transfer(Transfer { from: source, to: none, rate: 1 })
  both = network.add_combination(Combination { transfers: [dear, free] })
  var scheduler = Scheduler.new(network, pressure_weight: most)
  scheduler.restore([most], none)
  expect scheduler.choose([1, most])
    == Plan { combination: both, orders: [Move { transfer: free, amount: 1 }], score: most }
}
