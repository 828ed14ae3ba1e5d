import backpressure {
  Combination, CombinationId, Cost, Network, Scheduler, Transfer, TransferId, Weight,
}
import ./helpers { moves_of, plan_of }

// The belts' numbers.
const to_left = 0
const to_right = 1

const both = CombinationId(0)

// A hopper feeds two bins. Only the right-hand belt has a cost for each item.
fn splitter(weight: Weight = 1) -> Scheduler {
  var network = Network.new()
  hopper = network.add_queue()
  left = network.add_queue()
  right = network.add_queue()
  power = network.add_budget(limit: 0)
  wear = network.add_budget(limit: 0)
  _ = network.add_transfer(Transfer { from: hopper, to: left, rate: 6 })
  _ = network.add_transfer(Transfer {
    from: hopper,
    to: right,
    rate: 6,
    unit_costs: [Cost { budget: power, amount: 1 }],
  })

  _ = network.add_combination(Combination {
    transfers: [TransferId(to_right), TransferId(to_left)],
    running_costs: [Cost { budget: power, amount: 2 }],
    start_costs: [Cost { budget: wear, amount: 3 }],
    changeover: 7,
  })

  Scheduler.new(network, weight)
}

test "the shortest destination is served first" {
  expect splitter().plan([10, 1, 4], both)
    == plan_of(both, [(to_left, 6), (to_right, 4)], 6 * 9 + 4 * 6 - 7)
}

test "transfers that tie are served in the order that the combination lists them" {
  expect splitter().plan([10, 2, 2], both)
    == plan_of(both, [(to_right, 6), (to_left, 4)], 10 * 8 - 7)
}

test "nothing is sent to a queue that's as long as its source" {
  expect splitter().plan([10, 10, 11], both) == plan_of(both, [], -7)
}

test "debt lowers a transfer's gain, and prices running and starting" {
  var scheduler = splitter()
  scheduler.restore([0, 5], none)
  scheduler.record(none, moves_of([(to_right, 4)]))
  expect scheduler.debts == [4, 5]
  score = 6 * 7 + 4 * (10 - 4) - 4 * 2 - 5 * 3 - 7
  expect scheduler.plan([10, 3, 0], both) == plan_of(both, [(to_left, 6), (to_right, 4)], score)
}

test "the running combination pays no changeover, and holds back a transfer that costs too much" {
  var scheduler = splitter()
  scheduler.record(both, moves_of([(to_right, 8)]))
  expect scheduler.debts == [10, 3]
  expect scheduler.plan([10, 3, 0], both) == plan_of(both, [(to_left, 6)], 6 * 7 - 10 * 2)
}

test "the weight multiplies pressure and nothing else" {
  var scheduler = splitter(weight: 100)
  scheduler.restore([4, 5], none)
  expect scheduler.plan([1, 1, 0], both).score == (100 - 4) - 4 * 2 - 5 * 3 - 7
}

test "a plan needs one backlog for each queue, and a combination of the network's" {
  expect splitter().plan([1, 2], both) fails :wrong_backlog_count(3)
  expect splitter().plan([1, 2, 3, 4], both) fails :wrong_backlog_count(3)
  expect splitter().plan([1, 2, 3], CombinationId(1)) fails :unknown_combination(_)
}

test "a score is exact beyond an Int, and refused beyond an i128" {
  most = Int.max_value()
  expect splitter().plan([most, 0, 0], both).score == i128(most) * 12 - 7
  expect splitter(weight: most).plan([most, 0, 0], both) fails :score_too_large
}
