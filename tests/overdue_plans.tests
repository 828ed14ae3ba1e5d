// How a plan serves overdue queues.
import backpressure {
  Amount, Combination, CombinationId, Cost, Network, Queue, Scheduler, Transfer,
}
import ./helpers { plan_of }
import ./builders { a, at_a_cost, b, belt, c, d, roomy, scheduler_of, waiting }

const most = Int.max_value()
const all = CombinationId(0)

// One combination lists every transfer. The one budget is as deep in debt as it can be.
fn deep_in_debt(queues: [Queue], transfers: [Transfer], waits: [Amount]) -> Scheduler {
  listed = List.filled_by(transfers.size, n => Int(n))
  var scheduler = scheduler_of(queues, transfers, [listed], limit: 0)
  scheduler.restore([most], none, waits: waits)
  scheduler
}

test "an overdue queue gets room before a transfer with a greater gain" {
  queues = [roomy, waiting(4), Queue { capacity: 5 }]
  belts = [belt(a, c, rate: 5), belt(b, c, rate: 5)]
  expect deep_in_debt(queues, belts, [0, each(0, 3), 0]).plan([20, 2, 1], all)
    == plan_of(all, [(0, 4)], 76)
  expect deep_in_debt(queues, belts, [0, 4, 0]).plan([20, 2, 1], all)
    == plan_of(all, [(1, 2), (0, 2)], 40)
}

test "the greatest lateness is served first, and then the queue that was added first" {
  queues = [waiting(9), waiting(0), waiting(2)]
  belts = [c, b, a].map(from => belt(from, rate: 1))
  expect deep_in_debt(queues, belts, [10, 1, 4]).plan([1, 3, 2], all)
    == plan_of(all, [(0, 1), (2, 1), (1, 1)], 6)
}

test "an overdue queue gets one order, by its best transfer that can move anything" {
  queues = [waiting(0), Queue { capacity: 1 }, roomy, roomy]
  belts = [(b, 2), (d, 2), (c, 0), (c, 2), (c, 3)].map(((to, rate)) => belt(a, to, rate))
  expect deep_in_debt(queues, belts, [0, 0, 0, 0]).plan([9, 1, 10, 11], all)
    == plan_of(all, [(3, 2)], -2)
}

test "an overdue queue's other transfers follow by gain, and none is ordered twice" {
  belts = [belt(a, rate: 1), belt(a, rate: 2), belt(b, rate: 1)]
  expect deep_in_debt([waiting(0), roomy], belts, [0, 0]).plan([5, 9], all)
    == plan_of(all, [(0, 1), (2, 1), (1, 2)], 24)
}

test "an overdue queue passes over a transfer just when its gain is below the smallest i128" {
  // This price is 1 less than the largest i128.
  belts = [at_a_cost(belt(a, b, rate: 1), [most, most, 4])]
  scheduler = deep_in_debt([waiting(0), roomy], belts, [0, 0])
  expect scheduler.plan([1, 3], all) == plan_of(all, [(0, 1)], i128.min_value())
  expect scheduler.plan([1, 4], all) == plan_of(all, [], 0)
}

test "a loss beyond an i128 is refused, unless the gains bring the score back" {
  belts = [at_a_cost(belt(a, rate: 3), [most]), belt(b, rate: most)]
  scheduler = deep_in_debt([waiting(0), roomy], belts, [0, 0])
  expect scheduler.plan([3, 0], all) fails :score_too_large
  expect scheduler.plan([3, most], all)
    == plan_of(all, [(0, 3), (1, most)], 9 - 2 * i128(most) * most)
}

test "if nothing moves, an order ends a wait only if its queue was overdue" {
  queues = [waiting(2), waiting(2), waiting(2), Queue { capacity: 1 }]
  belts = [belt(a, d, rate: 1), belt(b, d, rate: 1), belt(c, rate: 1)]
  var scheduler = deep_in_debt(queues, belts, [2, 3, 1, 0])
  expect scheduler.plan([1, 1, 1, 0], all) == plan_of(all, [(1, 1), (2, 1)], 2)
  scheduler.record(all, [], [1, 1, 1, 0])
  expect scheduler.waits == [3, 0, 2, 0]
}

test "an order ends a wait even if its plan's score is too low to hold" {
  var scheduler = deep_in_debt([waiting(0)], [at_a_cost(belt(a, rate: 3), [most])], [5])
  expect scheduler.plan([3], all) fails :score_too_large
  scheduler.record(all, [], [3])
  expect scheduler.waits == [0]
}

test "a wait is ended by the plan that the tick began with, and not by one at the new debts" {
  var network = Network.new()
  from = network.add_queue(longest_wait: 0)
  dear = Cost { budget: network.add_budget(limit: 0), amount: most }
  exit = network.add_transfer(Transfer { from, to: none, rate: 1, unit_costs: [dear, dear, dear] })
  _ = network.add_combination(Combination { transfers: [exit], running_costs: [dear] })
  var scheduler = Scheduler.new(network)
  scheduler.record(all, [], [1])
  expect scheduler.debts == [most] and scheduler.waits == [0]
}
