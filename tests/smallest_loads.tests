// Transfers that aren't worth sending with only a few items.
import backpressure { BudgetId, Combination, Cost, Network, QueueId, Transfer, TransferId }

const a = QueueId(0)
const b = QueueId(1)

test "a smallest load above the rate is refused, and changes nothing" {
  var network = Network.new()
  exit = Transfer { from: network.add_queue(), to: none, rate: 5, smallest_load: 6 }
  before = network
  expect network.add_transfer(exit) fails :load_above_rate
  expect network == before
  expect network.add_transfer(Transfer { ..exit, smallest_load: 5 }) == TransferId(0)
  expect network.add_transfer(Transfer { from: a, to: none, rate: 0 }) == TransferId(1)
  expect network.add_transfer(Transfer { ..exit, to: a }) fails :feeds_itself(_)
}

test "a load above the rate is named after an unknown part, and before a shared budget" {
  var network = Network.new()
  exit = Transfer { from: network.add_queue(), to: none, rate: 0, smallest_load: 1 }
  costs: List<Cost> = [Cost { budget: BudgetId(0), amount: 1 }]
  costly = Transfer { ..exit, unit_costs: costs }
  expect network.add_transfer(Transfer { ..exit, from: b }) fails :unknown_queue(_)
  expect network.add_transfer(Transfer { ..exit, to: b }) fails :unknown_queue(_)
  expect network.add_transfer(costly) fails :unknown_budget(_)

  // The refusal leaves the budget free to pay for starts.
  _ = network.add_budget(limit: 1)
  expect network.add_transfer(costly) fails :load_above_rate
  _ = network.add_combination(Combination { transfers: [], start_costs: costs })
  expect network.add_transfer(costly) fails :load_above_rate
}
