// The line between a large score that's exact and one that's refused.
import backpressure {
  Amount, Combination, CombinationId, Cost, Network, Scheduler, Transfer, Weight,
}
import ./helpers { plan_of }

const most = Int.max_value()
const first = CombinationId(0)
const idle = CombinationId(1)

// Both budgets are as deep in debt as they can be, and the second combination is idle and free.
fn indebted(running: [Amount], start: [Amount], changeover: Amount) -> Scheduler {
  var network = Network.new()
  power = network.add_budget(limit: 1)
  wear = network.add_budget(limit: 1)
  _ = network.add_combination(Combination {
    transfers: [],
    running_costs: running.map(amount => Cost { budget: power, amount }),
    start_costs: start.map(amount => Cost { budget: wear, amount }),
    changeover,
  })

  _ = network.add_combination(Combination { transfers: [] })
  var scheduler = Scheduler.new(network)
  scheduler.restore([most, most], none)
  scheduler
}

// Each queue has its own way out, and they all run together.
fn exits(rates: [Amount], unit_cost: Amount = 0, weight: Weight = 1) -> Scheduler {
  var network = Network.new()
  unit_costs: List<Cost> = [Cost { budget: network.add_budget(limit: 0), amount: unit_cost }]
  transfers = rates.map(rate => {
    from = network.add_queue()
    network.add_transfer(Transfer { from, to: none, rate, unit_costs })
  })

  _ = network.add_combination(Combination { transfers })
  var scheduler = Scheduler.new(network, weight)
  scheduler.restore([most], none)
  scheduler
}

// The largest i128 is most × (most + most + 4) + 1.
test "a score is exact down to the smallest i128, and refused from one less" {
  amounts: List<Amount> = [most, most, 4]
  split = each(0..=3)
  (running, start) = (amounts[..split], amounts[split..])
  expect indebted(running, start, changeover: 1).plan([], first).score == -i128.max_value()
  expect indebted(running, start, changeover: 2).plan([], first).score == i128.min_value()
  expect indebted(running, start, changeover: 3).plan([], first) fails :score_too_large
}

test "one price that passes the largest i128 is refused" {
  expect indebted([most, most, 5], [], changeover: 0).plan([], first) fails :score_too_large
  expect indebted([], [most, most, 5], changeover: 0).plan([], first) fails :score_too_large
}

test "gains are exact up to the largest i128, and refused from one more" {
  scheduler = exits([most, most, 4, 1])
  expect scheduler.plan([most, most, most, 1], first).score == i128.max_value()
  expect scheduler.plan([most, most, most, 2], first) fails :score_too_large
}

test "a huge pressure and a huge price cancel before they're multiplied by the amount" {
  expect exits([most], unit_cost: most - 1, weight: most).plan([most], first).score
    == i128(most) * most
}

test "start costs can't get the running combination refused" {
  var scheduler = indebted([], [most, most, most], changeover: most)
  scheduler.restore([most, most], first)
  expect scheduler.choose([]) == plan_of(first, [], 0)
}

test "a combination that debt has priced beyond an i128 loses, like any that costs too much" {
  amounts: List<Amount> = [most, most, 5]
  split = each(0..=3)
  scheduler = indebted(amounts[..split], amounts[split..], changeover: 0)
  expect scheduler.choose([]) == plan_of(idle, [], 0)
  expect scheduler.choose_among([], [idle, first])?.combination == idle

  // By itself it has to be chosen, and there's no score to give for it.
  expect scheduler.choose_among([], [first]) fails :score_too_large
}

test "charges beyond an i128 still win, if the gains bring them above a rival's" {
  var network = Network.new()
  from = network.add_queue()
  budget = network.add_budget(limit: 0)
  exit = network.add_transfer(Transfer { from, to: none, rate: most })
  dear = Cost { budget, amount: most }
  _ = network.add_combination(Combination { transfers: [], running_costs: [dear, dear] })
  busy =
    network.add_combination(Combination { transfers: [exit], running_costs: [dear, dear, dear] })
  var scheduler = Scheduler.new(network, pressure_weight: 2)
  scheduler.restore([most], none)
  best = scheduler.choose([most])
  expect best?.combination == busy and best?.score == -i128(most) * most
}

test "a transfer that debt has priced beyond an i128 is left out, like any that loses" {
  var network = Network.new()
  source = network.add_queue()
  ahead = network.add_queue()
  budget = network.add_budget(limit: 0)

  // With two of these the price fits but the loss doesn't, and with three neither does.
  unit_costs = List.filled(each(2, 3), Cost { budget, amount: most })
  dear = network.add_transfer(Transfer { from: source, to: ahead, rate: 1, unit_costs })
  free = network.add_transfer(Transfer { from: source, to: none, rate: 1 })
  both = network.add_combination(Combination { transfers: [dear, free] })
  var scheduler = Scheduler.new(network, pressure_weight: most)
  scheduler.restore([most], none)
  expect scheduler.choose([1, most]) == plan_of(both, [(Int(free), 1)], most)
}
