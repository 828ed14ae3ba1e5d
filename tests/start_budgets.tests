// Why starts need a budget of their own, and how a network runs once they have one.
import backpressure { Amount, Combination, CombinationId, Cost, Network, Scheduler, Transfer }
import ./debt_bounds { debt_bound }
import ./plant { Plant, ticks }

test "a budget that only starts spend is kept, though switching in every tick would score more" {
  var network = Network.new()
  wear = network.add_budget(limit: 1)
  _ = network.add_combination(Combination { transfers: [] })
  for _ in 0..2 {
    road = network.add_queue(capacity: 4)
    exit = network.add_transfer(Transfer { from: road, to: none, rate: 4 })
    start_costs: List<Cost> = [Cost { budget: wear, amount: 5 }]
    _ = network.add_combination(Combination { transfers: [exit], start_costs })
  }

  var plant = Plant.new(Scheduler.new(network))
  for tick in 0..ticks {
    plant.admit(tick % 2, 4)
    _ = plant.tick()
  }

  expect ticks * 99 / 100 <= plant.spent[0] <= ticks + debt_bound(plant, 0)
}

// A tank has two pumps. The dear one takes 10 of power for an item. The cheap one takes 2, and 20
// to start. The limit is 4 in all, of which 1 may be set aside for starts.
fn two_pumps(are_starts_apart: Bool, capacity: Amount?) -> Plant {
  var network = Network.new()
  from = network.add_queue(capacity)
  power = network.add_budget(limit: if are_starts_apart { 3 } else { 4 })
  starts = if are_starts_apart { network.add_budget(limit: 1) } else { power }
  _ = network.add_combination(Combination { transfers: [] })
  for (unit_cost, start_cost) in [(10, 0), (2, 20)] {
    unit_costs: List<Cost> = [Cost { budget: power, amount: unit_cost }]
    drain = network.add_transfer(Transfer { from, to: none, rate: 2, unit_costs })
    _ = network.add_combination(Combination {
      transfers: [drain],
      start_costs: [Cost { budget: starts, amount: start_cost }],
    })
  }

  Plant.new(Scheduler.new(network, pressure_weight: 20))
}

test "a tank whose debt would keep the cheaper pump from starting is refused" {
  expect two_pumps(are_starts_apart: false, capacity: each(none, 30)) fails :shared_budget(_)
}

test "with a budget of their own, start costs let the cheaper combination in" {
  plant = two_pumps(are_starts_apart: true, capacity: each(none, 30)).after_steady_load([1])
  expect plant.delivered == ticks and plant.spent == [10 + 2 * (ticks - 1), 20]
}

// A belt takes 5 of power a tick, and 5 to stop. The limit is 2 in all, of which 1 may be set aside
// for starts.
fn belt(are_starts_apart: Bool) -> Plant {
  var network = Network.new()
  from = network.add_queue(capacity: 10)
  power = network.add_budget(limit: if are_starts_apart { 1 } else { 2 })
  starts = if are_starts_apart { network.add_budget(limit: 1) } else { power }
  exit = network.add_transfer(Transfer { from, to: none, rate: 1 })
  _ = network.add_combination(Combination {
    transfers: [],
    start_costs: [Cost { budget: starts, amount: 5 }],
  })

  _ = network.add_combination(Combination {
    transfers: [exit],
    running_costs: [Cost { budget: power, amount: 5 }],
  })

  Plant.new(Scheduler.new(network))
}

test "a belt whose debt would keep it from ever stopping is refused" {
  expect belt(are_starts_apart: false) fails :shared_budget(_)
}

test "with a budget of its own for stopping, the belt moves its one item and never runs again" {
  var plant = belt(are_starts_apart: true)
  plant.admit(0, 1)
  for tick in 0..ticks {
    _ = plant.tick()
    expect plant.scheduler.running == CombinationId(if tick == 0 { 1 } else { 0 })
  }

  expect plant.delivered == 1 and plant.spent == [5, 5] and plant.scheduler.debts == [0, 0]
}

test "a saved debt that's divided between two budgets takes their limits as long to pay, or longer" {
  (start_debt, ticks_to_pay) = each((0, 40), (10, 30), (20, 20))
  var scheduler = belt(are_starts_apart: true).scheduler
  scheduler.restore([40 - start_debt, start_debt], running: none)
  for elapsed in 1..=ticks_to_pay {
    scheduler.record(none, [])
    owed = scheduler.debts[0] + scheduler.debts[1]
    expect owed >= 40 - 2 * elapsed and (owed == 0) == (elapsed == ticks_to_pay)
  }
}

test "too small a share of the limit for starts leaves a load uncarried" {
  (share, delivered) = each((0, 1000), (1, 1600), (2, 1997))
  var network = Network.new()
  unit_costs: List<Cost> = [Cost { budget: network.add_budget(limit: 8 - share), amount: 1 }]
  start_costs: List<Cost> = [Cost { budget: network.add_budget(limit: share), amount: 5 }]
  _ = network.add_combination(Combination { transfers: [] })
  for _ in 0..2 {
    road = network.add_queue(capacity: 4)
    exit = network.add_transfer(Transfer { from: road, to: none, rate: 4, unit_costs })
    _ = network.add_combination(Combination { transfers: [exit], start_costs })
  }

  expect Plant.new(Scheduler.new(network)).after_steady_load([1, 1]).delivered == delivered
}
