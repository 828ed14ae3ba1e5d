// Long runs with several budgets and every kind of cost, and the edges of the promise that the
// limit wins. The tests do their own accounts, and work out their own bounds from README.md.
import backpressure {
  Amount, BudgetId, Combination, CombinationId, Cost, Move, Network, QueueId, Scheduler, Transfer,
  TransferId,
}
import random { Rng }
import ./helpers { plan_of }
import ./plant { Plant, ticks }

fn share_of(budget: Size, costs: [Cost]) -> Int {
  costs.filter(cost => Int(cost.budget) == budget).sum(cost => Int(cost.amount))
}

fn debt_bound(plant: Plant, budget: Size) -> Int {
  network = plant.scheduler.network
  var bound = 0
  for combination in network.combinations {
    running = share_of(budget, combination.running_costs)
    var relief = 0, dearest = running + share_of(budget, combination.start_costs)
    for id in combination.transfers {
      transfer = network.transfers[id]
      var load = transfer.rate
      if plant.cutoff is none {
        capacity = network.queues[transfer.from].capacity else panic("every queue has a capacity")
        load = min(load, capacity)
        relief += plant.scheduler.pressure_weight * load * capacity
      }

      dearest += load * share_of(budget, transfer.unit_costs)
    }

    rise = dearest - network.budgets[BudgetId(budget)].limit
    run_adds = if running > 0 { max(combination.shortest_run - 1, 0) * max(rise, 0) } else { 0 }
    stops_above = plant.cutoff else (relief / max(running, 1) + run_adds)
    bound = max(bound, stops_above + rise)
  }

  bound
}

fn random_costs(edit rng: Rng, budgets: [BudgetId]) -> List<Cost> {
  List.filled_by(rng.below(4), _ => {
    Cost { budget: budgets[rng.below(budgets.size)], amount: rng.below(6) }
  })
}

// The limits are low, so that a scheduler that ignored its debts would soon pass the bound.
// Longest waits need a cutoff, so a network that relies on capacities has none.
fn random_network(edit rng: Rng, needs_capacities: Bool, is_timed: Bool) -> Network {
  var network = Network.new()
  for _ in 0..3 {
    _ = network.add_queue(
      if needs_capacities or rng.below(3) > 0 { 1 + rng.below(8) } else { none },
      if is_timed and not needs_capacities { rng.below(6) } else { none },
    )
  }

  work_budgets = List.filled_by(3, _ => network.add_budget(limit: rng.below(3)))
  start_budgets = List.filled_by(2, _ => network.add_budget(limit: rng.below(3)))
  ids = List.filled_by(5, _ => {
    (from, to) = (QueueId(rng.below(3)), QueueId(rng.below(3)))
    network.add_transfer(Transfer {
      from,
      to: if to <= from { none } else { to },
      rate: 1 + rng.below(4),
      unit_costs: random_costs(edit rng, work_budgets),
    })
  })

  for _ in 0..3 {
    _ = network.add_combination(Combination {
      transfers: ids.filter(_ => rng.below(2) == 0),
      running_costs: random_costs(edit rng, work_budgets),
      start_costs: random_costs(edit rng, start_budgets),
      changeover: rng.below(3),
      shortest_run: if is_timed { rng.below(40) } else { 0 },
    })
  }

  // It comes last, so that it loses every tie that it can.
  _ = network.add_combination(Combination { transfers: [] })
  network
}

// Checks each budget's bound after every tick. With a cutoff, nothing else holds the limits: no
// arrival is turned away, and some queues have no capacity.
fn overloaded_plant(
  seed: u32,
  cutoff: Amount? = none,
  is_timed: Bool = false,
  is_strict: Bool = false,
) -> Plant {
  var rng = random.new(seed)
  network = random_network(edit rng, needs_capacities: cutoff is none, is_timed: is_timed)
  scheduler = Scheduler.new(network, 1 + rng.below(3))
  var plant = Plant { ..Plant.new(scheduler), cutoff, is_strict, may_overflow: cutoff is not none }
  limits = network.budgets.map(budget => budget.limit)
  bounds = List.filled_by(limits.size, b => debt_bound(plant, b))
  for elapsed in 1..=ticks {
    plant.admit(rng.below(3), rng.below(9))
    _ = plant.tick(shortfall: if rng.below(5) == 0 { rng.below(4) } else { 0 })
    for b, bound in bounds {
      expect plant.spent[b] - elapsed * limits[b] <= plant.scheduler.debts[b] <= bound
    }
  }

  plant
}

test "on an overloaded network with capacities, no budget is ever overspent by more than its bound" (
  seed: u32,
) {
  _ = overloaded_plant(seed)
}

test "on an overloaded network with a cutoff alone, no budget is ever overspent by more than its bound" (
  seed: u32,
  cutoff: u8,
  is_strict: Bool,
) {
  _ = overloaded_plant(seed, Int(cutoff), is_strict: is_strict)
}

test "with shortest runs, capacities still hold each budget to its bound" (seed: u32) {
  _ = overloaded_plant(seed, is_timed: true)
}

test "with shortest runs and longest waits, a cutoff holds each budget to the same bound as without" (
  seed: u32,
  cutoff: u8,
  is_strict: Bool,
) {
  _ = overloaded_plant(seed, Int(cutoff), is_timed: true, is_strict: is_strict)
}

test "a cutoff bars just the combinations that could add to a debt that's above it" (seed: u32) {
  var rng = random.new(seed)
  network = random_network(edit rng, needs_capacities: false, is_timed: false)
  var scheduler = Scheduler.new(network)
  debts = List.filled_by(network.budgets.size, _ => Amount(rng.below(8)))
  scheduler.restore(debts, CombinationId(rng.below(4)))
  for n, combination in network.combinations {
    // Each debt begins at its limit, so what's left is what a start and an item by each transfer
    // spend.
    var trial = Scheduler.new(network)
    moved = combination.transfers.map(transfer => Move { transfer, amount: 1 })
    trial.restore(network.budgets.map(budget => budget.limit), none)
    trial.record(CombinationId(n), moved)
    for cutoff in 0..8 {
      adds_to_it =
        List.filled_by(debts.size, b => b).any(b => debts[b] > cutoff and trial.debts[b] > 0)
      expect scheduler.allowed_by_cutoff(cutoff).has(CombinationId(n)) == not adds_to_it
    }
  }
}

test "the overloaded networks reach starts that debt has made dear" {
  plants = List.filled_by(20, seed => overloaded_plant(u32(seed)))
  expect plants.count(plant => plant.dear_starts > 0) >= 10
}

// An item takes 2 of fuel, a tick of pumping takes 4 of power, and a start takes 10 of wear.
fn pump(fuel_limit: Amount, power_limit: Amount, wear_limit: Amount) -> Plant {
  var network = Network.new()
  tank = network.add_queue(capacity: 12)
  fuel = network.add_budget(fuel_limit)
  power = network.add_budget(power_limit)
  wear = network.add_budget(wear_limit)
  unit_costs: List<Cost> = [Cost { budget: fuel, amount: 2 }]
  drain = network.add_transfer(Transfer { from: tank, to: none, rate: 4, unit_costs })
  _ = network.add_combination(Combination { transfers: [] })
  _ = network.add_combination(Combination {
    transfers: [drain],
    running_costs: [Cost { budget: power, amount: 4 }],
    start_costs: [Cost { budget: wear, amount: 10 }],
  })

  Plant.new(Scheduler.new(network))
}

// A scheduler that never ran anything would keep every limit too.
test "under overload, as much is delivered as the tightest budget pays for" {
  (fuel_limit, power_limit, paid_for) = each((2, 4, 1), (6, 4, 3), (8, 2, 2), (6, 1, 1), (8, 4, 4))
  plant = pump(fuel_limit, power_limit, wear_limit: 5).after_steady_load([5])
  expect ticks * paid_for * 99 / 100 <= plant.delivered <= ticks * paid_for * 102 / 100
}

test "a budget that only starts spend is kept, though switching in every tick would score more" {
  var network = Network.new()
  wear = network.add_budget(limit: 1)
  _ = network.add_combination(Combination { transfers: [] })
  for _ in 0..2 {
    road = network.add_queue(capacity: 4)
    exit = network.add_transfer(Transfer { from: road, to: none, rate: 4 })
    start_costs: List<Cost> = [Cost { budget: wear, amount: 5 }]
    _ = network.add_combination(Combination { transfers: [exit], start_costs })
  }

  var plant = Plant.new(Scheduler.new(network))
  for tick in 0..ticks {
    plant.admit(tick % 2, 4)
    _ = plant.tick()
  }

  expect ticks * 99 / 100 <= plant.spent[0] <= ticks + debt_bound(plant, 0)
}

// A queue that holds 5 loses an item in each tick that it drips, for 1 of a budget with a limit
// of 0.
fn tap(idle_cost: Amount = 0, shortest_run: Amount = 0, longest_wait: Amount? = none) -> Plant {
  var network = Network.new()
  from = network.add_queue(capacity: 5, longest_wait: longest_wait)
  budget = network.add_budget(limit: 0)
  drip = network.add_transfer(Transfer { from, to: none, rate: 1 })
  _ = network.add_combination(Combination {
    transfers: [drip],
    running_costs: [Cost { budget, amount: 1 }],
    shortest_run,
  })

  _ = network.add_combination(Combination {
    transfers: [],
    running_costs: [Cost { budget, amount: idle_cost }],
  })

  Plant.new(Scheduler.new(network))
}

test "a debt can reach its bound exactly" {
  plant = tap().after_steady_load([5])
  expect plant.scheduler.debts == [6] and debt_bound(plant, 0) == 6
}

test "a shortest run that starts at the highest debt that it can reaches its bound exactly" {
  var plant = tap(shortest_run: 10)
  plant.scheduler.restore([5], running: none)
  plant = plant.after_steady_load([5])
  expect plant.scheduler.debts == [15] and debt_bound(plant, 0) == 15
}

test "a run that's restored part of the way through adds the rest of it to the restored debt" {
  var plant = tap(shortest_run: 10)
  plant.scheduler.restore([100], CombinationId(0), run_length: 3)
  expect plant.after_steady_load([5]).scheduler.debts == [107]
}

test "a capacity doesn't hold the limit against a longest wait, but a cutoff does" {
  (cutoff, debt) = each((none, 254), (20, 21))
  var network = tap(longest_wait: 3).scheduler.network
  _ = network.add_combination(Combination { transfers: [] })  // For the cutoff to allow.
  plant = Plant { ..Plant.new(Scheduler.new(network)), cutoff, may_overflow: cutoff is not none }
  expect plant.after_steady_load([5]).scheduler.debts == [debt]
}

test "a capacity doesn't hold the limit if the backlog is let past it" {
  plant = Plant { ..tap(), may_overflow: true }.after_steady_load([5])
  expect plant.scheduler.debts == [ticks]
}

test "a capacity doesn't hold the limit if idleness costs as much as running" {
  plant = tap(idle_cost: 1).after_steady_load([5])
  expect plant.scheduler.debts == [ticks]
}

test "with a cutoff alone, a debt keeps to its bound though the backlog is past any capacity" {
  var network = Network.new()
  from = network.add_queue(capacity: each(2, none))
  unit_costs: List<Cost> = [Cost { budget: network.add_budget(limit: 1), amount: 1 }]
  exit = network.add_transfer(Transfer { from, to: none, rate: 10, unit_costs })
  _ = network.add_combination(Combination { transfers: [] })
  combination = network.add_combination(Combination { transfers: [exit] })

  (debt, score, new_debt) = each((0, 100, 9), (5, 50, 14))
  var plant = Plant { ..Plant.new(Scheduler.new(network), [10]), cutoff: 5 }
  plant.scheduler.restore([debt], running: none)
  expect plant.tick() == plan_of(combination, [(Int(exit), 10)], score)
  expect plant.scheduler.debts == [new_debt] and debt_bound(plant, 0) == 14
}

test "a cutoff stops the exit that's in debt, and leaves the free one running" {
  var network = Network.new()
  dear: List<Cost> = [Cost { budget: network.add_budget(limit: 0), amount: 10 }]
  _ = network.add_combination(Combination { transfers: [] })
  for unit_costs in [dear, []] {
    from = network.add_queue(capacity: 10)
    exit = network.add_transfer(Transfer { from, to: none, rate: 2, unit_costs })
    _ = network.add_combination(Combination { transfers: [exit] })
  }

  var plant = Plant { ..Plant.new(Scheduler.new(network), [5, 5]), cutoff: 5 }
  for (road, amount, score) in [(0, 2, 10), (1, 2, 10), (1, 2, 6), (1, 1, 1)] {
    expect plant.tick() == plan_of(CombinationId(road + 1), [(road, amount)], score)
    expect plant.scheduler.debts == [20]
  }
}

// A tank has two pumps. The dear one takes 10 of power for an item. The cheap one takes 2, and 20
// to start. The limit is 4 in all, of which 1 may be set aside for starts.
fn two_pumps(are_starts_apart: Bool, capacity: Amount?) -> Plant {
  var network = Network.new()
  from = network.add_queue(capacity)
  power = network.add_budget(limit: if are_starts_apart { 3 } else { 4 })
  starts = if are_starts_apart { network.add_budget(limit: 1) } else { power }
  _ = network.add_combination(Combination { transfers: [] })
  for (unit_cost, start_cost) in [(10, 0), (2, 20)] {
    unit_costs: List<Cost> = [Cost { budget: power, amount: unit_cost }]
    drain = network.add_transfer(Transfer { from, to: none, rate: 2, unit_costs })
    _ = network.add_combination(Combination {
      transfers: [drain],
      start_costs: [Cost { budget: starts, amount: start_cost }],
    })
  }

  Plant.new(Scheduler.new(network, pressure_weight: 20))
}

test "a tank whose debt would keep the cheaper pump from starting is refused" {
  expect two_pumps(are_starts_apart: false, capacity: each(none, 30)) fails :shared_budget(_)
}

test "with a budget of their own, start costs let the cheaper combination in" {
  plant = two_pumps(are_starts_apart: true, capacity: each(none, 30)).after_steady_load([1])
  expect plant.delivered == ticks and plant.spent == [10 + 2 * (ticks - 1), 20]
}

// A belt takes 5 of power a tick, and 5 to stop. The limit is 2 in all, of which 1 may be set aside
// for starts.
fn belt(are_starts_apart: Bool) -> Plant {
  var network = Network.new()
  from = network.add_queue(capacity: 10)
  power = network.add_budget(limit: if are_starts_apart { 1 } else { 2 })
  starts = if are_starts_apart { network.add_budget(limit: 1) } else { power }
  exit = network.add_transfer(Transfer { from, to: none, rate: 1 })
  _ = network.add_combination(Combination {
    transfers: [],
    start_costs: [Cost { budget: starts, amount: 5 }],
  })

  _ = network.add_combination(Combination {
    transfers: [exit],
    running_costs: [Cost { budget: power, amount: 5 }],
  })

  Plant.new(Scheduler.new(network))
}

test "a belt whose debt would keep it from ever stopping is refused" {
  expect belt(are_starts_apart: false) fails :shared_budget(_)
}

test "with a budget of its own for stopping, the belt moves its one item and never runs again" {
  var plant = belt(are_starts_apart: true)
  plant.admit(0, 1)
  for tick in 0..ticks {
    _ = plant.tick()
    expect plant.scheduler.running == CombinationId(if tick == 0 { 1 } else { 0 })
  }

  expect plant.delivered == 1 and plant.spent == [5, 5] and plant.scheduler.debts == [0, 0]
}

test "a saved debt that's divided between two budgets takes their limits as long to pay, or longer" {
  (start_debt, ticks_to_pay) = each((0, 40), (10, 30), (20, 20))
  var scheduler = belt(are_starts_apart: true).scheduler
  scheduler.restore([40 - start_debt, start_debt], running: none)
  for elapsed in 1..=ticks_to_pay {
    scheduler.record(none, [])
    owed = scheduler.debts[0] + scheduler.debts[1]
    expect owed >= 40 - 2 * elapsed and (owed == 0) == (elapsed == ticks_to_pay)
  }
}

// The tests from here on show the drawbacks that README.md warns of, each beside a way around it.

test "too small a share of the limit for starts leaves a load uncarried" {
  (share, delivered) = each((0, 1000), (1, 1600), (2, 1997))
  var network = Network.new()
  unit_costs: List<Cost> = [Cost { budget: network.add_budget(limit: 8 - share), amount: 1 }]
  start_costs: List<Cost> = [Cost { budget: network.add_budget(limit: share), amount: 5 }]
  _ = network.add_combination(Combination { transfers: [] })
  for _ in 0..2 {
    road = network.add_queue(capacity: 4)
    exit = network.add_transfer(Transfer { from: road, to: none, rate: 4, unit_costs })
    _ = network.add_combination(Combination { transfers: [exit], start_costs })
  }

  expect Plant.new(Scheduler.new(network)).after_steady_load([1, 1]).delivered == delivered
}

test "a full queue is never served if a tick's gain can't beat the changeover" {
  (weight, delivered) = each((1, 0), (2, ticks))
  var network = Network.new()
  from = network.add_queue(capacity: 10)
  exit = network.add_transfer(Transfer { from, to: none, rate: 2 })
  _ = network.add_combination(Combination { transfers: [] })
  _ = network.add_combination(Combination { transfers: [exit], changeover: 20 })
  expect Plant.new(Scheduler.new(network, weight)).after_steady_load([1]).delivered == delivered
}

test "a line of ten queues runs at half its rate if they're too small to slope all the way" {
  (capacity, delivered) = each((5, 496), (10, 946))
  var network = Network.new()
  queues = List.filled_by(10, _ => network.add_queue(capacity))
  transfers = List.filled_by(10, n => {
    network.add_transfer(Transfer { from: queues[n], to: queues.get(n + 1), rate: 1 })
  })

  _ = network.add_combination(Combination { transfers })
  expect Plant.new(Scheduler.new(network)).after_steady_load([1]).delivered == delivered
}

test "serving by gain can starve a queue for good, unless the other split is listed too" {
  (is_split_listed, delivered) = each((false, 5 * ticks), (true, 7 * ticks))
  var network = Network.new()
  long = network.add_queue(capacity: 5)
  short = network.add_queue(capacity: 4)
  bin = network.add_queue(capacity: 5)
  long_to_bin = network.add_transfer(Transfer { from: long, to: bin, rate: 5 })
  others: List<TransferId> = [
    network.add_transfer(Transfer { from: long, to: none, rate: 5 }),
    network.add_transfer(Transfer { from: short, to: bin, rate: 5 }),
    network.add_transfer(Transfer { from: bin, to: none, rate: 5 }),
  ]

  _ = network.add_combination(Combination { transfers: [long_to_bin] + others })
  if is_split_listed {
    _ = network.add_combination(Combination { transfers: others })
  }

  expect Plant.new(Scheduler.new(network)).after_steady_load([5, 4]).delivered == delivered
}
