// Long runs with several budgets and every kind of cost, and the edges of the promise that the
// limit wins. The tests work out their own bounds, from the formulas that users are given.
import backpressure {
  Amount, BudgetId, Combination, CombinationId, Cost, Network, QueueId, Scheduler, Transfer,
}
import random { Rng }
import ./helpers { plan_of }
import ./plant { Plant, ticks }

fn share_of(budget: Size, costs: [Cost]) -> Int {
  costs.filter(cost => Int(cost.budget) == budget).sum(cost => Int(cost.amount))
}

pub fn debt_bound(plant: Plant, budget: Size) -> Int {
  network = plant.scheduler.network
  var bound = 0
  for combination in network.combinations {
    running = share_of(budget, combination.running_costs)
    var relief = 0, dearest = running + share_of(budget, combination.start_costs)
    for id in combination.transfers {
      transfer = network.transfers[id]
      var load = transfer.rate
      if plant.cutoff is none {
        capacity = network.queues[transfer.from].capacity else panic("every queue has a capacity")
        load = min(load, capacity)
        relief += plant.scheduler.pressure_weight * load * capacity
      }

      dearest += load * share_of(budget, transfer.unit_costs)
    }

    rise = dearest - network.budgets[BudgetId(budget)].limit
    run_adds = if running > 0 { max(combination.shortest_run - 1, 0) * max(rise, 0) } else { 0 }
    stops_above = plant.cutoff else (relief / max(running, 1) + run_adds)
    bound = max(bound, stops_above + rise)
  }

  bound
}

fn random_costs(edit rng: Rng, budgets: [BudgetId]) -> List<Cost> {
  List.filled_by(rng.below(4), _ => {
    Cost { budget: budgets[rng.below(budgets.size)], amount: rng.below(6) }
  })
}

// The limits are low, so that a scheduler that ignored its debts would soon pass the bound.
// Longest waits need a cutoff, so a network that relies on capacities has none.
pub fn random_costly_network(edit rng: Rng, needs_capacities: Bool, is_timed: Bool) -> Network {
  var network = Network.new()
  for _ in 0..3 {
    _ = network.add_queue(
      if needs_capacities or rng.below(3) > 0 { 1 + rng.below(8) } else { none },
      if is_timed and not needs_capacities { rng.below(6) } else { none },
    )
  }

  work_budgets = List.filled_by(3, _ => network.add_budget(limit: rng.below(3)))
  start_budgets = List.filled_by(2, _ => network.add_budget(limit: rng.below(3)))
  ids = List.filled_by(5, _ => {
    (from, to) = (QueueId(rng.below(3)), QueueId(rng.below(3)))
    network.add_transfer(Transfer {
      from,
      to: if to <= from { none } else { to },
      rate: 1 + rng.below(4),
      unit_costs: random_costs(edit rng, work_budgets),
    })
  })

  for _ in 0..3 {
    _ = network.add_combination(Combination {
      transfers: ids.filter(_ => rng.below(2) == 0),
      running_costs: random_costs(edit rng, work_budgets),
      start_costs: random_costs(edit rng, start_budgets),
      changeover: rng.below(3),
      shortest_run: if is_timed { rng.below(40) } else { 0 },
    })
  }

  // It comes last, so that it loses every tie that it can.
  _ = network.add_combination(Combination { transfers: [] })
  network
}

// Checks each budget's bound after every tick. With a cutoff, nothing else holds the limits: no
// arrival is turned away, and some queues have no capacity.
fn overloaded_plant(
  seed: u32,
  cutoff: Amount? = none,
  is_timed: Bool = false,
  is_strict: Bool = false,
) -> Plant {
  var rng = random.new(seed)
  network = random_costly_network(edit rng, needs_capacities: cutoff is none, is_timed: is_timed)
  scheduler = Scheduler.new(network, 1 + rng.below(3))
  var plant = Plant { ..Plant.new(scheduler), cutoff, is_strict, may_overflow: cutoff is not none }
  limits = network.budgets.map(budget => budget.limit)
  bounds = List.filled_by(limits.size, b => debt_bound(plant, b))
  for elapsed in 1..=ticks {
    plant.admit(rng.below(3), rng.below(9))
    _ = plant.tick(shortfall: if rng.below(5) == 0 { rng.below(4) } else { 0 })
    for b, bound in bounds {
      expect plant.spent[b] - elapsed * limits[b] <= plant.scheduler.debts[b] <= bound
    }
  }

  plant
}

test "on an overloaded network with capacities, no budget is ever overspent by more than its bound" (
  seed: u32,
) {
  _ = overloaded_plant(seed)
}

test "on an overloaded network with a cutoff alone, no budget is ever overspent by more than its bound" (
  seed: u32,
  cutoff: u8,
  is_strict: Bool,
) {
  _ = overloaded_plant(seed, Int(cutoff), is_strict: is_strict)
}

test "with shortest runs, capacities still hold each budget to its bound" (seed: u32) {
  _ = overloaded_plant(seed, is_timed: true)
}

test "with shortest runs and longest waits, a cutoff holds each budget to the same bound as without" (
  seed: u32,
  cutoff: u8,
  is_strict: Bool,
) {
  _ = overloaded_plant(seed, Int(cutoff), is_timed: true, is_strict: is_strict)
}

test "the overloaded networks reach starts that debt has made dear" {
  plants = List.filled_by(20, seed => overloaded_plant(u32(seed)))
  expect plants.count(plant => plant.dear_starts > 0) >= 10
}

// An item takes 2 of fuel, a tick of pumping takes 4 of power, and a start takes 10 of wear.
fn pump(fuel_limit: Amount, power_limit: Amount, wear_limit: Amount) -> Plant {
  var network = Network.new()
  tank = network.add_queue(capacity: 12)
  fuel = network.add_budget(fuel_limit)
  power = network.add_budget(power_limit)
  wear = network.add_budget(wear_limit)
  unit_costs: List<Cost> = [Cost { budget: fuel, amount: 2 }]
  drain = network.add_transfer(Transfer { from: tank, to: none, rate: 4, unit_costs })
  _ = network.add_combination(Combination { transfers: [] })
  _ = network.add_combination(Combination {
    transfers: [drain],
    running_costs: [Cost { budget: power, amount: 4 }],
    start_costs: [Cost { budget: wear, amount: 10 }],
  })

  Plant.new(Scheduler.new(network))
}

// A scheduler that never ran anything would keep every limit too.
test "under overload, as much is delivered as the tightest budget pays for" {
  (fuel_limit, power_limit, paid_for) = each((2, 4, 1), (6, 4, 3), (8, 2, 2), (6, 1, 1), (8, 4, 4))
  plant = pump(fuel_limit, power_limit, wear_limit: 5).after_steady_load([5])
  expect ticks * paid_for * 99 / 100 <= plant.delivered <= ticks * paid_for * 102 / 100
}

// A queue that holds 5 loses an item in each tick that it drips, for 1 of a budget with a limit
// of 0.
fn tap(idle_cost: Amount = 0, shortest_run: Amount = 0, longest_wait: Amount? = none) -> Plant {
  var network = Network.new()
  from = network.add_queue(capacity: 5, longest_wait: longest_wait)
  budget = network.add_budget(limit: 0)
  drip = network.add_transfer(Transfer { from, to: none, rate: 1 })
  _ = network.add_combination(Combination {
    transfers: [drip],
    running_costs: [Cost { budget, amount: 1 }],
    shortest_run,
  })

  _ = network.add_combination(Combination {
    transfers: [],
    running_costs: [Cost { budget, amount: idle_cost }],
  })

  Plant.new(Scheduler.new(network))
}

test "a debt can reach its bound exactly" {
  plant = tap().after_steady_load([5])
  expect plant.scheduler.debts == [6] and debt_bound(plant, 0) == 6
}

test "a shortest run that starts at the highest debt that it can reaches its bound exactly" {
  var plant = tap(shortest_run: 10)
  plant.scheduler.restore([5], running: none)
  plant = plant.after_steady_load([5])
  expect plant.scheduler.debts == [15] and debt_bound(plant, 0) == 15
}

test "a run that's restored part of the way through adds the rest of it to the restored debt" {
  var plant = tap(shortest_run: 10)
  plant.scheduler.restore([100], CombinationId(0), run_length: 3)
  expect plant.after_steady_load([5]).scheduler.debts == [107]
}

test "a capacity doesn't hold the limit against a longest wait, but a cutoff does" {
  (cutoff, debt) = each((none, 254), (20, 21))
  var network = tap(longest_wait: 3).scheduler.network
  _ = network.add_combination(Combination { transfers: [] })  // For the cutoff to allow.
  plant = Plant { ..Plant.new(Scheduler.new(network)), cutoff, may_overflow: cutoff is not none }
  expect plant.after_steady_load([5]).scheduler.debts == [debt]
}

test "a capacity doesn't hold the limit if the backlog is let past it" {
  plant = Plant { ..tap(), may_overflow: true }.after_steady_load([5])
  expect plant.scheduler.debts == [ticks]
}

test "a capacity doesn't hold the limit if idleness costs as much as running" {
  plant = tap(idle_cost: 1).after_steady_load([5])
  expect plant.scheduler.debts == [ticks]
}

test "with a cutoff alone, a debt keeps to its bound though the backlog is past any capacity" {
  var network = Network.new()
  from = network.add_queue(capacity: each(2, none))
  unit_costs: List<Cost> = [Cost { budget: network.add_budget(limit: 1), amount: 1 }]
  exit = network.add_transfer(Transfer { from, to: none, rate: 10, unit_costs })
  _ = network.add_combination(Combination { transfers: [] })
  combination = network.add_combination(Combination { transfers: [exit] })

  (debt, score, new_debt) = each((0, 100, 9), (5, 50, 14))
  var plant = Plant { ..Plant.new(Scheduler.new(network), [10]), cutoff: 5 }
  plant.scheduler.restore([debt], running: none)
  expect plant.tick() == plan_of(combination, [(Int(exit), 10)], score)
  expect plant.scheduler.debts == [new_debt] and debt_bound(plant, 0) == 14
}
