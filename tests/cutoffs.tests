// What a cutoff bars. The bound that it puts on a debt is tested in debt_bounds.tests.
import backpressure {
  Amount, Combination, CombinationId, Cost, Move, Network, Queue, Scheduler, Transfer, TransferId,
}
import random
import ./builders { a, at_a_cost, belt, roomy, scheduler_of }
import ./debt_bounds { random_costly_network }
import ./helpers { plan_of }
import ./plant { Plant, ticks }

test "a cutoff bars just the combinations that could add to a debt that's above it" (seed: u32) {
  var rng = random.new(seed)
  network = random_costly_network(edit rng, needs_capacities: false, is_timed: false)
  var scheduler = Scheduler.new(network)
  debts = List.filled_by(network.budgets.size, _ => Amount(rng.below(8)))
  scheduler.restore(debts, CombinationId(rng.below(4)))
  for n, combination in network.combinations {
    // Each debt begins at its limit, so what's left is what a start and an item by each transfer
    // spend.
    var trial = Scheduler.new(network)
    moved = combination.transfers.map(transfer => Move { transfer, amount: 1 })
    trial.restore(network.budgets.map(budget => budget.limit), none)
    trial.record(CombinationId(n), moved)
    for cutoff in 0..8 {
      adds_to_it =
        List.filled_by(debts.size, b => b).any(b => debts[b] > cutoff and trial.debts[b] > 0)
      expect scheduler.allowed_by_cutoff(cutoff).has(CombinationId(n)) == not adds_to_it
    }
  }
}

test "a cutoff stops the exit that's in debt, and leaves the free one running" {
  var network = Network.new()
  dear: List<Cost> = [Cost { budget: network.add_budget(limit: 0), amount: 10 }]
  _ = network.add_combination(Combination { transfers: [] })
  for unit_costs in [dear, []] {
    from = network.add_queue(capacity: 10)
    exit = network.add_transfer(Transfer { from, to: none, rate: 2, unit_costs })
    _ = network.add_combination(Combination { transfers: [exit] })
  }

  var plant = Plant { ..Plant.new(Scheduler.new(network), [5, 5]), cutoff: 5 }
  for (road, amount, score) in [(0, 2, 10), (1, 2, 10), (1, 2, 6), (1, 1, 1)] {
    expect plant.tick() == plan_of(CombinationId(road + 1), [(road, amount)], score)
    expect plant.scheduler.debts == [20]
  }
}

test "a cutoff counts a marked transfer's unit costs" {
  (idle, both, free) = (CombinationId(0), CombinationId(1), CombinationId(2))
  exit = belt(a, rate: 2)
  var scheduler = scheduler_of([roomy], [at_a_cost(exit, [10]), exit], [[], [0, 1], [1]], limit: 0)
  scheduler.mark_jam(TransferId(0))
  scheduler.restore([20], none)

  (below_debt, at_debt) = (scheduler.allowed_by_cutoff(19), scheduler.allowed_by_cutoff(20))
  expect below_debt == [idle, free] and at_debt == [idle, both, free]
  expect scheduler.choose_among([5], below_debt) == plan_of(free, [(1, 2)], 10)
  expect scheduler.choose_among([5], at_debt) == plan_of(both, [(1, 2)], 10)
}

// A road gets a car a tick. Its green has a shortest run of 10, and takes 5 a tick against a limit
// of 1. Returns how long each green lasted, and the highest debt.
fn costly_greens(cutoff: Amount?) -> (List<Int>, Int) {
  var network = Network.new()
  exit = network.add_transfer(Transfer { from: network.add_queue(), to: none, rate: 2 })
  _ = network.add_combination(Combination { transfers: [] })
  green = network.add_combination(Combination {
    transfers: [exit],
    running_costs: [Cost { budget: network.add_budget(limit: 1), amount: 5 }],
    shortest_run: 10,
  })

  var plant = Plant { ..Plant.new(Scheduler.new(network)), cutoff }, runs = List<Int>()
  for _ in 0..ticks {
    plant.admit(0, 1)
    was_green = plant.scheduler.running == green
    if plant.tick().combination != green { continue }
    if was_green { runs[runs.size - 1] += 1 } else { runs.push(1) }
  }

  (runs, plant.highest_debt)
}

test "a cutoff cuts shortest runs short" {
  (runs, highest_debt) = costly_greens(cutoff: 20)
  expect runs.size == 191 and runs[..3] == [6, 4, 3] and runs.count(run => run == 1) == 185
  expect highest_debt == 24
}

test "with no cutoff, or one that the debt never passes, those runs are finished" {
  (runs, highest_debt) = costly_greens(cutoff: each(none, 240))
  expect runs.size == 25 and runs[..24].all(run => run >= 10) and highest_debt == 240
}

// A queue that holds 5 is filled before each tick. Its longest wait is 3, and an item takes 100.
fn dear_exit(cutoff: Amount?, limit: Amount) -> Plant {
  exit = at_a_cost(belt(a, rate: 1), [100])
  scheduler = scheduler_of([Queue { capacity: 5, longest_wait: 3 }], [exit], [[], [0]], limit)
  Plant { ..Plant.new(scheduler), cutoff }.after_steady_load([5])
}

test "a cutoff outranks the bound on waits, unless the limit pays for serving the queue" {
  uncut = dear_exit(cutoff: none, limit: 1)
  expect uncut.delivered == 250 and uncut.highest_wait == 3 and uncut.scheduler.debts == [24_000]
  cut = dear_exit(cutoff: 20, limit: 1)
  expect cut.delivered == 11 and cut.highest_wait == 99 and cut.highest_debt == 119
  paid_for = dear_exit(cutoff: 20, limit: 25)
  expect paid_for.delivered == 250 and paid_for.highest_wait == 3 and paid_for.highest_debt == 75
}
