// What a cutoff bars. The bound that it puts on a debt is tested in debt_bounds.tests.
import backpressure { Amount, Combination, CombinationId, Cost, Move, Network, Scheduler, Transfer }
import random
import ./debt_bounds { random_costly_network }
import ./helpers { plan_of }
import ./plant { Plant }

test "a cutoff bars just the combinations that could add to a debt that's above it" (seed: u32) {
  var rng = random.new(seed)
  network = random_costly_network(edit rng, needs_capacities: false, is_timed: false)
  var scheduler = Scheduler.new(network)
  debts = List.filled_by(network.budgets.size, _ => Amount(rng.below(8)))
  scheduler.restore(debts, CombinationId(rng.below(4)))
  for n, combination in network.combinations {
    // Each debt begins at its limit, so what's left is what a start and an item by each transfer
    // spend.
    var trial = Scheduler.new(network)
    moved = combination.transfers.map(transfer => Move { transfer, amount: 1 })
    trial.restore(network.budgets.map(budget => budget.limit), none)
    trial.record(CombinationId(n), moved)
    for cutoff in 0..8 {
      adds_to_it =
        List.filled_by(debts.size, b => b).any(b => debts[b] > cutoff and trial.debts[b] > 0)
      expect scheduler.allowed_by_cutoff(cutoff).has(CombinationId(n)) == not adds_to_it
    }
  }
}

test "a cutoff stops the exit that's in debt, and leaves the free one running" {
  var network = Network.new()
  dear: List<Cost> = [Cost { budget: network.add_budget(limit: 0), amount: 10 }]
  _ = network.add_combination(Combination { transfers: [] })
  for unit_costs in [dear, []] {
    from = network.add_queue(capacity: 10)
    exit = network.add_transfer(Transfer { from, to: none, rate: 2, unit_costs })
    _ = network.add_combination(Combination { transfers: [exit] })
  }

  var plant = Plant { ..Plant.new(Scheduler.new(network), [5, 5]), cutoff: 5 }
  for (road, amount, score) in [(0, 2, 10), (1, 2, 10), (1, 2, 6), (1, 1, 1)] {
    expect plant.tick() == plan_of(CombinationId(road + 1), [(road, amount)], score)
    expect plant.scheduler.debts == [20]
  }
}
