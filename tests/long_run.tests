// Runs the scheduler in a closed loop, with random arrivals that it isn't told about.
import backpressure { Amount, Combination, Cost, Network, QueueId, Scheduler, Transfer }
import random
import ./plant { Plant }

const ticks = 4000
const limit = 6
const weight = 20

// Items pass through a relay, and only one hop runs at a time. A hop moves 2 items for 2 units of
// power, or 6 for 18. The limit pays for one fast tick in four with the rest slow, which moves
// 3 items a tick. Each item takes two hops, so at best 1.5 are delivered in a tick.
fn relay(capacity: Amount?) -> Scheduler {
  var network = Network.new()
  source = network.add_queue(capacity)
  middle = network.add_queue(capacity)
  power = network.add_budget(limit)
  _ = network.add_combination(Combination { transfers: [] })
  routes: List<(QueueId, QueueId?)> = [(source, middle), (middle, none)]
  for (rate, amount) in [(2, 2), (6, 18)] {
    for (from, to) in routes {
      hop = network.add_transfer(Transfer { from, to, rate })
      _ = network.add_combination(Combination {
        transfers: [hop],
        running_costs: [Cost { budget: power, amount }],
      })
    }
  }

  Scheduler.new(network, weight)
}

// On average, `percent` items arrive in every 100 ticks. They come in fours, and those that don't
// fit are turned away. Only idleness is allowed while the debt is above `most_debt`.
fn run(percent: Int, capacity: Amount?, seed: u32, most_debt: Amount? = none) -> Plant {
  var rng = random.new(seed), plant = Plant.new(relay(capacity))
  plant = Plant { ..plant, cutoff: most_debt, is_strict: true, reports_backlogs: false }
  for _ in 0..ticks {
    if rng.below(400) < percent { plant.admit(0, 4) }
    _ = plant.tick()
  }

  plant
}

test "a load that the limit can carry is carried, within 1% of the limit" {
  plant = run(percent: 130, capacity: none, seed: each(1, 2, 3))
  expect plant.highest_backlog <= 100
  expect plant.spent[0] <= ticks * limit * 101 / 100
}

test "a light load doesn't use up the limit" {
  expect run(percent: 20, capacity: none, seed: each(1, 2, 3)).spent[0] <= ticks * limit / 2
}

test "under overload, queues with capacities hold spending at the limit and get the most from it" {
  plant = run(percent: 300, capacity: 30, seed: each(1, 2, 3))
  expect plant.highest_backlog <= 30

  // Above this debt even a full queue isn't worth a slow hop, and one tick adds 12 at most.
  expect plant.highest_debt <= weight * 30 + 12
  expect ticks * limit * 99 / 100 <= plant.spent[0] <= ticks * limit * 101 / 100
  expect plant.delivered >= ticks * 150 / 100 * 98 / 100
}

// The debt grows in step with the backlog, which here comes to about a third over the limit.
test "under overload, queues with no capacity grow until they outweigh the debt" {
  plant = run(percent: 300, capacity: none, seed: 1)
  expect plant.highest_backlog > 1000 and plant.spent[0] > ticks * limit * 13 / 10
}

test "allowing only idleness while the debt is high holds the limit under any overload" {
  plant = run(percent: 300, capacity: none, seed: each(1, 2, 3), most_debt: 100)
  expect plant.spent[0] <= ticks * limit + 100 + 12
}
