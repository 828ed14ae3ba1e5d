// Runs the scheduler in a closed loop, with random arrivals that it isn't told about.
import backpressure {
  Amount, Combination, CombinationId, Cost, Network, QueueId, Scheduler, Transfer,
}
import random

const ticks = 4000
const limit = 6
const weight = 20
const idle = CombinationId(0)

data Outcome { spent: Int = 0, delivered: Int = 0, longest_queue: Int = 0, highest_debt: Int = 0 }

// Items pass through a relay, and only one hop runs at a time. A hop moves 2 items for 2 units of
// power, or 6 for 18. The limit pays for one fast tick in four with the rest slow, which moves
// 3 items a tick. Each item takes two hops, so at best 1.5 are delivered in a tick.
fn relay(capacity: Amount?) -> Scheduler {
  var network = Network.new()
  source = network.add_queue(capacity)
  middle = network.add_queue(capacity)
  power = network.add_budget(limit)
  _ = network.add_combination(Combination { transfers: [] })
  routes: List<(QueueId, QueueId?)> = [(source, middle), (middle, none)]
  for (rate, amount) in [(2, 2), (6, 18)] {
    for (from, to) in routes {
      hop = network.add_transfer(Transfer { from, to, rate })
      _ = network.add_combination(Combination {
        transfers: [hop],
        running_costs: [Cost { budget: power, amount }],
      })
    }
  }

  Scheduler.new(network, weight)
}

// On average, `percent` items arrive in every 100 ticks. They come in fours, and those that don't
// fit are turned away.
fn run(percent: Int, capacity: Amount?, seed: u32, most_debt: Int = Int.max_value()) -> Outcome {
  var scheduler = relay(capacity), rng = random.new(seed), outcome = Outcome {}
  var backlogs: List<Amount> = [0, 0]
  for _ in 0..ticks {
    if rng.below(400) < percent {
      backlogs[0] = min(backlogs[0] + 4, capacity else Int.max_value())
    }

    best = if scheduler.debts[0] > most_debt {
      scheduler.choose_among(backlogs, [idle])
    } else {
      scheduler.choose(backlogs)
    }

    plan = best else panic("something is always allowed")
    for order in plan.orders {
      transfer = scheduler.network.transfers[order.transfer]
      backlogs[Int(transfer.from)] -= order.amount
      if transfer.to is some(to) {
        backlogs[Int(to)] += order.amount
      } else {
        outcome.delivered += order.amount
      }
    }

    scheduler.record(plan.combination, plan.orders)
    outcome.spent += scheduler.network.combinations[plan.combination].running_costs.sum(
      cost => Int(cost.amount)
    )
    outcome.longest_queue = max(outcome.longest_queue, max(backlogs[0], backlogs[1]))
    outcome.highest_debt = max(outcome.highest_debt, scheduler.debts[0])
  }

  outcome
}

test "a load that the limit can carry is carried, within 1% of the limit" {
  outcome = run(percent: 130, capacity: none, seed: each(1, 2, 3))
  expect outcome.longest_queue <= 100
  expect outcome.spent <= ticks * limit * 101 / 100
}

test "a light load doesn't use up the limit" {
  expect run(percent: 20, capacity: none, seed: each(1, 2, 3)).spent <= ticks * limit / 2
}

test "under overload, queues with capacities hold spending at the limit and get the most from it" {
  outcome = run(percent: 300, capacity: 30, seed: each(1, 2, 3))
  expect outcome.longest_queue <= 30

  // Above this debt even a full queue isn't worth a slow hop, and one tick adds 12 at most.
  expect outcome.highest_debt <= weight * 30 + 12
  expect ticks * limit * 99 / 100 <= outcome.spent <= ticks * limit * 101 / 100
  expect outcome.delivered >= ticks * 150 / 100 * 98 / 100
}

// The debt grows in step with the backlog, which here comes to about a third over the limit.
test "under overload, queues with no capacity grow until they outweigh the debt" {
  outcome = run(percent: 300, capacity: none, seed: 1)
  expect outcome.longest_queue > 1000 and outcome.spent > ticks * limit * 13 / 10
}

test "allowing only idleness while the debt is high holds the limit under any overload" {
  outcome = run(percent: 300, capacity: none, seed: each(1, 2, 3), most_debt: 100)
  expect outcome.spent <= ticks * limit + 100 + 12
}
