// With a longest wait on every queue, nothing is left behind in a network with no loop.
import backpressure { Amount, Combination, Cost, Network, QueueId, Scheduler, Transfer, TransferId }
import random { Rng }
import ./plant { Plant }

const queue_count = 4
const most_wait = 5
const longest_run = 4

// Each transfer leads to a later queue, or out. The loads, costs and changeovers are high enough
// that pressure alone would leave most items where they are.
fn random_network(edit rng: Rng) -> Network {
  var network = Network.new()
  for _ in 0..queue_count {
    capacity: Amount? = if rng.below(3) == 0 { none } else { 1 + rng.below(6) }
    _ = network.add_queue(capacity, rng.below(most_wait + 1))
  }

  budget = network.add_budget(limit: rng.below(2))
  var lists = List.filled(3, List<TransferId>())
  for n in 0..2 * queue_count {
    (from, to) = (QueueId(n % queue_count), QueueId(rng.below(queue_count)))
    rate = 1 + rng.below(10)
    id = network.add_transfer(Transfer {
      from,
      to: if to <= from { none } else { to },
      rate,
      unit_costs: [Cost { budget, amount: rng.below(5) }],
      smallest_load: rng.below(rate + 1),
    })

    lists[rng.below(3)].push(id)
  }

  for transfers in lists + [[]] {
    (changeover, shortest_run) = (rng.below(100), rng.below(longest_run + 1))
    _ = network.add_combination(Combination { transfers, changeover, shortest_run })
  }

  network
}

test "a random network with no loop empties, within README.md's number of ticks" (seed: u32) {
  var rng = random.new(seed)
  scheduler = Scheduler.new(random_network(edit rng))
  var plant = Plant.new(scheduler, List.filled_by(queue_count, _ => Amount(rng.below(9))))
  var ticks_left = plant.backlogs.sum() * queue_count * (most_wait + longest_run)
  while plant.backlogs.sum() > 0 {
    expect ticks_left > 0
    _ = plant.tick()
    ticks_left -= 1
  }
}
