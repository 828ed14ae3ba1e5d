// Marks half of a million exits as jammed, and runs a tick under a cutoff. That takes under a
// second, and would take hours if each mark or each plan looked through the other marks.
import backpressure { Amount, Combination, Cost, Network, Scheduler, Transfer }

const queues = 1_000_000
const time_limit = 45s

fn main() -> u8 {
  var network = Network.new()
  exits = List.filled_by(queues, _ => {
    from = network.add_queue(longest_wait: 0)
    unit_costs: List<Cost> = [Cost { budget: network.add_budget(limit: 1), amount: 1 }]
    network.add_transfer(Transfer { from, to: none, rate: 1, unit_costs })
  })

  all = network.add_combination(Combination { transfers: exits })
  for exit in exits {
    _ = network.add_combination(Combination { transfers: [exit] })
  }

  var scheduler = Scheduler.new(network)
  backlogs = List<Amount>.filled(queues, 1)

  started = Clock.monotonic()
  for exit in exits { scheduler.mark_jam(exit) }
  for exit in exits[..queues / 2] { scheduler.clear_jam(exit) }
  allowed = scheduler.allowed_by_cutoff(0)
  plan = scheduler.choose_among(backlogs, allowed) else panic("there are combinations")
  scheduler.record(plan.combination, [], backlogs)
  elapsed = Clock.monotonic() - started
  Console.print("marked, chose and recorded with {queues} exits in {elapsed}")

  is_right = plan.combination == all
    and plan.orders.map(order => order.transfer) == exits[..queues / 2]
    and scheduler.waits.sum() == queues / 2
  if is_right and elapsed <= time_limit { 0 } else { 1 }
}
