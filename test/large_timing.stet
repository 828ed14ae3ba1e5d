// Runs a tick in which a million queues are overdue, each with a combination of its own, beside one
// combination that lists them all. That takes about a second, and would take hours if each plan
// looked through every queue, or each overdue queue through the whole combination.
import backpressure { Amount, Combination, Network, Scheduler, Transfer }

const queues = 1_000_000
const time_limit = 45s

fn main() -> u8 {
  var network = Network.new()
  exits = List.filled_by(queues, _ => {
    network.add_transfer(Transfer { from: network.add_queue(longest_wait: 0), to: none, rate: 1 })
  })

  all = network.add_combination(Combination { transfers: exits, shortest_run: 2 })
  for exit in exits {
    _ = network.add_combination(Combination { transfers: [exit] })
  }

  var scheduler = Scheduler.new(network)
  scheduler.restore([], none, waits: List.filled_by(queues, q => Amount(q * 7919 % 1000)))
  backlogs = List<Amount>.filled(queues, 1)

  started = Clock.monotonic()
  plan = scheduler.choose(backlogs) else panic("there are combinations")
  scheduler.record(plan.combination, [], backlogs)
  elapsed = Clock.monotonic() - started
  Console.print("chose and recorded with {queues} overdue queues in {elapsed}")

  is_right =
    plan.combination == all and plan.score == queues and scheduler.waits.all(wait => wait == 0)
  if is_right and elapsed <= time_limit { 0 } else { 1 }
}
