// Runs a tick in which a million carts are short of their loads, all from one overdue queue. That
// takes under a second, and would take hours if each cart looked through the others for a full
// load.
import backpressure { Amount, Combination, Move, Network, Scheduler, Transfer }

const carts = 1_000_000
const load = Int.max_value()
const time_limit = 45s

fn main() -> u8 {
  var network = Network.new()
  from = network.add_queue(longest_wait: 0)
  transfers = List.filled_by(carts, _ => {
    network.add_transfer(Transfer { from, to: none, rate: load, smallest_load: load })
  })

  _ = network.add_combination(Combination { transfers })
  var scheduler = Scheduler.new(network)
  backlogs: List<Amount> = [load - 1]

  started = Clock.monotonic()
  plan = scheduler.choose(backlogs) else panic("there is a combination")
  scheduler.record(plan.combination, [], backlogs)
  elapsed = Clock.monotonic() - started
  Console.print("chose and recorded with {carts} short loads in {elapsed}")

  is_right =
    plan.orders == [Move { transfer: transfers[0], amount: load - 1 }] and scheduler.waits == [0]
  if is_right and elapsed <= time_limit { 0 } else { 1 }
}
