// Describes a network with a million parts of each kind. That takes under a second, and would take
// hours if each call looked through what was added before it.
import backpressure { Combination, Cost, Network, Transfer }

const parts = 1_000_000
const time_limit = 45s

fn main() -> u8 {
  started = Clock.monotonic()
  var network = Network.new()
  for added in 0..parts {
    if added % 1000 == 0 and Clock.monotonic() - started > time_limit {
      Log.line("only {added} of {parts} parts of each kind were added in {time_limit}")
      return 1
    }

    from = network.add_queue()
    work_costs: List<Cost> = [Cost { budget: network.add_budget(limit: 1), amount: 1 }]
    start_costs: List<Cost> = [Cost { budget: network.add_budget(limit: 1), amount: 1 }]
    exit = network.add_transfer(Transfer { from, to: none, rate: 1, unit_costs: work_costs })
    _ = network.add_combination(Combination {
      transfers: [exit],
      running_costs: work_costs,
      start_costs,
    })
  }

  // One call can be as large as the whole network, too.
  running_costs = network.combinations.flat_map(combination => combination.running_costs)
  start_costs = network.combinations.flat_map(combination => combination.start_costs)
  _ = network.add_combination(Combination { transfers: [], running_costs, start_costs })

  elapsed = Clock.monotonic() - started
  Console.print("described {parts} parts of each kind in {elapsed}")
  if elapsed > time_limit { 1 } else { 0 }
}
