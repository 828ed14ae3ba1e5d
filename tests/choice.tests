import backpressure { Combination, CombinationId, Cost, Network, Scheduler, Transfer, TransferId }
import ./helpers { plan_of }
import ./builders { Road, junction }

const north = CombinationId(0)
const east = CombinationId(1)
const south = CombinationId(2)

// Three roads meet, and one at a time may send a car through.
const roads = [Road { rate: 1 }; 3]

test "the longest queue is served" {
  expect junction(roads).choose([3, 8, 5]) == plan_of(east, [(1, 1)], 8)
}

test "a tie goes to the running combination, wherever it's listed" {
  running = each(north, east, south)
  var scheduler = junction(roads)
  scheduler.record(running, [])
  expect scheduler.choose([4, 4, 4])?.combination == running
  expect scheduler.choose([0, 0, 0])?.combination == running
  expect scheduler.choose_among([4, 4, 4], [south, east, north, south])?.combination == running
}

test "any other tie goes to the combination that was added first" {
  var scheduler = junction(roads)
  expect scheduler.choose_among([4, 4, 4], [south, east])?.combination == east
  scheduler.record(north, [])
  expect scheduler.choose([1, 4, 4])?.combination == east
}

test "a rival has to lead by more than the changeover" {
  var scheduler = junction(roads, changeover: 5)
  scheduler.record(south, [])
  expect scheduler.choose([9, 0, 4])?.combination == south
  best = scheduler.choose([10, 0, 4])
  expect best?.combination == north and best?.score == 5
}

test "a running combination that's no longer allowed is left, even at a loss" {
  var scheduler = junction(roads, changeover: 5)
  scheduler.record(north, [])
  best = scheduler.choose_among([100, 1, 2], [east, south])
  expect best?.combination == south and best?.score == -3
}

test "it's what was recorded that counts as running, and not what was chosen" {
  var scheduler = junction(roads, changeover: 5)
  expect scheduler.choose([9, 0, 0])?.combination == north
  scheduler.record(east, [])
  expect scheduler.choose([9, 9, 0])?.combination == east
}

test "debt turns the choice from a costly combination to a cheap one, until it's paid" {
  var network = Network.new()
  queue = network.add_queue()
  fuel = network.add_budget(limit: 2)
  truck = network.add_transfer(Transfer { from: queue, to: none, rate: 3 })
  bicycle = network.add_transfer(Transfer { from: queue, to: none, rate: 1 })
  drive = network.add_combination(Combination {
    transfers: [truck],
    running_costs: [Cost { budget: fuel, amount: 6 }],
  })

  ride = network.add_combination(Combination { transfers: [bicycle] })

  var scheduler = Scheduler.new(network)
  for expected in [drive, ride, ride, drive, ride, ride] {
    best = scheduler.choose([5]) else panic("there are combinations")
    expect best.combination == expected
    scheduler.record(best.combination, best.orders)
  }
}

test "a combination is judged by its best transfer, when its transfers compete for items" {
  var network = Network.new()
  source = network.add_queue()
  buffer = network.add_queue()
  exit = network.add_transfer(Transfer { from: source, to: none, rate: 10 })
  park = network.add_transfer(Transfer { from: source, to: buffer, rate: 10 })
  drain = network.add_transfer(Transfer { from: buffer, to: none, rate: 10 })
  _ = network.add_combination(Combination { transfers: [drain] })
  transfers: List<TransferId> = if each(true, false) { [park, exit] } else { [exit, park] }
  either = network.add_combination(Combination { transfers })

  // Parking the items would score 10, and lose to the 81 for draining the buffer.
  expect Scheduler.new(network).choose([10, 9]) == plan_of(either, [(Int(exit), 10)], 100)
}

// Serving by gain is the rule all the same, and docs/known-limits.md warns of this.
test "a split that beats serving by gain is found only if it's listed as a combination" {
  var network = Network.new()
  long = network.add_queue()
  short = network.add_queue()
  bin = network.add_queue(capacity: 5)
  yard = network.add_queue()
  long_to_bin = network.add_transfer(Transfer { from: long, to: bin, rate: 5 })
  long_to_yard = network.add_transfer(Transfer { from: long, to: yard, rate: 5 })
  short_to_bin = network.add_transfer(Transfer { from: short, to: bin, rate: 5 })
  _ = network.add_combination(Combination { transfers: [long_to_yard, short_to_bin, long_to_bin] })
  expect Scheduler.new(network).choose([5, 4, 0, 1])?.score == 5 * 5

  _ = network.add_combination(Combination { transfers: [long_to_yard, short_to_bin] })
  expect Scheduler.new(network).choose([5, 4, 0, 1])?.score == 5 * 4 + 4 * 4
}

test "with nothing allowed there's no plan" {
  expect junction(roads).choose_among([1, 2, 3], []) is none
  expect Scheduler.new(Network.new()).choose([]) is none
}

test "a bad request is refused, whatever else it allows" {
  expect junction(roads).choose([1, 2]) fails :wrong_backlog_count(3)
  expect junction(roads).choose_among([1, 2], []) fails :wrong_backlog_count(3)
  allowed = [north, CombinationId(3)]
  expect junction(roads).choose_among([1, 2, 3], allowed) fails :unknown_combination(_)
}
