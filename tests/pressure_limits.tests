// Known limits of going by pressure, each beside its cure.
import backpressure { Combination, CombinationId, Network, Scheduler, Transfer, TransferId }
import ./builders { a, b, belt, roomy, scheduler_of, waiting }
import ./helpers { plan_of }
import ./plant { Plant, ticks }

test "a full queue is never served if a tick's gain can't beat the changeover" {
  (weight, delivered) = each((1, 0), (2, ticks))
  var network = Network.new()
  from = network.add_queue(capacity: 10)
  exit = network.add_transfer(Transfer { from, to: none, rate: 2 })
  _ = network.add_combination(Combination { transfers: [] })
  _ = network.add_combination(Combination { transfers: [exit], changeover: 20 })
  expect Plant.new(Scheduler.new(network, weight)).after_steady_load([1]).delivered == delivered
}

test "a line of ten queues runs at half its rate if they're too small to slope all the way" {
  (capacity, delivered) = each((5, 496), (10, 946))
  var network = Network.new()
  queues = List.filled_by(10, _ => network.add_queue(capacity))
  transfers = List.filled_by(10, n => {
    network.add_transfer(Transfer { from: queues[n], to: queues.get(n + 1), rate: 1 })
  })

  _ = network.add_combination(Combination { transfers })
  expect Plant.new(Scheduler.new(network)).after_steady_load([1]).delivered == delivered
}

test "serving by gain can starve a queue for good, unless the other split is listed too" {
  (is_split_listed, delivered) = each((false, 5 * ticks), (true, 7 * ticks))
  var network = Network.new()
  long = network.add_queue(capacity: 5)
  short = network.add_queue(capacity: 4)
  bin = network.add_queue(capacity: 5)
  long_to_bin = network.add_transfer(Transfer { from: long, to: bin, rate: 5 })
  others: List<TransferId> = [
    network.add_transfer(Transfer { from: long, to: none, rate: 5 }),
    network.add_transfer(Transfer { from: short, to: bin, rate: 5 }),
    network.add_transfer(Transfer { from: bin, to: none, rate: 5 }),
  ]

  _ = network.add_combination(Combination { transfers: [long_to_bin] + others })
  if is_split_listed {
    _ = network.add_combination(Combination { transfers: others })
  }

  expect Plant.new(Scheduler.new(network)).after_steady_load([5, 4]).delivered == delivered
}

const loop_with_slow_exit = [belt(a, b), belt(b, a), belt(a, rate: 1)]

test "items can circle for good with no smallest loads, whether or not they're overdue" {
  queue = each(roomy, waiting(0))
  var plant = Plant.new(scheduler_of([queue, queue], loop_with_slow_exit, [[0], [1], [2]]), [3, 0])
  for tick in 0..ticks {
    expect plant.tick() == plan_of(CombinationId(tick % 2), [(tick % 2, 3)], 9)
  }

  expect plant.delivered == 0
}

test "those items leave if the exit is listed first in the combination of the belt beside it" {
  scheduler = scheduler_of([roomy, roomy], loop_with_slow_exit, [[2, 0], [1], [2]])
  expect Plant.new(scheduler, [3, 0]).after_steady_load([]).delivered == 3
}
