// Worked examples of shortest runs and longest waits.
import backpressure { Combination, CombinationId, Cost, Network, Scheduler, Transfer, TransferId }
import ./helpers { plan_of }
import ./builders { Road, junction }
import ./plant { Plant }

const main_road = CombinationId(0)
const side_road = CombinationId(1)

test "a combination is kept until its shortest run is over, even with nothing to move" {
  var plant = Plant.new(junction([Road {}, Road { shortest_run: 3 }]), [0, 1])
  expect plant.tick() == plan_of(side_road, [(1, 1)], 1)
  plant.backlogs[0] += 10
  for _ in 0..2 { expect plant.tick() == plan_of(side_road, [], 0) }

  expect plant.scheduler.run_length == 3
  expect plant.tick() == plan_of(main_road, [(0, 2)], 20)
}

test "a shortest run doesn't keep a combination that isn't allowed" {
  var plant = Plant.new(junction([Road {}, Road { shortest_run: 3 }]), [0, 1])
  _ = plant.tick()
  expect plant.scheduler.choose_among([10, 0], [main_road]) == plan_of(main_road, [(0, 2)], 20)
  expect plant.scheduler.choose_among([10, 0], []) is none
  allowed = [side_road, CombinationId(2)]
  expect plant.scheduler.choose_among([10, 0], allowed) fails :unknown_combination(_)
}

test "a shortest run is kept at any loss that a score can hold, and no greater one" {
  most = Int.max_value()
  var network = Network.new()
  dear = Cost { budget: network.add_budget(limit: 0), amount: most }
  idle = network.add_combination(Combination { transfers: [] })
  [costly, hopeless] = [2, 3].map(copies => {
    running_costs = List.filled(copies, dear)
    network.add_combination(Combination { transfers: [], running_costs, shortest_run: 2 })
  }) else panic("there are two")

  var scheduler = Scheduler.new(network)
  scheduler.restore([most], costly)
  expect scheduler.choose([]) == plan_of(costly, [], -2 * i128(most) * most)
  scheduler.restore([most], hopeless)
  expect scheduler.choose([]) == plan_of(idle, [], 0)
}

fn slow_junction(main: Road = Road {}) -> Scheduler {
  junction([main, Road { longest_wait: 3 }], changeover: 20)
}

// Runs the first three ticks from backlogs of 40 and 1, which leaves 34 and 1.
fn with_side_road_overdue(take scheduler: Scheduler) -> Scheduler {
  var plant = Plant.new(scheduler, [40, 1])
  for score in [60, 76, 72] { expect plant.tick() == plan_of(main_road, [(0, 2)], score) }

  expect plant.scheduler.waits == [0, 3] and plant.backlogs == [34, 1]
  plant.scheduler
}

test "an overdue queue is served, even at a loss" {
  var plant = Plant.new(with_side_road_overdue(slow_junction()), [34, 1])
  expect plant.tick() == plan_of(side_road, [(1, 1)], -19)
  expect plant.scheduler.waits == [1, 0]
  expect plant.tick() == plan_of(main_road, [(0, 2)], 48)
}

test "an overdue queue waits for a shortest run to end" {
  scheduler = with_side_road_overdue(slow_junction(main: Road { shortest_run: 5 }))
  var plant = Plant.new(scheduler, [34, 1])
  for score in [68, 64] { expect plant.tick() == plan_of(main_road, [(0, 2)], score) }

  expect plant.scheduler.waits == [0, 5]
  expect plant.tick() == plan_of(side_road, [(1, 1)], -19)
}

test "an unmarked jam's order ends its wait, so the other queue runs until it's overdue again" {
  var plant = Plant.new(slow_junction(), [40, 1])
  plant.stuck = [TransferId(1)]
  for number in 1..=9 {
    expect plant.tick().combination == if number is 4 | 8 { side_road } else { main_road }
    expect plant.scheduler.waits[1] == number % 4
  }
}

test "the greatest lateness wins, and the score decides between equals" {
  var scheduler = junction([Road { longest_wait: 2 }, Road { longest_wait: 10 }])
  scheduler.restore([], side_road, run_length: 1, waits: [5, 12])
  expect scheduler.choose([1, 9]) == plan_of(main_road, [(0, 1)], 1)
  expect scheduler.choose([0, 9]) == plan_of(side_road, [(1, 2)], 18)
  scheduler.restore([], side_road, run_length: 1, waits: [5, 13])
  expect scheduler.choose([9, 1]) == plan_of(main_road, [(0, 2)], 18)
  expect scheduler.choose([4, 4]) == plan_of(side_road, [(1, 2)], 8)
}

test "an overdue queue is served against the pressure, but only if there's room" {
  var network = Network.new()
  chute = network.add_queue(capacity: 10, longest_wait: 2)
  store = network.add_queue(capacity: 200)
  feed = network.add_transfer(Transfer { from: chute, to: store, rate: 5 })
  idle = network.add_combination(Combination { transfers: [] })
  feeding = network.add_combination(Combination { transfers: [feed] })
  var plant = Plant.new(Scheduler.new(network), [10, 12])
  for _ in 0..2 { expect plant.tick() == plan_of(idle, [], 0) }

  expect plant.tick() == plan_of(feeding, [(0, 5)], -10)

  plant.scheduler.restore([], idle, run_length: 1, waits: [2, 0])
  expect plant.scheduler.choose([10, 198]) == plan_of(feeding, [(0, 2)], -376)
  plant.backlogs = [10, 200]
  expect plant.tick() == plan_of(idle, [], 0)
  expect plant.scheduler.waits[0] == 3
}

test "a longest wait outranks debt, and what it spends is charged" {
  var network = Network.new()
  from = network.add_queue(longest_wait: 2)
  unit_costs: List<Cost> = [Cost { budget: network.add_budget(limit: 1), amount: 3 }]
  exit = network.add_transfer(Transfer { from, to: none, rate: 2, unit_costs })
  idle = network.add_combination(Combination { transfers: [] })
  leaving = network.add_combination(Combination { transfers: [exit] })
  var plant = Plant.new(Scheduler.new(network), [4])
  plant.scheduler.restore([50], idle, run_length: 1, waits: [2])
  expect plant.scheduler.choose_among([4], [idle]) == plan_of(idle, [], 0)
  expect plant.tick() == plan_of(leaving, [(0, 2)], -292)
  expect plant.scheduler.debts == [55] and plant.scheduler.waits == [0]
}

test "a refused report or restore leaves the counts as they were" {
  var scheduler = with_side_road_overdue(slow_junction())
  expect scheduler.record(side_road, []) fails :missing_backlogs
  expect scheduler.record(side_road, [], [34, 1, 1]) fails :wrong_backlog_count(2)
  expect scheduler.restore([], side_road, run_length: 1, waits: [7]) fails :wrong_wait_count(2)
  expect scheduler.restore([], main_road, run_length: 0, waits: [7, 7]) fails :wrong_run_length
  expect scheduler.restore([], none, run_length: 1, waits: [7, 7]) fails :wrong_run_length
  expect scheduler.running == main_road and scheduler.run_length == 3 and scheduler.waits == [0, 3]
}

test "a restart keeps a queue overdue only if the waits are restored" {
  saved = with_side_road_overdue(slow_junction())
  var scheduler = slow_junction()
  scheduler.restore(saved.debts, saved.running, saved.run_length, saved.waits)
  expect scheduler == saved and scheduler.choose([34, 1]) == plan_of(side_road, [(1, 1)], -19)

  scheduler = slow_junction()
  scheduler.restore(saved.debts, saved.running)
  expect scheduler.run_length == 1 and scheduler.waits == [0, 0]
  expect scheduler.choose([34, 1]) == plan_of(main_road, [(0, 2)], 68)
}

test "a plan whose score is too low to hold is passed over, though it serves an overdue queue" {
  most = Int.max_value()
  var network = Network.new()
  from = network.add_queue(longest_wait: 0)
  unit_costs: List<Cost> = [Cost { budget: network.add_budget(limit: 0), amount: most }]
  exit = network.add_transfer(Transfer { from, to: none, rate: 3, unit_costs })
  idle = network.add_combination(Combination { transfers: [] })
  leaving = network.add_combination(Combination { transfers: [exit] })
  var scheduler = Scheduler.new(network)
  scheduler.restore([most], none)
  expect scheduler.choose([2]) == plan_of(leaving, [(0, 2)], 4 - 2 * i128(most) * most)
  expect scheduler.choose([3]) == plan_of(idle, [], 0)
}

test "the reference's junction gives the greens that it shows" {
  roads = [Road { shortest_run: 4 }, Road { shortest_run: 2, longest_wait: 6 }]
  var plant = Plant.new(junction(roads, changeover: 20), [30, 1])
  var greens = ""
  for number in 0..24 {
    greens.add(["M", "s"][Int(plant.tick().combination)])
    plant.backlogs[0] += 1
    if number % 3 == 0 { plant.backlogs[1] += 1 }
  }

  expect greens == "MMMMMMssMMMMMMMMssMMMMMM"
  expect plant.scheduler.run_length == 6 and plant.scheduler.waits == [0, 5]
}

test "longest waits can starve a queue that has none, until it's given one too" {
  (first_wait, others_wait, left) = each((none, none, 1000), (none, 4, 4), (20, 4, 988))
  other = Road { rate: 10, shortest_run: 4, longest_wait: others_wait }
  scheduler = junction([Road { ..other, longest_wait: first_wait }, other, other])
  expect Plant.new(scheduler).after_steady_load([1, 1, 1]).carried[0] == left
}
