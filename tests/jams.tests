// Marks on jammed transfers.
import backpressure {
  Amount, Combination, CombinationId, Move, Network, Queue, Scheduler, Transfer, TransferId,
}
import ./helpers { plan_of }
import ./builders { Road, a, at_a_cost, belt, junction, scheduler_of }
import ./plant { Plant }

const both = CombinationId(0)
const first_exit = TransferId(0)
const second_exit = TransferId(1)

// The only combination lists a queue's two exits. The first takes 2 an item, against a limit of 1.
fn dock_with_spare_exit() -> Scheduler {
  exit = belt(a, rate: 5)
  scheduler_of([Queue { capacity: 5, longest_wait: 3 }], [at_a_cost(exit, [2]), exit], [[0, 1]])
}

test "marks are set and cleared one at a time, and repeating either changes nothing" {
  var scheduler = dock_with_spare_exit()
  expect scheduler.jammed.is_empty()
  for id in [first_exit, second_exit, first_exit] { scheduler.mark_jam(id) }
  expect scheduler.jammed.keys() == [first_exit, second_exit]
  for _ in 0..2 {
    scheduler.clear_jam(first_exit)
    expect scheduler.jammed.keys() == [second_exit]
  }

  scheduler.clear_jam(second_exit)
  expect scheduler == dock_with_spare_exit()
}

test "an unknown transfer can't be marked or cleared" {
  var scheduler = dock_with_spare_exit()
  scheduler.mark_jam(first_exit)
  before = scheduler
  expect scheduler.mark_jam(TransferId(2)) fails :unknown_transfer(_)
  expect scheduler.clear_jam(TransferId(2)) fails :unknown_transfer(_)
  expect scheduler == before
}

test "a report of a marked transfer counts, and neither it nor a restore clears the mark" {
  var scheduler = dock_with_spare_exit()
  scheduler.restore([0], none, waits: [2])
  scheduler.mark_jam(first_exit)
  scheduler.record(both, [Move { transfer: first_exit, amount: 2 }], [5])
  expect scheduler.debts == [3] and scheduler.waits == [0]
  scheduler.restore([0], none)
  expect scheduler.jammed.keys() == [first_exit]
}

test "a spare exit is used while the first is marked" {
  var scheduler = dock_with_spare_exit()
  expect scheduler.choose([5]) == plan_of(both, [(0, 5)], 25)
  scheduler.mark_jam(first_exit)
  expect scheduler.choose([5]) == plan_of(both, [(1, 5)], 25)
  scheduler.record(both, [Move { transfer: first_exit, amount: 2 }], [5])
  scheduler.restore([0], none)
  expect scheduler.choose([5]) == plan_of(both, [(1, 5)], 25)
  scheduler.mark_jam(second_exit)
  expect scheduler.choose([5]) == plan_of(both, [], 0)
  scheduler.clear_jam(first_exit)
  expect scheduler.choose([5]) == plan_of(both, [(0, 5)], 25)
}

const main_road = CombinationId(0)
const side_road = CombinationId(1)
const side_exit = TransferId(1)
const main_and_side = [Road {}, Road { longest_wait: 0 }]

fn with_side_road_stuck() -> Plant {
  Plant { ..Plant.new(junction(main_and_side), [40, 1]), stuck: [side_exit] }
}

test "once its exit is marked, a jammed side road leaves the main road its ticks" {
  var plant = with_side_road_stuck()
  expect plant.tick() == plan_of(side_road, [(1, 1)], 1)
  plant.scheduler.mark_jam(side_exit)
  for number in 0..20 {
    expect plant.tick() == plan_of(main_road, [(0, 2)], 80 - 4 * number)
  }

  expect plant.backlogs == [0, 1] and plant.scheduler.waits == [0, 20]
  expect plant.scheduler.plan(plant.backlogs, side_road) == plan_of(side_road, [], 0)
  plant.scheduler.clear_jam(side_exit)
  expect plant.scheduler.choose([40, 1]) == plan_of(side_road, [(1, 1)], 1)
}

// The main road has 40 cars. Each side road has one, and a jammed exit that's marked after its
// first order. Returns the road that got each tick until the main road was empty, for 100 at most.
fn greens_with_jams(take scheduler: Scheduler) -> Text {
  stuck = List.filled_by(scheduler.network.queues.size - 1, n => TransferId(n + 1))
  var backlogs: List<Amount> = [40]
  backlogs.grow_by(stuck.size, 1)
  var plant = Plant { ..Plant.new(scheduler, backlogs), stuck }, greens = ""
  while plant.backlogs[0] > 0 and greens.size < 100 {
    plan = plant.tick()
    greens.add(["M", "a", "b"][Int(plan.combination)])
    for order in plan.orders {
      if stuck.has(order.transfer) { plant.scheduler.mark_jam(order.transfer) }
    }
  }

  greens
}

test "a marked jam isn't kept running by the changeover" {
  roads = [Road {}, Road { longest_wait: 3 }]
  expect greens_with_jams(junction(roads, changeover: 20)) == "MMMa" + "M".repeat(17)
}

test "two marked jams finish their shortest runs, and get no more" {
  side = Road { shortest_run: 4, longest_wait: 6 }
  roads = [Road { shortest_run: 4 }, side, side]
  expect greens_with_jams(junction(roads)) == "MMMMMMaaaabbbb" + "M".repeat(14)
}

test "an order from an overdue queue doesn't end its wait if it's marked before the report" {
  var scheduler = junction(main_and_side)
  expect scheduler.choose([40, 1]) == plan_of(side_road, [(1, 1)], 1)
  scheduler.mark_jam(side_exit)
  scheduler.record(side_road, [], [40, 1])
  expect scheduler.waits == [1, 1]
}

// The tests from here on show the limits that docs/known-limits.md warns of.

test "an unmarked jam can hold up another queue for good" {
  expect with_side_road_stuck().after_steady_load([]).backlogs == [40, 1]
}

test "a mark that comes before its tick's report can take another queue past the bound on waits" {
  var network = Network.new()
  (busy, quiet) = (network.add_queue(longest_wait: 0), network.add_queue(longest_wait: 0))
  exits =
    [busy, busy, quiet].map(from => network.add_transfer(Transfer { from, to: none, rate: 1 }))
  for exit in exits {
    _ = network.add_combination(Combination { transfers: [exit] })
  }

  // The bound is 0 + 2 × 1 − 1.
  (is_marked_early, wait) = each((false, 0), (true, 2))
  var plant = Plant.new(Scheduler.new(network), [9, 1])
  expect plant.scheduler.choose(plant.backlogs) == plan_of(CombinationId(0), [(0, 1)], 9)
  if is_marked_early { plant.scheduler.mark_jam(first_exit) }
  plant.scheduler.record(CombinationId(0), [], plant.backlogs)
  plant.scheduler.mark_jam(first_exit)
  _ = plant.tick()
  expect plant.scheduler.waits[1] == wait
}
