// Transfers that aren't worth sending with only a few items.
import backpressure {
  Amount, BudgetId, Combination, CombinationId, Cost, Network, Queue, QueueId, Scheduler, Transfer,
  TransferId,
}
import ./helpers { moves_of, plan_of }
import ./builders { a, at_a_cost, b, belt, bin, c, cart, roomy, scheduler_of, waiting }
import ./plant { Plant, ticks }

const first = CombinationId(0)
const second = CombinationId(1)
const overdue = waiting(0)
const timed = waiting(3)

test "a cart waits for its smallest load, and then takes as much as it can" {
  scheduler = scheduler_of([roomy], [cart(a)], [[], [0]])
  expect scheduler.plan([5], second) == plan_of(second, [], 0)
  expect scheduler.choose([5]) == plan_of(first, [], 0)
  expect scheduler.choose([6]) == plan_of(second, [(0, 6)], 36)
  expect scheduler.choose([7]) == plan_of(second, [(0, 7)], 49)
  expect scheduler.choose([13]) == plan_of(second, [(0, 10)], 130)
}

test "a cart waits for room for its smallest load" {
  scheduler = scheduler_of([roomy, bin], [cart(a, b)], [[0]])
  expect scheduler.choose([20, 4]) == plan_of(first, [(0, 6)], 96)
  expect scheduler.choose([20, 5]) == plan_of(first, [], 0)
}

test "a cart gets the room that earlier orders left, and takes none if that's too little" {
  scheduler = scheduler_of([roomy, roomy, bin], [cart(a, c), belt(b, c)], [[0, 1]])
  expect scheduler.choose([20, 9, 5]) == plan_of(first, [(1, 3)], 12)
  expect scheduler.choose([20, 30, 2]) == plan_of(first, [(1, 3)], 84)
  expect scheduler.choose([20, 30, 1]) == plan_of(first, [(1, 3), (0, 6)], 201)
}

test "a cart gets the items that earlier orders left, and takes none if they're too few" {
  cart_first = scheduler_of([roomy], [cart(a), belt(a)], [[0, 1]])
  expect cart_first.choose([5]) == plan_of(first, [(1, 3)], 15)

  belt_first = scheduler_of([roomy], [cart(a), belt(a)], [[1, 0]])
  expect belt_first.choose([8]) == plan_of(first, [(1, 3)], 24)
  expect belt_first.choose([9]) == plan_of(first, [(1, 3), (0, 6)], 81)
}

test "a short load doesn't win a tick that the belt could use" {
  scheduler = scheduler_of([roomy, roomy], [cart(a), belt(b, rate: 2)], [[0], [1]])
  expect scheduler.choose([5, 3]) == plan_of(second, [(1, 2)], 6)
  expect scheduler.choose([6, 3]) == plan_of(first, [(0, 6)], 36)
}

test "a report of less than a smallest load is accepted and charged" {
  var scheduler = scheduler_of([roomy], [at_a_cost(cart(a), [2])], [[0]])
  expect scheduler.choose([8]) == plan_of(first, [(0, 8)], 64)
  scheduler.record(first, moves_of([(0, 2)]))
  expect scheduler.debts == [3]
  expect scheduler.choose([6]) == plan_of(first, [], 0)
  expect scheduler.choose([7]) == plan_of(first, [(0, 7)], 7)
}

test "a load that's short of items or room is sent once its queue is overdue, and no sooner" {
  (held, ahead, score) = each((5, 0, 25), (20, 5, 75))
  var scheduler = scheduler_of([timed, bin], [cart(a, b)], [[], [0]])
  for _ in 0..3 {
    expect scheduler.choose([held, ahead]) == plan_of(first, [], 0)
    scheduler.record(first, [], [held, ahead])
  }

  expect scheduler.choose([held, ahead]) == plan_of(second, [(0, 5)], score)
}

test "a smallest load above the rate is refused, and changes nothing" {
  var network = Network.new()
  exit = Transfer { from: network.add_queue(), to: none, rate: 5, smallest_load: 6 }
  before = network
  expect network.add_transfer(exit) fails :load_above_rate
  expect network == before
  expect network.add_transfer(Transfer { ..exit, smallest_load: 5 }) == TransferId(0)
  expect network.add_transfer(Transfer { from: a, to: none, rate: 0 }) == TransferId(1)
  expect network.add_transfer(Transfer { ..exit, to: a }) fails :feeds_itself(_)
}

test "a load above the rate is named after an unknown part, and before a shared budget" {
  var network = Network.new()
  exit = Transfer { from: network.add_queue(), to: none, rate: 0, smallest_load: 1 }
  costs: List<Cost> = [Cost { budget: BudgetId(0), amount: 1 }]
  costly = Transfer { ..exit, unit_costs: costs }
  expect network.add_transfer(Transfer { ..exit, from: b }) fails :unknown_queue(_)
  expect network.add_transfer(Transfer { ..exit, to: b }) fails :unknown_queue(_)
  expect network.add_transfer(costly) fails :unknown_budget(_)

  // The refusal leaves the budget free to pay for starts.
  _ = network.add_budget(limit: 1)
  expect network.add_transfer(costly) fails :load_above_rate
  _ = network.add_combination(Combination { transfers: [], start_costs: costs })
  expect network.add_transfer(costly) fails :load_above_rate
}

test "an overdue queue sends no short load if another transfer can serve it at a positive gain" {
  scheduler = scheduler_of([overdue, bin], [cart(a), belt(a, b)], [[0, 1]])
  expect scheduler.choose([6, 1]) == plan_of(first, [(0, 6)], 36)
  expect scheduler.choose([5, 1]) == plan_of(first, [(1, 3)], 12)
  expect scheduler.choose([5, 4]) == plan_of(first, [(1, 3)], 3)
  expect scheduler.choose([5, each(5, 9)]) == plan_of(first, [(0, 5)], 25)
  expect scheduler.choose([5, 10]) == plan_of(first, [(0, 5)], 25)
}

test "an overdue queue sends one short load at most, by the greatest gain and then as listed" {
  scheduler = scheduler_of([overdue, bin, bin], [cart(a, b), cart(a, c)], [[1, 0]])
  expect scheduler.choose([20, 7, 8]) == plan_of(first, [(0, 3)], 39)
  expect scheduler.choose([20, 8, 8]) == plan_of(first, [(1, 2)], 24)
}

test "a short load keeps its queue's place among the overdue ones" {
  var scheduler = scheduler_of([overdue, overdue, bin], [cart(a, c), cart(b, c)], [[0, 1]])
  scheduler.restore([0], none, waits: [0, 1, 0])
  expect scheduler.choose([20, 2, 0]) == plan_of(first, [(1, 2), (0, 8)], 164)
}

test "a short load competes on score with another combination's full one" {
  scheduler = scheduler_of([overdue], [cart(a), belt(a)], [[0], [1]])
  expect scheduler.choose([5]) == plan_of(first, [(0, 5)], 25)
}

test "a queue between two carts can get stuck, unless it holds both loads less one" {
  (capacity, stuck_at) = each((10, 5), (11, none))
  scheduler = scheduler_of([roomy, Queue { capacity }], [cart(a, b), cart(b)], [[0, 1]])
  held = each(0..=11)
  expect scheduler.choose([99, held])?.orders.is_empty() == (stuck_at == held)
}

// A dock's exits are a cart, and then a courier that takes any load at 100 a parcel.
fn dock_with_courier(cart_cost: Amount = 0) -> Scheduler {
  courier = Transfer { from: a, to: none, rate: 10 }
  scheduler_of([timed], [at_a_cost(cart(a), [cart_cost]), at_a_cost(courier, [100])], [[], [0, 1]])
}

test "an overdue queue prefers a full load only at a positive gain, or in a tie" {
  (debt, cart_cost, way, score) =
    each((0, 0, 1, 16), (1, 0, 0, 16), (1, 99, 0, -380), (1, 100, 1, -384), (1, 101, 1, -384))
  var scheduler = dock_with_courier(cart_cost)
  scheduler.restore([debt], none, waits: [3])
  expect scheduler.choose([4]) == plan_of(second, [(way, 4)], score)
}

test "debt deters a dear courier, though the free cart is short of its load" {
  plant = Plant.new(dock_with_courier()).after_steady_load([1])
  expect plant.carried == [984, 13] and plant.highest_debt == 399
}

// Two docks each have a cart as an exit, and a belt to the other.
fn docks_in_a_loop() -> Scheduler {
  transfers = [cart(a), cart(b), belt(a, b, rate: 1), belt(b, a, rate: 1)]
  scheduler_of([timed, timed], transfers, [[0, 1, 2, 3]])
}

test "overdue docks send their short carts, and don't swap parcels for no gain" {
  var plant = Plant.new(docks_in_a_loop(), [5, 5])
  for _ in 0..3 { expect plant.tick().orders.is_empty() }
  expect plant.scheduler.choose(plant.backlogs) == plan_of(first, [(0, 5), (1, 5)], 50)
}

test "in a loop, a parcel can still go back and forth for good, and no queue is ever overdue" {
  plant = Plant.new(docks_in_a_loop(), [5, 0]).after_steady_load([])
  expect plant.backlogs.sum() == 5 and plant.highest_wait < 3
}

// Belts with a rate of 1 join the queues in a line, and the last one's exit is a cart. A parcel
// arrives in each of 1,000 ticks, and is turned away if the first queue is full.
fn delivered_by_line(queues: [Queue]) -> Int {
  last = queues.size - 1
  belts = List.filled_by(last, n => Transfer { from: QueueId(n), to: QueueId(n + 1), rate: 1 })
  listed = List.filled_by(queues.size, n => Int(n))
  scheduler = scheduler_of(queues, belts + [cart(QueueId(last))], [listed])
  Plant.new(scheduler).after_steady_load([1]).delivered
}

const bay = Queue { capacity: 100 }
const small = Queue { capacity: 5 }

test "a small dock stops a cart further on, unless it holds a load or either has a longest wait" {
  expect delivered_by_line([small, bay]) == 0
  expect delivered_by_line([Queue { capacity: 6 }, bay]) == 852
  expect delivered_by_line([Queue { ..small, longest_wait: 0 }, bay]) == 996
  expect delivered_by_line([small, Queue { ..bay, longest_wait: 3 }]) == 993
}

test "a small queue does that from further upstream too, and has the same cures" {
  queues = [small, Queue { capacity: 6 }, Queue { ..small, longest_wait: 0 }]
  expect queues.map(queue => delivered_by_line([queue, bay, bay])) == [0, 738, 990]
  expect queues.map(queue => delivered_by_line([bay, queue, bay, bay])) == [0, 534, 990]
}

test "a belt can take a cart's room for good, unless the cart's dock has a longest wait" {
  (dock, by_cart, by_belt) = each((roomy, 0, 4995), (waiting(8), 555, 4440))
  transfers = [cart(a, c), belt(b, c, rate: 5), belt(c, rate: 10)]
  scheduler = scheduler_of([dock, roomy, bin], transfers, [[0, 1, 2]])
  expect Plant.new(scheduler).after_steady_load([1, 5]).carried[..2] == [by_cart, by_belt]
}

test "too low a longest wait makes every load short" {
  (dock, trips, load) = each((waiting(3), 250, 4), (waiting(5), 166, 6), (roomy, 166, 6))
  var plant = Plant.new(scheduler_of([dock], [cart(a)], [[0]])), loads = List<Int>()
  for _ in 0..ticks {
    plant.admit(0, 1)
    for order in plant.tick().orders { loads.push(order.amount) }
  }

  expect loads == List.filled(trips, load)
}
