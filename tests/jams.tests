// Marks on jammed transfers.
import backpressure {
  Amount, Combination, CombinationId, Cost, Move, Network, Scheduler, Transfer, TransferId,
}

const both = CombinationId(0)
const first_exit = TransferId(0)
const second_exit = TransferId(1)

// The only combination lists a queue's two exits. The first takes 2 an item, against a limit of 1.
fn two_exits() -> Scheduler {
  var network = Network.new()
  exit = Transfer { from: network.add_queue(capacity: 5, longest_wait: 3), to: none, rate: 5 }
  unit_costs: List<Cost> = [Cost { budget: network.add_budget(limit: 1), amount: 2 }]
  _ = network.add_transfer(Transfer { ..exit, unit_costs })
  _ = network.add_transfer(exit)
  _ = network.add_combination(Combination { transfers: [first_exit, second_exit] })
  Scheduler.new(network)
}

test "marks are set and cleared one at a time, and repeating either changes nothing" {
  var scheduler = two_exits()
  expect scheduler.jammed.is_empty()
  for id in [first_exit, second_exit, first_exit] { scheduler.mark_jam(id) }
  expect scheduler.jammed.keys() == [first_exit, second_exit]
  for _ in 0..2 {
    scheduler.clear_jam(first_exit)
    expect scheduler.jammed.keys() == [second_exit]
  }

  scheduler.clear_jam(second_exit)
  expect scheduler == two_exits()
}

test "an unknown transfer can't be marked or cleared" {
  var scheduler = two_exits()
  scheduler.mark_jam(first_exit)
  before = scheduler
  expect scheduler.mark_jam(TransferId(2)) fails :unknown_transfer(_)
  expect scheduler.clear_jam(TransferId(2)) fails :unknown_transfer(_)
  expect scheduler == before
}

test "a report of a marked transfer counts, and neither it nor a restore clears the mark" {
  var scheduler = two_exits()
  scheduler.restore([0], none, waits: [2])
  scheduler.mark_jam(first_exit)
  scheduler.record(both, [Move { transfer: first_exit, amount: 2 }], [5])
  expect scheduler.debts == [3] and scheduler.waits == [0]
  scheduler.restore([0], none)
  expect scheduler.jammed.keys() == [first_exit]
}
