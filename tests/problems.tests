// A refusal has to name the part that's at fault, so each bad id here stands among good ones.
import backpressure {
  BudgetId, Combination, CombinationId, Cost, Move, Network, QueueId, Scheduler, Transfer,
  TransferId,
}
import ./helpers { refusal }

const tank = QueueId(1)
const drain = TransferId(1)
const idle = CombinationId(0)

fn costs_to(budgets: [Int]) -> List<Cost> {
  budgets.map(n => Cost { budget: BudgetId(n), amount: 1 })
}

// It has two queues, three budgets, two transfers and one combination.
fn station() -> Network {
  var network = Network.new()
  for _ in 0..3 { _ = network.add_budget(limit: 0) }
  for _ in 0..2 {
    from = network.add_queue()
    _ = network.add_transfer(Transfer { from, to: none, rate: 1, unit_costs: costs_to([0, 1, 2]) })
  }

  _ = network.add_combination(Combination { transfers: [] })
  network
}

test "a refused transfer names its fault" {
  var network = station()
  exit = Transfer { from: tank, to: none, rate: 1 }
  (transfer, message) = each(
    (Transfer { ..exit, from: QueueId(7), to: tank }, "the network has no queue 7"),
    (Transfer { ..exit, to: QueueId(7) }, "the network has no queue 7"),
    (Transfer { ..exit, to: tank }, "a transfer can't lead from queue 1 back into it"),
    (Transfer { ..exit, unit_costs: costs_to([0, 7, 1]) }, "the network has no budget 7"),
    (Transfer { ..exit, smallest_load: 2 }, "a transfer's smallest load can't be above its rate"),
  )

  expect refusal(() => network.add_transfer(transfer))?.text() == message
}

test "a refused combination names its fault" {
  var network = station()
  (combination, message) = each(
    (Combination { transfers: [drain, TransferId(7)] }, "the network has no transfer 7"),
    (
      Combination { transfers: [TransferId(0), drain, drain] },
      "a combination lists transfer 1 twice",
    ),
    (Combination { transfers: [], running_costs: costs_to([0, 7]) }, "the network has no budget 7"),
    (Combination { transfers: [], start_costs: costs_to([0, 7]) }, "the network has no budget 7"),
    (
      Combination { transfers: [], start_costs: costs_to([2, 1]) },
      "budget 1 can't pay for both starts and work, so give start costs a budget of their own",
    ),
  )

  expect refusal(() => network.add_combination(combination))?.text() == message
}

test "a refused request, report, mark or restored state names its fault" {
  var scheduler = Scheduler.new(station())
  stray = CombinationId(7)
  expect refusal(() => scheduler.choose([0]))?.text()
    == "there must be one backlog for each queue, 2 in all"
  expect refusal(() => scheduler.choose_among([0, 0], [idle, stray]))?.text()
    == "the network has no combination 7"
  expect refusal(() => scheduler.restore([0], idle))?.text()
    == "there must be one debt for each budget, 3 in all"
  expect refusal(() => scheduler.restore([0, 0, 0], stray))?.text()
    == "the network has no combination 7"
  expect refusal(() => scheduler.restore([0, 0, 0], idle, run_length: 0))?.text()
    == "the run length must be 0 if nothing is running, and otherwise above 0"
  expect refusal(() => scheduler.restore([0, 0, 0], idle, waits: [0]))?.text()
    == "there must be one wait for each queue, 2 in all"
  expect refusal(() => scheduler.record(stray, []))?.text() == "the network has no combination 7"
  expect refusal(() => scheduler.mark_jam(TransferId(7)))?.text() == "the network has no transfer 7"
  expect refusal(() => scheduler.clear_jam(TransferId(7)))?.text()
    == "the network has no transfer 7"

  drained = Move { transfer: drain, amount: 1 }
  moved = [drained, Move { transfer: TransferId(7), amount: 1 }]
  expect refusal(() => scheduler.record(idle, moved))?.text() == "the network has no transfer 7"

  scheduler.restore([0, Int.max_value(), 0], idle)
  expect refusal(() => scheduler.record(idle, [drained]))?.text()
    == "the debt of budget 1 wouldn't fit in an Int"
}

test "a report that lacks its backlogs is told why it needs them" {
  var network = station()
  _ = network.add_queue(longest_wait: 3)
  var scheduler = Scheduler.new(network)
  expect refusal(() => scheduler.record(idle, []))?.text()
    == "a report must give the backlogs if any queue has a longest wait"
}
