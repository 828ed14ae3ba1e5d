// What reports and restores do to the counts.
import backpressure { Amount, CombinationId, Cost, Network, Scheduler, Transfer }
import ./helpers { moves_of }
import ./builders { Road, junction }

const most = Int.max_value()
const first = CombinationId(0)
const second = CombinationId(1)
const roads = [Road {}; 2]

test "the run length counts the reports in a row that name the running combination" {
  var scheduler = junction(roads)
  expect scheduler.run_length == 0
  reports: List<CombinationId?> = [first, first, first, second, none, none, second, second]
  lengths = reports.map(ran => {
    scheduler.record(ran, [])
    Int(scheduler.run_length)
  })

  expect lengths == [1, 2, 3, 1, 0, 0, 1, 2]
}

test "the run length stops at the largest Int" {
  var scheduler = junction(roads)
  scheduler.restore([], first, run_length: each(most - 1, most))
  scheduler.record(first, [])
  expect scheduler.run_length == most
}

test "after a restore with no run length, a running combination has run for one tick" {
  var scheduler = junction(roads)
  scheduler.restore([], first, run_length: 7)
  expect scheduler.run_length == 7
  scheduler.restore([], first)
  expect scheduler.run_length == 1
  scheduler.restore([], none)
  expect scheduler.run_length == 0
}

test "a restored run length has to be 0 just when nothing is running" {
  var scheduler = junction(roads)
  scheduler.restore([], none, run_length: 0)
  scheduler.restore([], second, run_length: 7)
  expect scheduler.restore([], first, run_length: 0) fails :wrong_run_length
  expect scheduler.restore([], none, run_length: 1) fails :wrong_run_length
  expect scheduler.restore([], CombinationId(2), run_length: 0) fails :unknown_combination(_)
  expect scheduler.running == second and scheduler.run_length == 7
}

test "a wait grows until its queue begins a tick empty, or an item leaves it" {
  var scheduler = junction([Road { longest_wait: each(none, 9) }, Road {}])
  expect scheduler.waits == [0, 0]
  scheduler.record(none, [], [5, 5])
  scheduler.record(first, moves_of([(0, 0)]), [5, 5])
  expect scheduler.waits == [2, 2]
  scheduler.record(first, moves_of([(1, 1)]), [5, 5])  // That exit isn't even in the combination.
  expect scheduler.waits == [3, 0]
  scheduler.record(none, [], [0, 4])
  expect scheduler.waits == [0, 1]
}

test "a report with no backlogs leaves the waits alone" {
  var scheduler = junction(roads)
  scheduler.restore([], none, waits: [3, 4])
  scheduler.record(first, moves_of([(0, 2)]))
  expect scheduler.waits == [3, 4]
}

test "a wait stops at the largest Int" {
  var scheduler = junction(roads)
  scheduler.restore([], none, waits: [most - 1, most])
  scheduler.record(none, [], [1, 1])
  expect scheduler.waits == [most, most]
}

test "a restore with no waits makes them 0" {
  var scheduler = junction(roads)
  scheduler.restore([], first, run_length: 2, waits: [3, 4])
  expect scheduler.waits == [3, 4]
  scheduler.restore([], first, run_length: 2)
  expect scheduler.waits == [0, 0]
}

test "a report needs one backlog for each queue, or may have none if no queue has a longest wait" {
  var timed = junction([Road { longest_wait: each(0, most) }, Road {}])
  var untimed = junction(roads)
  expect timed.record(first, []) fails :missing_backlogs
  expect timed.record(first, [], []) fails :wrong_backlog_count(2)
  expect untimed.record(first, [], [1, 1, 1]) fails :wrong_backlog_count(2)
  expect timed.running is none and untimed == junction(roads)
}

test "an unknown part or a fault in the debts is named before one in the backlogs or counts" {
  var network = Network.new()
  from = network.add_queue(longest_wait: 1)
  unit_costs: List<Cost> = [Cost { budget: network.add_budget(limit: 0), amount: 2 }]
  _ = network.add_transfer(Transfer { from, to: none, rate: 1, unit_costs })
  var scheduler = Scheduler.new(network)
  backlogs: List<Amount>? = each(none, [1, 1])
  expect scheduler.record(first, [], backlogs) fails :unknown_combination(_)
  expect scheduler.record(none, moves_of([(1, 1)]), backlogs) fails :unknown_transfer(_)
  expect scheduler.record(none, moves_of([(0, most)]), backlogs) fails :debt_too_large(_)
  expect scheduler.restore([], none, run_length: 1, waits: []) fails :wrong_debt_count(1)
  expect scheduler.restore([0], first, run_length: 0, waits: []) fails :unknown_combination(_)
  expect scheduler.restore([0], none, run_length: 1, waits: []) fails :wrong_wait_count(1)

  // A report that's refused for its backlogs alone isn't charged.
  expect scheduler.record(none, moves_of([(0, 1)]), backlogs) fails _
  expect scheduler == Scheduler.new(network)
}
