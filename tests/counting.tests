// What reports and restores do to the counts.
import backpressure { Combination, CombinationId, Network, Scheduler, Transfer }

const most = Int.max_value()
const first = CombinationId(0)
const second = CombinationId(1)

// Each of two queues has an exit, and a combination of just that.
fn two_exits() -> Scheduler {
  var network = Network.new()
  for _ in 0..2 {
    exit = network.add_transfer(Transfer { from: network.add_queue(), to: none, rate: 2 })
    _ = network.add_combination(Combination { transfers: [exit] })
  }

  Scheduler.new(network)
}

test "the run length counts the reports in a row that name the running combination" {
  var scheduler = two_exits()
  expect scheduler.run_length == 0
  reports: List<CombinationId?> = [first, first, first, second, none, none, second, second]
  lengths = reports.map(ran => {
    scheduler.record(ran, [])
    Int(scheduler.run_length)
  })

  expect lengths == [1, 2, 3, 1, 0, 0, 1, 2]
}

test "the run length stops at the largest Int" {
  var scheduler = two_exits()
  scheduler.restore([], first, run_length: each(most - 1, most))
  scheduler.record(first, [])
  expect scheduler.run_length == most
}

test "after a restore with no run length, a running combination has run for one tick" {
  var scheduler = two_exits()
  scheduler.restore([], first, run_length: 7)
  expect scheduler.run_length == 7
  scheduler.restore([], first)
  expect scheduler.run_length == 1
  scheduler.restore([], none)
  expect scheduler.run_length == 0
}

test "a restored run length has to be 0 just when nothing is running" {
  var scheduler = two_exits()
  scheduler.restore([], none, run_length: 0)
  scheduler.restore([], second, run_length: 7)
  expect scheduler.restore([], first, run_length: 0) fails :wrong_run_length
  expect scheduler.restore([], none, run_length: 1) fails :wrong_run_length
  expect scheduler.restore([], CombinationId(2), run_length: 0) fails :unknown_combination(_)
  expect scheduler.running == second and scheduler.run_length == 7
}
