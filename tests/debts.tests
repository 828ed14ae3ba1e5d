import backpressure {
  Amount, Combination, CombinationId, Cost, Move, Network, Scheduler, Transfer, TransferId,
}

const pump = TransferId(0)
const pumping = CombinationId(0)
const idle = CombinationId(1)

// The first budget is power and the second is wear. An item takes 2 of power, a tick of pumping
// takes 1 of power, and a start takes 4 of wear.
fn station(power_limit: Amount = 5) -> Scheduler {
  var network = Network.new()
  tank = network.add_queue()
  power = network.add_budget(limit: power_limit)
  wear = network.add_budget(limit: 1)
  _ = network.add_transfer(Transfer {
    from: tank,
    to: none,
    rate: 3,
    unit_costs: [Cost { budget: power, amount: 2 }],
  })

  _ = network.add_combination(Combination {
    transfers: [pump],
    running_costs: [Cost { budget: power, amount: 1 }],
    start_costs: [Cost { budget: wear, amount: 4 }],
  })

  _ = network.add_combination(Combination { transfers: [] })
  Scheduler.new(network)
}

fn pumped(amount: Amount) -> List<Move> { [Move { transfer: pump, amount }] }

test "overspending becomes debt, and idle ticks pay it off" {
  var scheduler = station()
  scheduler.record(pumping, pumped(3))
  expect scheduler.debts == [2, 3] and scheduler.running == pumping
  scheduler.record(pumping, pumped(3))
  expect scheduler.debts == [4, 2]
  scheduler.record(idle, [])
  expect scheduler.debts == [0, 1] and scheduler.running == idle
}

test "an unused limit isn't saved up" {
  var scheduler = station()
  for _ in 0..100 { scheduler.record(idle, []) }
  scheduler.record(pumping, pumped(3))
  expect scheduler.debts == [2, 3]
}

test "running is charged even if nothing moves" {
  var scheduler = station(power_limit: 0)
  scheduler.record(pumping, [])
  expect scheduler.debts == [1, 3]
}

test "after a tick in which nothing ran, the start is charged again" {
  var scheduler = station()
  scheduler.record(pumping, [])
  scheduler.record(none, [])
  expect scheduler.debts == [0, 2] and scheduler.running is none
  scheduler.record(pumping, [])
  expect scheduler.debts == [0, 5]
}

test "moves that nobody could have ordered are charged too" {
  var scheduler = station()
  scheduler.record(idle, pumped(10) + pumped(1))
  expect scheduler.debts == [17, 0]
}

test "a refused report changes nothing" {
  var scheduler = station()
  scheduler.record(pumping, pumped(3))
  expect scheduler.record(CombinationId(2), []) fails :unknown_combination(_)
  expect scheduler.record(
    idle,
    pumped(9) + [Move { transfer: TransferId(1), amount: 0 }],
  ) fails :unknown_transfer(_)
  expect scheduler.record(idle, pumped(Int.max_value())) fails :debt_too_large(_)
  expect scheduler.debts == [2, 3] and scheduler.running == pumping
}

test "a debt is exact up to the largest Int, even if the spending is larger" {
  var scheduler = station(power_limit: Int.max_value())
  expect scheduler.record(pumping, pumped(Int.max_value())) fails :debt_too_large(_)
  scheduler.record(idle, pumped(Int.max_value()))
  expect scheduler.debts == [Int.max_value(), 0]
}

test "a restored scheduler carries on as the first one would" {
  var first = station(), second = station()
  first.record(pumping, pumped(30))
  second.restore(first.debts, first.running)
  expect second.choose([200]) == first.choose([200])
  second.record(pumping, pumped(1))
  expect second.debts == [54, 2]
}

test "state that doesn't fit the network isn't restored" {
  var scheduler = station()
  expect scheduler.restore([1], pumping) fails :wrong_debt_count(2)
  expect scheduler.restore([1, 2], CombinationId(2)) fails :unknown_combination(_)
  expect scheduler.debts == [0, 0] and scheduler.running is none
}
