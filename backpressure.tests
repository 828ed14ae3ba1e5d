// Tests of the private helpers. Those in tests/ see only what a user would.

// Queues 0 and 1 have no capacity, and queue 2 holds 10. Each route is a source and a destination,
// and has a rate of 6.
fn amounts_for(routes: [(Int, Int?)], backlogs: [Amount]) -> List<(Int, Int)> {
  var network = Network.new()
  _ = network.add_queue()
  _ = network.add_queue()
  _ = network.add_queue(capacity: 10)
  ids = routes.map(((from, to)) => {
    network.add_transfer(Transfer { from: QueueId(from), to: to.map(n => QueueId(n)), rate: 6 })
  })

  var draft = Draft {}
  for id in ids { draft.fill(network, backlogs, id) }
  draft.orders.map(order => (Int(order.transfer), Int(order.amount)))
}

test "an order is limited by its rate, its source and its destination" {
  expect amounts_for([(0, 2)], [20, 0, 0]) == [(0, 6)]
  expect amounts_for([(0, 2)], [4, 0, 0]) == [(0, 4)]
  expect amounts_for([(0, 2)], [20, 0, 7]) == [(0, 3)]
}

test "transfers share what a source holds" {
  expect amounts_for([(0, 1), (0, none), (0, 2)], [8, 0, 0]) == [(0, 6), (1, 2)]
}

test "transfers share the room in a destination" {
  expect amounts_for([(0, 2), (1, 2)], [20, 20, 1]) == [(0, 6), (1, 3)]
}

test "a queue that's full or overfull is sent nothing, even as it's being emptied" {
  expect amounts_for([(2, none), (0, 2)], [20, 0, each(10, 15)]) == [(0, 6)]
}

test "what arrives in a tick isn't sent on in the same one" {
  expect amounts_for([(0, 1), (1, 2)], [20, 1, 0]) == [(0, 6), (1, 1)]
}

const most = Int.max_value()

// With the largest weight, each item of an uphill order loses most × most, and each item of a
// downhill one gains that.
fn benefit_from(uphill: Amount, downhill: Amount) -> i128? {
  var network = Network.new()
  (low, high) = (network.add_queue(), network.add_queue())
  up = network.add_transfer(Transfer { from: low, to: high, rate: most })
  down = network.add_transfer(Transfer { from: high, to: low, rate: most })
  orders = [Move { transfer: up, amount: uphill }, Move { transfer: down, amount: downhill }]
  Scheduler.new(network, most).benefit([0, most], orders)
}

test "gains and losses cancel exactly, however large each is" {
  (base, net) = (each(2, most - 2), each(-2..=2))
  expect benefit_from(uphill: base, downhill: base + net) == net * i128(most) * most
}

test "a total that's too low is passed over, and one that's too high is refused" {
  base = each(0, most - 3)
  expect benefit_from(uphill: base + 3, downhill: base) is none
  expect benefit_from(uphill: base, downhill: base + 3) fails :score_too_large
}
