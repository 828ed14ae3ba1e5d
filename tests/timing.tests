// Worked examples of shortest runs and longest waits.
import backpressure {
  Amount, Combination, CombinationId, Cost, Move, Network, Plan, Scheduler, Transfer, TransferId,
}

const main_road = CombinationId(0)
const side_road = CombinationId(1)

data Road { shortest_run: Amount = 0 }

// Each road has an exit at rate 2, and a combination of just that exit.
fn junction(main: Road = Road {}, side: Road = Road {}, changeover: Amount = 0) -> Scheduler {
  var network = Network.new()
  for Road { shortest_run } in [main, side] {
    from = network.add_queue()
    exit = network.add_transfer(Transfer { from, to: none, rate: 2 })
    _ = network.add_combination(Combination { transfers: [exit], changeover, shortest_run })
  }

  Scheduler.new(network)
}

// Carries out the best plan, and reports it.
fn tick(edit scheduler: Scheduler, edit backlogs: [Amount]) -> Plan {
  plan = scheduler.choose(backlogs) else panic("there are combinations")
  scheduler.record(plan.combination, plan.orders)
  for order in plan.orders {
    transfer = scheduler.network.transfers[order.transfer]
    backlogs[Int(transfer.from)] -= order.amount
    if transfer.to is some(to) { backlogs[Int(to)] += order.amount }
  }

  plan
}

// Each order is a transfer's number and an amount.
fn plan_of(combination: CombinationId, orders: [(Int, Amount)], score: i128) -> Plan {
  moves = orders.map(((transfer, amount)) => Move { transfer: TransferId(transfer), amount })
  Plan { combination, orders: moves, score }
}

test "a combination is kept until its shortest run is over, even with nothing to move" {
  var scheduler = junction(side: Road { shortest_run: 3 }), backlogs: List<Amount> = [0, 1]
  expect tick(edit scheduler, edit backlogs) == plan_of(side_road, [(1, 1)], 1)
  backlogs[0] += 10
  for _ in 0..2 {
    expect tick(edit scheduler, edit backlogs) == plan_of(side_road, [], 0)
  }

  expect scheduler.run_length == 3
  expect tick(edit scheduler, edit backlogs) == plan_of(main_road, [(0, 2)], 20)
}

test "a shortest run doesn't keep a combination that isn't allowed" {
  var scheduler = junction(side: Road { shortest_run: 3 }), backlogs: List<Amount> = [0, 1]
  _ = tick(edit scheduler, edit backlogs)
  expect scheduler.choose_among([10, 0], [main_road]) == plan_of(main_road, [(0, 2)], 20)
  expect scheduler.choose_among([10, 0], []) is none
  expect scheduler.choose_among([10, 0], [side_road, CombinationId(2)]) fails :unknown_combination(
    _
  )
}

test "a shortest run is kept at any loss that a score can hold, and no greater one" {
  most = Int.max_value()
  var network = Network.new()
  dear = Cost { budget: network.add_budget(limit: 0), amount: most }
  idle = network.add_combination(Combination { transfers: [] })
  [costly, hopeless] = [2, 3].map(copies => {
    running_costs = List.filled(copies, dear)
    network.add_combination(Combination { transfers: [], running_costs, shortest_run: 2 })
  }) else panic("there are two")

  var scheduler = Scheduler.new(network)
  scheduler.restore([most], costly)
  expect scheduler.choose([]) == plan_of(costly, [], -2 * i128(most) * most)
  scheduler.restore([most], hopeless)
  expect scheduler.choose([]) == plan_of(idle, [], 0)
}
