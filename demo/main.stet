// A parcel depot. Two docks share one belt into a sorter, which can run slowly, or quickly at a
// much higher cost in power. The scheduler is never told when the rush begins or ends.
import backpressure { Amount, Combination, Cost, Move, Network, Scheduler, Transfer }
import random { Rng }

const power_limit = 6
const ticks_per_shift = 1000
const dock_capacity = 60

// The arrivals are parcels in 100 ticks, at each dock.
table Shift | arrivals: Int {
  night     | 20
  morning   | 90
  rush      | 200
  afternoon | 90
  evening   | 20
}

// The backlogs are in this order too: the two docks, and then the sorter.
fn depot() -> Network {
  var network = Network.new()
  docks = [network.add_queue(dock_capacity), network.add_queue(dock_capacity)]
  sorter = network.add_queue(capacity: 20)
  power = network.add_budget(power_limit)

  // Each way of sorting is a transfer out of the network, and a cost for each tick.
  slow = network.add_transfer(Transfer { from: sorter, to: none, rate: 2 })
  quick = network.add_transfer(Transfer { from: sorter, to: none, rate: 5 })
  _ = network.add_combination(Combination { transfers: [] })
  for dock in docks {
    belt = network.add_transfer(Transfer {
      from: dock,
      to: sorter,
      rate: 5,
      unit_costs: [Cost { budget: power, amount: 1 }],
    })

    for (sort, amount) in [(slow, 2), (quick, 12)] {
      _ = network.add_combination(Combination {
        transfers: [belt, sort],
        running_costs: [Cost { budget: power, amount }],
        changeover: 300,
      })
    }
  }

  network
}

data Totals { sorted: Int = 0, turned_away: Int = 0, power: Int = 0, changeovers: Int = 0 }

type Depot { scheduler: Scheduler, backlogs: List<Amount>, rng: Rng }

fn Depot.tick(edit self, shift: Shift, edit totals: Totals) {
  for dock in 0..2 {
    if @rng.below(400) >= shift.arrivals { continue }
    accepted = min(4, dock_capacity - @backlogs[dock])
    @backlogs[dock] += accepted
    totals.turned_away += 4 - accepted
  }

  plan = @scheduler.choose(@backlogs) else panic("the depot has combinations")
  if @scheduler.running != plan.combination { totals.changeovers += 1 }
  totals.power += power_of(@scheduler.network.combinations[plan.combination].running_costs)

  // Now and then a parcel jams, so what moves isn't always what was ordered.
  moved =
    plan.orders.map(order => Move { ..order, amount: order.amount - Int(@rng.below(20) == 0) })
  for move in moved {
    transfer = @scheduler.network.transfers[move.transfer]
    @backlogs[Int(transfer.from)] -= move.amount
    if transfer.to is some(to) {
      @backlogs[Int(to)] += move.amount
    } else {
      totals.sorted += move.amount
    }

    totals.power += move.amount * power_of(transfer.unit_costs)
  }

  @scheduler.record(plan.combination, moved)
}

fn power_of(costs: [Cost]) -> Int { costs.sum(cost => Int(cost.amount)) }

fn print_row(label: Str, cells: [Text]) {
  Console.print(label.pad_end(10) + cells.map(cell => cell.pad_start(13)).join(""))
}

fn main() {
  scheduler = Scheduler.new(depot(), pressure_weight: 20)
  var state = Depot { scheduler, backlogs: [0, 0, 0], rng: random.new(1) }

  Console.print(
    "The limit is {power_limit} units of power a tick, and a shift is {ticks_per_shift} ticks."
  )
  print_row("shift", ["sorted", "turned away", "changeovers", "power a tick", "debt at end"])
  for shift in Shift.all {
    var totals = Totals {}
    for _ in 0..ticks_per_shift { state.tick(shift, edit totals) }
    power = (F64(totals.power) / F64(ticks_per_shift)).to_fixed(2)
    print_row(shift.name, [
      "{totals.sorted}",
      "{totals.turned_away}",
      "{totals.changeovers}",
      power,
      "{state.scheduler.debts[0]}",
    ])
  }
}
