# Reference

This page gives the calls and the exact rules. It uses the terms that [README.md](../README.md) explains.

## Calls

`Network.new()` makes an empty network. `add_queue(capacity, longest_wait)`, `add_budget(limit)`, `add_transfer(transfer)` and `add_combination(combination)` each add a part and return its id, and each kind of id counts from 0. `Scheduler.new(network, pressure_weight)` then makes a scheduler with no debts and nothing running. The weight says how much backlogs count for against debts and changeovers, and is 1 if you give none.

| Call on a Scheduler | What it does |
|-|-|
| `choose(backlogs)` | Returns the best Plan. It changes nothing. |
| `choose_among(backlogs, allowed)` | Returns the best Plan among the allowed combinations, or none if there are none. |
| `allowed_by_cutoff(cutoff)` | Returns the list to give `choose_among`, to keep to a cutoff. |
| `plan(backlogs, combination)` | Returns one combination's Plan, to show why it won or lost. |
| `record(ran, moved, backlogs)` | Ends a tick. Call it for every tick, with none if nothing ran, since that's what pays debts off. The backlogs are those that the tick began with, and may be left out if no queue has a longest wait. |
| `mark_jam(transfer)`, `clear_jam(transfer)` | Sets or clears a mark. The field `jammed` is the set of marked transfers. A report may still name one, and it counts as usual. |
| `restore(debts, running, run_length, waits)` | Takes up those fields of an earlier scheduler, after a restart. With no `run_length`, a running combination has run for one tick, and with no `waits`, they're all 0. |

Each `Cost` is an amount of one budget. Amounts are whole numbers from 0 up, so count fractional costs in a smaller unit.

At run time, Stet checks that an amount isn't negative, a weight is at least 1 and an id is from 0 to 2^32 − 1, and panics otherwise. Use `Amount.of(n)` on a number from outside. Save an id as the number `Int(id)`, and check its range before `CombinationId(n)`.

## Plans

    pressure       = pressure_weight × (source's backlog − destination's)
    price of costs = the sum of amount × that budget's debt
    gain           = pressure − price of unit_costs
    score          = the sum over orders of amount × gain − price of running_costs
                     − (changeover + price of start_costs, unless it's already running)

An *exit* is a transfer out of the network, and counts as leading to an empty queue. A changeover only lowers a score, and spends nothing.

A combination's unmarked transfers are served in two rounds. Each order is for as much as its transfer can move, with the items and room that the earlier orders left.

1. **Each overdue queue gets one order, even at a loss.** A queue is overdue when it has items and its wait has reached its longest wait, and its *lateness* is its wait less its longest wait. The greatest lateness goes first, and then the queue that was added first.
   - It uses the transfer with the greatest gain, among those that can make up their smallest loads at a positive gain.
   - If there are none, it uses the greatest gain among those that can move anything, even with a short load. So debt can turn it from a dear courier to a free cart that's half empty.
   - A tie goes to one that makes up its load, and then to the first listed. A transfer whose gain is too low to fit is passed over.
2. **The other transfers with a positive gain follow,** the greatest gain first, and equal gains as they're listed. One that would get less than its smallest load gets nothing.

A smallest load is 0 if you give none. This cart holds 10 parcels, and waits for 6.

```stet
import local/backpressure { Combination, Network, Scheduler, Transfer }

fn main() {
  var network = Network.new()
  dock = network.add_queue()
  cart = network.add_transfer(Transfer { from: dock, to: none, rate: 10, smallest_load: 6 })
  _ = network.add_combination(Combination { transfers: [cart] })
  scheduler = Scheduler.new(network)
  for parcels in [5, 7, 13] {
    plan = scheduler.choose([parcels]) else panic("there is a combination")
    Console.print("{parcels} waiting: send {plan.orders.first()?.amount else 0}")
  }
}
```
```text
5 waiting: send 0
7 waiting: send 7
13 waiting: send 10
```

## Choices

A choice goes in three steps, among the allowed combinations. A plan whose score is too low to fit is passed over at every step.

1. The running one is chosen until it has had its shortest run, even at a loss or with another queue overdue.
2. Otherwise, if any plans have an order from an overdue queue, only those that serve the greatest such lateness remain.
3. The highest score wins. A tie goes to the one that's running, and otherwise to the one that was added first.

At this junction the changeover keeps the main road green, the longest wait gets the side road served, and the shortest runs stop a green from lasting a single tick.

```stet
import local/backpressure { Amount, Combination, Network, Scheduler, Transfer }

fn main() {
  var network = Network.new()
  main_road = network.add_queue()
  side_road = network.add_queue(longest_wait: 6)
  for (from, shortest_run) in [(main_road, 4), (side_road, 2)] {
    exit = network.add_transfer(Transfer { from, to: none, rate: 2 })
    _ = network.add_combination(Combination { transfers: [exit], changeover: 20, shortest_run })
  }

  var scheduler = Scheduler.new(network), backlogs: List<Amount> = [30, 1], greens = ""
  for tick in 0..24 {
    plan = scheduler.choose(backlogs) else panic("there are combinations")
    greens.add(["M", "s"][Int(plan.combination)])

    // The report has the backlogs that the tick began with, so it comes before they change.
    scheduler.record(plan.combination, plan.orders, backlogs)
    for order in plan.orders {
      backlogs[Int(scheduler.network.transfers[order.transfer].from)] -= order.amount
    }

    backlogs[Int(main_road)] += 1
    if tick % 3 == 0 { backlogs[Int(side_road)] += 1 }
  }

  Console.print(greens)
  Console.print("run length {scheduler.run_length}, waits {scheduler.waits}")
}
```
```text
MMMMMMssMMMMMMMMssMMMMMM
run length 6, waits [0, 5]
```

## Reports

    new debt = max(0, debt + what the tick spent − limit)

The field `running` is the combination that the last report named. `run_length` is how many reports in a row have named it, or 0 if nothing ran.

`waits` has one count for each queue, and a report with backlogs adds 1 to each, even if its queue has no longest wait. A wait becomes 0 instead if its queue began the tick empty, if any item left it, or if it was overdue and the plan of the combination that ran had an order from it. The run length and the waits stop at the largest Int.

## Starts need a budget of their own

A budget pays for *starts* if any combination has a start cost above 0 in it. It pays for *work* if any combination has a running cost above 0 in it, or any transfer has a unit cost above 0 in it, even a transfer that no combination lists. No budget may pay for both, whichever use comes first, and even if both come in one combination.

The reason is that in a shared budget, the debt from work raises the price of leaving a costly combination as fast as the price of staying in it. A belt that takes 5 of power a tick, and 5 to stop, would run empty for ever against a limit of 2. Whether a start pays for itself depends on arrivals, which aren't forecast, so any other price for it would be a guess.

**To divide one limit between two budgets,** add a budget for starts after all your others, so that their ids don't change. Move the start costs into it, and give the two budgets limits that add up to the old one. For that belt, 2 becomes 1 for power and 1 for starts, and it then stops once its item has moved. Neither budget can use what the other leaves. If the limit is too small to divide, count it, its costs and any saved debt in a smaller unit. Doubling those makes their prices four times as high, so look again at your weight.

**To carry a saved debt over,** give `restore` two debts that add up to the saved one, so that none is forgiven. The simplest way leaves it all with the work budget: if `debts` was `[40]`, call `restore([40, 0], running)`. A budget with a limit of 0 never pays its part off.

## How high a debt can go

These bounds hold on the conditions that README.md gives under [What's proved](../README.md#whats-proved). To find a budget's bound, work this out for each combination, with just that budget's costs:

    dearest tick = running_costs + start_costs + the sum of load × unit_costs
    bound        = stops above + dearest tick − limit

The debt never passes the largest of those bounds, or the debt that you started with if that's larger. Some networks reach the bound exactly. Those whose costs are mostly unit costs or start costs can stay far below it.

**If you rely on a cutoff alone,** capacities, shortest runs and longest waits don't count:

    load         = a transfer's rate
    stops above  = the cutoff

So with a cutoff of 5 and a limit of 1, an exit with a rate of 10 and a unit cost of 1 has a bound of 5 + 10 − 1 = 14, whether its queue's capacity is 2 or none.

**If you rely on capacities,** the most pressure that a tick can relieve sets the bound. Unless a plan's score is negative, the debt times what its tick spends is at most that relief.

    load         = the smaller of a transfer's rate and its source's capacity
    relief       = pressure_weight × the sum of load × source's capacity
    rest of run  = (shortest_run − 1) × (dearest tick − limit),
                   or 0 if either of those is negative or running_costs is 0
    stops above  = relief / max(1, running_costs) + rest of run,
                   or the cutoff if you have one too and it's lower

So take an exit with a rate of 1 from a queue that holds 5, at a weight of 1. With a running cost of 1 against a limit of 0, its bound is 5 + 1 = 6. With a shortest run of 10, it's 5 + 9 + 1 = 15.

If you rely on capacities and restore an unfinished shortest run with running costs, add (dearest tick − limit) to your starting debt for each tick that's left of it, if that's positive.

## Refusals

A call that's refused fails with a `Problem`.

| Problem | When |
|-|-|
| `:unknown_queue`, `:unknown_budget`, `:unknown_transfer`, `:unknown_combination` | A call names a part that the network lacks. |
| `:wrong_backlog_count`, `:wrong_debt_count`, `:wrong_wait_count` | A call gives the wrong number of backlogs, debts or waits. |
| `:feeds_itself` | A transfer leads from a queue to itself. |
| `:load_above_rate` | A transfer's smallest load is above its rate. Any other fault but a shared budget is named first. |
| `:repeated_transfer` | A combination lists a transfer twice. |
| `:shared_budget` | A transfer or a combination would make a budget pay for both starts and work. Any other fault is named first. Of several such budgets, it names the one that was added first. |
| `:debt_too_large` | A report would take a debt past the largest Int. |
| `:missing_backlogs` | A report lacks backlogs, though a queue has a longest wait. |
| `:wrong_run_length` | A restore gives a run length of 0 with something running, or above 0 with nothing running. |
| `:score_too_large` | For `plan`, the orders' total gain is too high to fit, or the score is too low. For a choice, an allowed combination's total gain is too high to fit, or something is allowed and every allowed score is too low. |

## Speed

- Describing a network takes time in proportion to its size. That was 0.2 s for a million parts of each kind.
- A choice takes time in proportion to the transfers and costs that the allowed combinations list, apart from a sort for each round. That was about 0.1 µs a transfer, or 6 ms for 1,000 combinations of 100.
- A report with backlogs takes time in proportion to the queues, and to one plan. A choice and a report took 0.8 s with a million overdue queues.
