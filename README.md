# backpressure

A Stet package that chooses which compatible transfers to run in a network of queues, such as conveyors, relays or intersections. It favors transfers from long queues into short ones, and keeps overspending as a debt that makes costly choices less attractive. It needs no forecast of arrivals, and does no input or output.

## Using it

Add it to your project with `stet add PATH/TO/THIS/FOLDER local/backpressure`. Describe the network once, and then in each tick call `choose`, carry out the orders, and `record` what happened.

```stet
import local/backpressure { Combination, Cost, Move, Network, Scheduler, Transfer }

fn main() {
  var network = Network.new()
  dock = network.add_queue()
  sorter = network.add_queue(capacity: 10)
  power = network.add_budget(limit: 4)  // For each tick, on average.

  unit_costs: List<Cost> = [Cost { budget: power, amount: 2 }]
  feed = network.add_transfer(Transfer { from: dock, to: sorter, rate: 5, unit_costs })
  ship = network.add_transfer(Transfer { from: sorter, to: none, rate: 3 })

  // Feeding and shipping can't run together, and the empty combination lets both stop.
  _ = network.add_combination(Combination { transfers: [] })
  _ = network.add_combination(Combination { transfers: [feed], changeover: 2 })
  _ = network.add_combination(Combination { transfers: [ship], changeover: 2 })
  var scheduler = Scheduler.new(network)

  // The backlogs are in the order that the queues were added.
  plan = scheduler.choose([30, 6]) else panic("there are combinations")
  for order in plan.orders { Console.print("transfer {order.transfer}: move {order.amount}") }
  Console.print("score {plan.score}")

  // Only three of them moved.
  scheduler.record(plan.combination, [Move { transfer: feed, amount: 3 }])
  Console.print("debts {scheduler.debts}")
}
```
```text
transfer 0: move 4
score 94
debts [2]
```

demo/main.stet is a longer program, which runs a parcel depot through a rush.

| Call on a Scheduler | What it does |
|-|-|
| `choose(backlogs)` | Returns the best Plan, which is a combination, its orders and its score. It changes nothing. |
| `choose_among(backlogs, allowed)` | The same, among the combinations that are allowed just now. It returns none if none are. |
| `allowed_by_cutoff(cutoff)` | Returns the combinations that spend no budget whose debt is above the cutoff, for `choose_among`. |
| `plan(backlogs, combination)` | Returns one combination's Plan, to show why it won or lost. |
| `record(ran, moved, backlogs)` | Ends a tick. Call it for every tick, with none if nothing ran, since that's what pays debts off. The backlogs are those that the tick began with, and may be left out if no queue has a longest wait. |
| `restore(debts, running, run_length, waits)` | Takes up those fields of an earlier scheduler, after a restart. The last two may be left out. |
| `mark_jam(transfer)`, `clear_jam(transfer)` | Leaves a jammed transfer out of every plan, or lets it back in. The field `jammed` is the set of those that are marked. |

A call that's refused fails with a `Problem`. Amounts are whole numbers from 0 up, so count fractional costs in a smaller unit.

## How it decides

Each `Cost` is an amount of one budget. A transfer has `unit_costs` for each item, and a combination has `running_costs` for each tick and `start_costs` for each time that it takes over. Its `changeover` only lowers its score, and spends nothing.

    price of costs = the sum of amount × that budget's debt
    gain           = pressure_weight × (source's backlog − destination's) − price of unit_costs
    score          = the sum over orders of amount × gain − price of running_costs
                     − (changeover + price of start_costs, unless it's already running)
    new debt       = max(0, debt + what the tick spent − limit)

Items that leave the network count as going to an empty queue. Within a combination, the transfers with a positive gain each get as much as they can move, the greatest gain first, and equal gains as they're listed. One that would get less than its smallest load gets nothing. A tie between combinations goes to the one that's running, and otherwise to the one that was added first. Timing comes before all of this, as the next section explains.

- **Raise the weight if your costs are large.** Spending pauses when debt × cost outweighs pressure, so one dear tick can stall a network of short queues. With `Scheduler.new(network, pressure_weight: 20)`, debts run higher before that happens, and the limit is met over a longer time. Scale changeovers to match.
- **Leave room for pressure to build.** A capacity caps a queue's pressure too. Keep a changeover below what its combination gains in one tick from full queues, or it may never run. Backlogs have to fall at each hop, so a long line needs capacities that grow with its length to run at its full rate. With smallest loads, one small queue can stop a line altogether, as "Smallest loads" explains.
- **Give start costs a budget of their own.** One that would pay for both starts and work is refused, as "Starts need a budget of their own" explains.
- **List an empty combination if the network may stop.** Otherwise something always runs, whatever it costs.
- **A limit is an average, and debt only deters.** If arrivals need more than the limit pays for, queues with no capacity grow until they outweigh any debt. "Making the limit win" says how to prevent that.

Describing a network takes time in proportion to its size, which was 0.2 s for a million parts of each kind. A choice takes time in proportion to the transfers and costs that the allowed combinations list, apart from a sort of each. That was about 0.1 µs a transfer, or 6 ms for 1,000 combinations of 100.

## Shortest runs and longest waits

A combination may have a `shortest_run`, and a queue a `longest_wait`, both in ticks. At this junction the changeover keeps the main road green, the longest wait gets the side road its turn, and the shortest runs stop a green from lasting a single tick.

```stet
import local/backpressure { Amount, Combination, Network, Scheduler, Transfer }

fn main() {
  var network = Network.new()
  main_road = network.add_queue()
  side_road = network.add_queue(longest_wait: 6)
  for (from, shortest_run) in [(main_road, 4), (side_road, 2)] {
    exit = network.add_transfer(Transfer { from, to: none, rate: 2 })
    _ = network.add_combination(Combination { transfers: [exit], changeover: 20, shortest_run })
  }

  var scheduler = Scheduler.new(network), backlogs: List<Amount> = [30, 1], greens = ""
  for tick in 0..24 {
    plan = scheduler.choose(backlogs) else panic("there are combinations")
    greens.add(["M", "s"][Int(plan.combination)])

    // The report has the backlogs that the tick began with, so it comes before they change.
    scheduler.record(plan.combination, plan.orders, backlogs)
    for order in plan.orders {
      backlogs[Int(scheduler.network.transfers[order.transfer].from)] -= order.amount
    }

    backlogs[Int(main_road)] += 1
    if tick % 3 == 0 { backlogs[Int(side_road)] += 1 }
  }

  Console.print(greens)
  Console.print("run length {scheduler.run_length}, waits {scheduler.waits}")
}
```
```text
MMMMMMssMMMMMMMMssMMMMMM
run length 6, waits [0, 5]
```

**Counting.** `run_length` is how many reports in a row have named the running combination, or 0 if nothing ran. `waits` has one count for each queue, and a report with backlogs adds 1 to each. A wait becomes 0 instead if its queue began the tick empty, if any item left it, or if it was overdue and the plan of the combination that ran had an order from it. The counts stop at the largest Int. A queue is *overdue* when it has items and its wait has reached its longest wait, and its *lateness* is its wait less its longest wait.

**Plans** serve overdue queues first, by the greatest lateness and then as they were added. Each gets one order for as much as can move, even at a loss. It uses the transfer with the greatest gain among those that can make up their smallest loads at a positive gain. If there are none, it uses the greatest gain among those that can still move anything. A tie goes to one that makes up its load, and then to the first listed. The other transfers follow by gain.

**Choices** go in three steps, among the allowed combinations:
1. The running one is chosen while its run length is below its shortest run, even at a loss or with another queue overdue.
2. Otherwise, if any plans have an order from an overdue queue, only those that serve the greatest such lateness remain.
3. The highest score wins.

A transfer whose gain, or a plan whose score, is below the smallest i128 is passed over at every step.

- **A queue can wait past its longest wait,** while a run ends and other overdue queues have their turns. If you run what's chosen, and report the same backlogs before you change any mark, its wait never passes `longest wait + N × S − 1`. N counts the queues with a longest wait, and S is the largest shortest run, or 1 if that's greater. This needs some allowed combination to be able to move an item from it in every tick, at a score that fits. A queue whose destinations are full, or whose transfers are marked as jammed, just goes on waiting.
- **A wait is a queue's, and not each item's.** One item leaving ends it, and so does an order that jams. An item at the back of a long queue can wait through many turns.
- **Longest waits need a cutoff if the limit has to win.** Timing outranks debt, though all that's spent is still charged. An overdue queue is served at any price, so capacities no longer bound your overspending.
- **Save `run_length` and `waits` with the debts.** A restore without them makes every wait 0, and counts a running combination as having run for one tick. If you do that often, a queue may never become overdue, and a shortest run may never end.

With longest waits, a choice sorts each combination's overdue transfers too. A report with backlogs takes time in proportion to the queues, and to one plan. A choice and a report took 0.8 s with a million overdue queues.

## Jams

A report can't tell a jam from a pause, so the scheduler never guesses. Call `mark_jam(transfer)` when one jams, and `clear_jam(transfer)` when it's free again. Every plan treats a marked transfer as if no combination listed it, so the other lanes keep running, and a spare exit takes over.

None is marked at first, and reports and restores leave the marks alone. Repeating a mark or a clearing changes nothing, and either fails with `:unknown_transfer` if the network lacks the transfer. A report may still name a marked transfer, and it counts as usual.

- **An unmarked jam can hold up other queues, for ever.** It goes on getting orders, and can win every tick by its longest wait or by its score. One jammed car with a longest wait of 0 stops a main road of 40.
- **Mark jams again after a restart.** A new scheduler has no marks, and `restore` doesn't bring them back. Save `jammed` with the debts, and call `mark_jam` for each.
- **Change marks after a tick's `record`, and before the next choice.** A report ends waits by a plan that has the marks of that moment. If you mark a transfer between its order and the report, its queue stays overdue and may get a second turn, so another queue can pass the bound on waits.
- **A mark doesn't end a shortest run.** To leave a jammed combination at once, disallow it with `choose_among`.

## Smallest loads

A transfer may have a `smallest_load`, which is the fewest items that are worth sending at once. It's 0 if you give none, and 0 or 1 changes no plan. This cart holds 10 parcels, and waits for 6.

```stet
import local/backpressure { Combination, Network, Scheduler, Transfer }

fn main() {
  var network = Network.new()
  dock = network.add_queue()
  cart = network.add_transfer(Transfer { from: dock, to: none, rate: 10, smallest_load: 6 })
  _ = network.add_combination(Combination { transfers: [cart] })
  scheduler = Scheduler.new(network)
  for parcels in [5, 7, 13] {
    plan = scheduler.choose([parcels]) else panic("there is a combination")
    Console.print("{parcels} waiting: send {plan.orders.first()?.amount else 0}")
  }
}
```
```text
5 waiting: send 0
7 waiting: send 7
13 waiting: send 10
```

If the items or the room that are left in a transfer's turn come to less than its smallest load, it gets no order. It then takes nothing from the others, and adds nothing to the score. Otherwise it gets as much as it can move. A report may have less than a smallest load, and is charged as usual.

`add_transfer` fails with `:load_above_rate` if the smallest load is above the rate. That comes after its other reasons, but before `:shared_budget`.

- **Items can be left behind when too few arrive.** The last 5 parcels stay at that dock until a sixth comes, however long that takes.
- **They can also be left behind when a capacity is too small for the load.** That cart can never deliver to a queue that holds 5, or fill up from one. Even a queue that holds 10 is stuck between two such carts once it has 5, with too little room for one and too few items for the other. A capacity of at least the two loads together, less 1, prevents that.
- **A small queue anywhere upstream can stop a cart for good.** Pressure only moves items to a shorter queue, so a dock that holds 5 never fills a bay past 5, though the bay holds 100. If the bay's cart needs 6, nothing is delivered. With a belt at a rate of 1 between them, and a parcel arriving in each of 1,000 ticks, each of these cures it:
  - Let every queue upstream hold at least the load. A dock that holds 6 delivers 852. Allow more for a long line, or for costs and changeovers.
  - Give the small queue a longest wait, so that it pushes items on against the pressure. A longest wait of 0 delivers 996, in full loads.
  - Give the cart's own queue a longest wait, if short loads will do. A longest wait of 3 delivers 993.
- **A longest wait outranks a smallest load.** An overdue queue prefers a transfer that can make up its load, but only at a positive gain. Otherwise its one order goes by gain, and may be for less than the smallest load. So debt can turn it from a dear courier to a free cart that's half empty.
- **If nothing may be left behind, give every queue a longest wait, and have no loop.** "What's proved" has the full conditions for emptying. A loop is a way for an item to come back to a queue that it has left. Backlogs can't show that an item is circling, so in a loop it can go round for ever while every wait stays low. Two docks with those carts, and a belt each way at a rate of 1, never send off 5 parcels that all begin at one of them.

## Starts need a budget of their own

A budget pays for *starts* if any combination has a start cost above 0 in it. It pays for *work* if any combination has a running cost above 0 in it, or any transfer has a unit cost above 0 in it, even a transfer that no combination lists.

`add_transfer` and `add_combination` fail with `:shared_budget(id)` if a budget would then pay for both. It doesn't matter which use came first, or whether both come in one combination. If several budgets are at fault, the one that was added first is named. A call that has any other fault is refused for that instead.

The reason is that in a shared budget, the debt from work raises the price of leaving a costly combination as fast as the price of staying in it. A belt that takes 5 of power a tick, and 5 to stop, would run empty for ever against a limit of 2. Whether a start pays for itself depends on arrivals, which aren't forecast, so any other price for it would be a guess.

**To divide one limit between two budgets,** add a budget for starts after all your others, so that their ids don't change. Move the start costs into it, and give the two budgets limits that add up to the old one. For that belt, 2 becomes 1 for power and 1 for starts, and it then stops once its item has moved. Neither budget can use what the other leaves. If the limit is too small to divide, count it, its costs and any saved debt in a smaller unit. Doubling those makes their prices four times as high, so look again at your weight.

**To carry a saved debt over,** give `restore` two debts that add up to the saved one, so that none is forgiven. The simplest way leaves it all with the work budget: if `debts` was `[40]`, call `restore([40, 0], running)`. A budget with a limit of 0 never pays its part off.

**Too small a share for starts can leave a load uncarried,** since their debt then holds off changeovers. Allow for a start's cost, divided by the ticks that you can wait between starts. In tests/start_budgets.tests, a junction with a limit of 8 in all carries its load if starts get 2 of that, four fifths of it if they get 1, and half if they get none.

## Making the limit win

List an empty combination with no costs and no changeover, and always allow it. Run the chosen combination or none, and move no more than was ordered. Then do either of these:

- **Give every queue a capacity, and turn away arrivals that don't fit.** This only works if no queue has a longest wait. A capacity only limits what the scheduler sends, so a backlog that you let grow past it can still outweigh any debt.
- **Set a cutoff,** and choose with `scheduler.choose_among(backlogs, scheduler.allowed_by_cutoff(cutoff))`. That bars each combination that has a running, start or unit cost above 0 in a budget whose debt is above the cutoff, and leaves the rest to run. This works with any timing, and you may bar more so long as you allow the empty combination.

A cutoff bars a whole combination, even in the middle of its shortest run, and even if its only costly transfer is marked as jammed. So if free transfers should carry on, list them in a combination without the costly ones too.

To find how high a budget's debt can then go, work this out for each combination, with just that budget's costs:

    dearest tick = running_costs + start_costs + the sum of load × unit_costs
    bound        = stops above + dearest tick − limit

If every queue has a capacity, you keep its backlog within it, and none has a longest wait:

    load         = the smaller of a transfer's rate and its source's capacity
    rest of run  = (shortest_run − 1) × (dearest tick − limit),
                   or 0 if either of those is negative or running_costs is 0
    stops above  = pressure_weight × (the sum of load × source's capacity) / max(1, running_costs)
                   + rest of run,
                   or the cutoff if you have one too and it's lower

So take an exit with a rate of 1 from a queue that holds 5, at a weight of 1. With a running cost of 1 against a limit of 0, its bound is 5 + 1 = 6. With a shortest run of 10, it's 5 + 9 + 1 = 15.

If you rely on a cutoff alone, because a queue has a longest wait, has no capacity or may pass it, then capacities and timing don't count:

    load         = a transfer's rate
    stops above  = the cutoff

So with a cutoff of 5 and a limit of 1, an exit with a rate of 10 and a unit cost of 1 has a bound of 5 + 10 − 1 = 14, whether its queue's capacity is 2 or none.

The debt never passes the largest of those bounds, or the debt that you started with if that's larger. If you rely on capacities and restore an unfinished shortest run with running costs, add (dearest tick − limit) to that starting debt for each tick that's left of it, if that's positive. Some networks reach the bound exactly. Those whose costs are mostly unit costs or start costs can stay far below it.

## What's proved

All of this takes your word for the backlogs and for what moved, and counts only the reports that were accepted. A gain or a score *fits* if an i128 can hold it. *Idleness* is an empty combination with no costs and no changeover.

**Plans**
- With any timing, a plan's orders together never take more than a queue holds, or send more than a queue can fit.
- Each order is for a transfer of the combination, and is within its rate. It has a positive gain, unless it's an overdue queue's first order.
- Overdue queues are served first, as above. None is left out while one of the combination's transfers could still move an item from it, at a gain that fits.
- The other transfers with a positive gain follow, by gain and then as listed. Each gets as much as it can move after the earlier orders, or nothing if that's less than its smallest load.
- Only an overdue queue's first order can be for less than a smallest load. Even then, it's only if none of the combination's transfers from that queue could make up its load at a positive gain, or at one that's as great as that order's.
- No order has a gain of 0 or less while another of the combination's transfers could move an item from the same queue, after the earlier orders, at a greater gain.
- A marked transfer gets no order. The plan is just what a scheduler with no marks would give, if the combination had never listed it. So the other lines here count only unmarked transfers.
- If a transfer gets no order, the others' orders and the score are what they'd be if it weren't listed.
- Changing smallest loads from 0 to 1, or back, changes no plan.
- A plan's score is exactly the formula above, applied to its orders.
- These rules allow only one plan for a combination. It needn't be the best one: sharing out the items and room in another way can score more (see NOTES.md).

**Choices**
- The chosen combination is the allowed one that wins by the three steps, with ties as above. So unless timing decides, no allowed one scores higher.
- A choice returns none only if nothing is allowed.
- While idleness is allowed, the chosen score is never negative, except to finish a shortest run or to serve an overdue queue.

**Timing**
- The run length and the waits follow the rules above exactly, from what was reported or restored.
- You're never told to leave an allowed combination before its shortest run is over, unless its score is too low to fit.
- On the conditions in "Shortest runs and longest waits", a queue's wait never passes `longest wait + N × S − 1`. That holds for any network, smallest loads, arrivals, changes of marks between ticks and length of run, if the wait starts at or below the longest wait.
  - It bounds the count in `waits`, and not how long an item stays. Moving one item to another queue ends a wait, and so does an overdue queue's order that jams.
  - A wait can pass it if you disallow every way out of the queue, as a cutoff does if each of them spends a budget whose debt is above it.

**Emptying**
- A network with no loop empties, from any state, if all of these hold:
  - Every queue has a longest wait, and some combination lists a transfer from it.
  - No rate or capacity is 0, and every gain and score fits.
  - Everything is allowed, and nothing arrives or is marked.
  - You carry out each plan and report it with its backlogs, no call is refused, and no backlog passes the largest Int.
- That takes at most `items × H × (W + S)` ticks. H is the most transfers on any way out of the network, W is the largest longest wait, and S is as above.
- Nothing else here says that an item ever leaves. In a loop, it may not.

**Marks**
- A new scheduler has none. Marking or clearing a transfer changes only its own mark, and nothing at all if it's repeated. Reports and restores change none.

**Debts and limits**
- Each debt follows the formula exactly. Over any run of reports, spending exceeds the limits by no more than the debt has grown.
- No budget pays for both starts and work. So a tick in which nothing starts never raises the price of any combination's start costs.
- The higher a debt, the less a tick can spend of that budget, if you keep to a plan whose score isn't negative and every queue is within a capacity. Debt × spending is then at most pressure_weight × the sum of load × source's capacity, with load as in "Making the limit win".
- On the conditions in that section, a debt stays within its bound, and total spending exceeds the ticks' total limit by no more than that bound. That holds for any network, arrivals, changes of marks between ticks and length of run, if the bound fits in an Int.
- `allowed_by_cutoff` bars just the combinations that have a cost above 0 in a budget whose debt is above the cutoff. The bounds hold for that cutoff, and for any that bars more but allows idleness.

**Refusals**
- A refusal changes nothing.
- A call is refused if it names a part that the network lacks, or gives the wrong number of backlogs, debts or waits. Apart from that, it's refused just in these cases:
  - A transfer leads from a queue to itself, or has a smallest load above its rate.
  - A combination lists a transfer twice.
  - A transfer or a combination would make a budget pay for both starts and work.
  - A report would take a debt past the largest Int, or lacks backlogs though a queue has a longest wait.
  - A restore gives a run length of 0 with something running, or above 0 with nothing running.
  - For `plan`, the orders' total gain is too high to fit, or the score is too low. This fails as `:score_too_large`.
  - For a choice, an allowed combination's total gain is too high to fit, or something is allowed and every allowed score is too low. This fails in the same way. So while idleness is allowed, a choice is never refused because some combination costs too much.
- With no queue overdue, no debt is large enough to cause `:score_too_large`, so long as each of these fits in an Int: pressure_weight × each backlog, and for each combination, the sum of its rates, the sum of its running costs and the sum of its start costs.

**Arithmetic**
- Nothing in the package overflows, and no index is out of range, in a network with fewer than 2^32 parts of each kind. This relies on the claims of Stet's `big` package, which works out a total that passes an i128 on the way.

## What's only tested

- That a load which the limits can carry is carried, and that under overload about as much is delivered as they pay for. These are tested on a relay, a pump with three budgets, and the demo, none of which has a smallest load or a loop. Neither is true of every network, and NOTES.md and REVIEWS.md have cases where they fail.
- That with no capacities and no cutoff, spending stays near the limit under a load that it can carry. That's tested on the relay. It depends on the arrivals.
- That marking a jam frees the other queues in a long run, and that the cures for a small queue upstream work. Those are tested on a few roads and lines.
- That a costly combination is left in the end. That's tested on the belt, and on a tank with two pumps. A large changeover, or too small a share for starts, can still keep a cheaper one out.
- The time that it takes to describe a network, and to run a tick with many overdue queues, short loads or marks.
- Which `Problem` a refusal names, apart from `:score_too_large`, and so which reason comes first. For `:shared_budget`, the budget that's named is compared with a slow model.

As a check on the claims themselves, plans, choices, debts and counts are also compared with a slow model on random networks, and plans and choices again with scores near 2^127. Both bounds on debts are tried in long runs on random networks. All of that is done with timing and without, and the bound on waits is tried in long runs too. The comparisons and the bound on waits are also tried with smallest loads. The first comparison and the bound on waits are tried as marks come and go, too, and random networks with no loop are run until they're empty.

At run time, Stet checks that an amount isn't negative, a weight is at least 1 and an id is from 0 to 2^32 − 1, and panics otherwise. Use `Amount.of(n)` on a number from outside, and check a saved id's range before `CombinationId(n)`.
