# backpressure

This Stet package decides what to move next in a network of queues, such as conveyors, relays or intersections, where only certain moves can happen at the same time. It favors moving items from long queues into short ones, and steers away from costly moves when you've been overspending. It needs no forecast of arrivals, and does no input or output.

## How it works

Time passes in steps called *ticks*. You describe your network once, from four kinds of part:

- A *queue* holds items. Its *backlog* is how many it holds now, and it may have a *capacity*, which is how many it can fit.
- A *transfer* moves items from one queue to another, or out of the network. Its *rate* is the most that it can move in a tick.
- A *combination* lists transfers that may run together, and only one combination runs in a tick. Its *changeover* is a penalty for switching to it.
- A *budget* is something that gets spent, such as power. Its *limit* is what you want to spend in a tick, on average. A transfer may have *unit costs* for each item, and a combination may have *running costs* for each tick and *start costs* for each time that it takes over.

Then you do three things in each tick:

1. Call `choose` with the backlogs. It returns a *plan*, which names a combination and has an *order* for each transfer that should move items.
2. Carry out the orders, as far as you can.
3. Call `record` to *report* what really ran and moved. Spending above a limit becomes that budget's *debt*, and spending below it pays the debt off.

To choose, the scheduler gives each transfer a *gain*. That's the difference between the backlogs at its two ends, less a price for its costs that rises with the debts. A plan's *score* is the gain of all the items that it moves, less the combination's own prices and any changeover. The highest score wins.

## An example

Add the package to your project with `stet add PATH/TO/THIS/FOLDER local/backpressure`. Put this program in src/main.stet, and run it with `stet run`.

```stet
import local/backpressure { Amount, Combination, Cost, Network, Scheduler, Transfer }

fn main() {
  var network = Network.new()
  dock = network.add_queue()
  sorter = network.add_queue(capacity: 10)
  power = network.add_budget(limit: 4)

  unit_costs: List<Cost> = [Cost { budget: power, amount: 2 }]
  feed = network.add_transfer(Transfer { from: dock, to: sorter, rate: 5, unit_costs })
  ship = network.add_transfer(Transfer { from: sorter, to: none, rate: 3 })

  // Feeding and shipping can't run together, and the empty combination lets both stop.
  _ = network.add_combination(Combination { transfers: [] })
  _ = network.add_combination(Combination { transfers: [feed], changeover: 2 })
  _ = network.add_combination(Combination { transfers: [ship], changeover: 2 })
  var scheduler = Scheduler.new(network)

  // The backlogs are in the order that the queues were added.
  var backlogs: List<Amount> = [12, 0]
  for _ in 0..5 {
    plan = scheduler.choose(backlogs) else panic("there are combinations")

    // Here every order is carried out in full. A real program reports what really moved.
    began = backlogs
    for order in plan.orders {
      transfer = scheduler.network.transfers[order.transfer]
      backlogs[Int(transfer.from)] -= order.amount
      if transfer.to is some(to) { backlogs[Int(to)] += order.amount }
    }

    scheduler.record(plan.combination, plan.orders, began)
    name = ["stop", "feed", "ship"][Int(plan.combination)]
    Console.print("{name}: score {plan.score}, backlogs {backlogs}, debts {scheduler.debts}")
  }
}
```
```text
feed: score 58, backlogs [7, 5], debts [6]
ship: score 13, backlogs [7, 2], debts [2]
ship: score 4, backlogs [7, 0], debts [0]
feed: score 33, backlogs [2, 5], debts [6]
ship: score 13, backlogs [2, 2], debts [2]
```

Feeding five parcels takes 10 of power against a limit of 4, which leaves a debt of 6. Two ticks of shipping pay that off, and feeding begins again. [demo/main.stet](demo/main.stet) is a longer program, which runs a parcel depot through a rush.

## What else you can ask for

- `choose_among` chooses from just the combinations that you *allow* in this tick.
- A combination's `shortest_run` keeps it running for that many ticks once it has started, whatever the scores.
- A queue's `longest_wait` keeps it from being passed over for ever. Its *wait* counts the ticks that it has gone unserved with items in it. Once that reaches its longest wait, the queue is *overdue*, and is served ahead of higher scores.
- A transfer's `smallest_load` holds it back until that many items can go at once.
- `mark_jam` *marks* a jammed transfer, so that plans leave it out until you call `clear_jam`.
- A *cutoff* is a debt above which you want no more spending. `allowed_by_cutoff` says which combinations to allow.

The [reference](docs/reference.md) gives every call and the exact rules. Read the [known limits](docs/known-limits.md) before you rely on a network, since some networks stall, starve a queue or overspend. Each is listed with its cure.

## What's proved

These promises hold for any network with fewer than 2^32 parts of each kind. They take your word for the backlogs and for what moved, and count only the reports that were accepted. A gain or a score *fits* if an i128 can hold it. *Idleness* is an empty combination with no costs and no changeover. The name in parentheses is the function or type whose claims make the promise.

**Plans** (`plan` in plans.stet, unless another is named)
- A plan's orders together never take more than a queue holds, or send more than a queue can fit. Each is for a transfer of the combination, and is within its rate.
- The orders and the score follow the [rules for a plan](docs/reference.md#plans) exactly. So every order has a positive gain, unless it's an overdue queue's first. No overdue queue is left out while one of the combination's transfers could still move an item from it, at a gain that fits.
- Those rules allow only one plan for a combination, though another way of sharing out the items might score more (`right_plans_agree` in proofs/one_plan.stet).
- A marked transfer gets no order, and the plan is just what it would be if the combination had never listed it (`marked_is_as_if_unlisted` in proofs/marks.stet). So the other promises count only unmarked transfers.

**Smallest loads** (proofs/loads.stet)
- Only an overdue queue's first order can be for less than a smallest load. Even then, none of the combination's transfers from that queue could make up its load at a positive gain, or at one that's as great as that order's (`short_loads_are_a_last_resort`).
- No order has a gain of 0 or less while another of the combination's transfers could move an item from the same queue, after the earlier orders, at a greater gain (`no_loss_is_needless`).
- If a transfer gets no order, the other orders and the score are what they'd be if it weren't listed (`left_out_is_as_if_unlisted`).
- Changing smallest loads from 0 to 1, or back, changes no plan (`a_load_of_one_changes_no_plan`).

**Choices** (`choose` and `choose_among` in choice.stet)
- The chosen combination is the allowed one that wins by the [rules for a choice](docs/reference.md#choices). So unless a shortest run or an overdue queue decides, no allowed one scores higher, and a tie goes to the one that's running.
- You're never told to leave an allowed combination before its shortest run is over, unless its score is too low to fit.
- A choice returns none only if nothing is allowed.
- While idleness is allowed, the chosen score is never negative, except to finish a shortest run or to serve an overdue queue. Nor is a choice then refused because some combination costs too much (`never_runs_at_a_loss` in laws/idleness.stet).

**Debts** (laws/debts.stet, unless another file is named)
- Each debt follows the [rules for a report](docs/reference.md#reports) exactly (`record` in debts.stet). Over any run of reports, spending exceeds the limits by no more than the debt has grown (`debt_covers_overspending`).
- No budget pays both for start costs and for running or unit costs (`Network` in network.stet). So a tick in which nothing starts never raises the price of a start (`record`).
- The higher a debt, the less a tick can spend of that budget, by [this formula](docs/reference.md#how-high-a-debt-can-go). That holds if every queue is within a capacity, and you keep to a plan whose score isn't negative (`debt_curbs_spending` in bounds.stet).
- A cutoff bars just the combinations that have a running, start or unit cost above 0 in a budget whose debt is above it (`allowed_by_cutoff` in cutoffs.stet).
- A debt stays within [its bound](docs/reference.md#how-high-a-debt-can-go), and total spending exceeds the ticks' total limit by no more than that bound (`the_limit_wins`). That holds for any arrivals, changes of marks between ticks and length of run, on these conditions:
  - You always allow idleness, run the chosen combination or none, and move no more than was ordered.
  - Either you keep every backlog within a capacity and no queue has a longest wait, or you bar at least what a cutoff bars (`a_cutoff_is_kept` and `a_cutoff_needs_no_capacities`).
  - The bound fits in an Int.

**Waits**
- The waits, and the count of ticks that a combination has run, follow exactly from what was reported or restored (`record`, and `restore` in backpressure.stet).
- A queue's wait never passes `longest wait + N × S − 1` (`no_wait_passes_its_bound` in laws/waits.stet). N counts the queues with a longest wait, and S is the largest shortest run, or 1 if that's greater. That holds for any smallest loads, arrivals, changes of marks between ticks and length of run, on these conditions:
  - The wait starts at or below the longest wait.
  - You run what's chosen, and report the same backlogs before you change any mark.
  - In every tick, some allowed combination could move an item from the queue, at a gain and a score that fit.

**Emptying** (`a_network_with_no_loop_empties` in laws/emptying.stet)
- A network empties from any state, within `items × H × (W + S)` ticks. H is the most transfers on any way out of the network, W is the largest longest wait, and S is as above. This is the only promise that an item ever leaves, and it has these conditions:
  - The network has no *loop*, which is a way for an item to come back to a queue that it has left.
  - Every queue has a longest wait, and some combination lists a transfer from it.
  - No rate or capacity is 0, and every gain and score fits.
  - Everything is allowed, and nothing arrives or is marked.
  - You carry out each plan and report it with its backlogs, no call is refused, and no backlog passes the largest Int.

**Marks, refusals and arithmetic** (each call's own claims)
- A new scheduler has no marks, and reports and restores change none. Marking or clearing a transfer changes only its own mark, and nothing at all if it's repeated.
- A call is refused in just [these cases](docs/reference.md#refusals), and then changes nothing.
- With no queue overdue, no debt is large enough to get a score refused (`debts_alone_are_never_too_large` in bounds.stet). That holds if an Int can hold each backlog times the scheduler's `pressure_weight`, and each combination's sum of rates, sum of running costs and sum of start costs.
- Nothing in the package overflows, and no index is out of range (the `must` line in backpressure.stet). This relies on the claims of Stet's `big` package, which works out a total that passes an i128 on the way.

## What's only tested

- A load that the limits can carry is carried, and under overload about as much is delivered as they pay for. That's tested on a relay, a pump with three budgets, and the demo, none of which has a smallest load or a loop. It isn't true of every network.
- With no capacities and no cutoff, spending stays near the limit under a load that it can carry. That's tested on the relay, and depends on the arrivals.
- A costly combination is left in the end. That's tested on a belt, and on a tank with two pumps.
- The figures and cures in the known limits, such as that marking a jam frees the other queues, come from runs of a few small networks.
- Which `Problem` a refusal names is only tested, apart from `:score_too_large`, and so is which reason comes first. For `:shared_budget`, the budget that's named is compared with a slow model.
- The time that it takes to describe a network, and to run a tick with many overdue queues, short loads or marks, is tested with a million parts.

The tests check the claims themselves too. They compare plans, choices, debts and counts with a slow model on random networks, with and without shortest runs, longest waits, smallest loads and marks. They compare plans and choices again with scores near 2^127, though not with marks. They also try the bounds on debts, waits and emptying in long runs on random networks.

## Working on the package

Run `stet prove --thorough` and `stet test --thorough --scripts` to check a change. The second also runs the examples in these pages.

Start reading at backpressure.stet, which lists the package's parts. A choice goes from choice.stet through plans.stet to serving.stet, and a report goes through debts.stet and timing.stet. The claims share the lookups in lookups.stet. In tests/, builders.tests makes small networks, plant.tests carries out orders, and model.tests is the slow model. [NOTES.md](NOTES.md) has the rules that a change must keep.
