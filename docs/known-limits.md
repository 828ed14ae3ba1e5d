# Known limits, and their cures

Everything here follows from the rules in the [reference](reference.md), and uses its terms and those of [README.md](../README.md). The figures come from runs of 1,000 ticks in tests/. A *cart* is a transfer with a rate of 10 and a smallest load of 6.

## Spending stays over the limit

- **Debt deters spending, and doesn't ban it.** If arrivals need more than the limit pays for, queues grow until they outweigh any debt. Set a cutoff, or give every queue a capacity and turn away the arrivals that don't fit. A capacity only limits what the scheduler sends, so it's no help if you let a backlog grow past it.
- **Something always runs, whatever it costs.** The best combination is chosen even at a negative score. If the network may stop, list an empty combination with no costs and no changeover.
- **An overdue queue is served at any price.** So once a queue has a longest wait, capacities don't bound your overspending. Set a cutoff.

## A cutoff bars more than you meant

- **A cutoff outranks the bound on waits.** Take a queue that's kept full, with a longest wait of 3, whose exit moves one item at a unit cost of 100 against a limit of 1. With no cutoff, 250 items leave and the wait never passes 3, but the debt ends at 24,000. With a cutoff of 20, the debt never passes 119, but 11 leave and the wait reaches 99. Decide which bound matters more, or raise the limit until it pays for serving the queue, as 25 does here.
- **A cutoff cuts shortest runs short.** A road gets a car a tick, and its green has a shortest run of 10 and a running cost of 5 against a limit of 1. With a cutoff of 20, 185 of its 191 runs last one tick. If runs must be finished, rely on capacities instead, or set the cutoff as high as the debt goes. With no cutoff, or one of 240, that road has 25 runs, and its highest debt is 240 and not 24.
- **A cutoff bars a whole combination,** even if its only costly transfer is marked. If the free transfers should carry on, list them in a combination without the costly ones too.

## The network stalls or runs slowly

- **One dear tick can stall a network of short queues,** since spending pauses when debt × cost outweighs pressure. If your costs are large, raise the weight, as in `Scheduler.new(network, pressure_weight: 20)`, and scale changeovers to match. Debts then run higher, and the limit is met over a longer time.
- **A full queue counts for no more than its backlog.** With no longest wait, it's never served if a tick's gain can't beat the changeover. Keep a changeover below what its combination gains in one tick from full queues, or raise the weight.
- **A long line of small queues runs below its rate,** since backlogs have to fall at each hop. Give it capacities that grow with its length. At a rate of 1, ten queues that hold 5 each deliver 496, and ten that hold 10 deliver 946.
- **Too small a budget for starts can leave a load uncarried,** since its debt holds off changeovers. Allow for a start's cost, divided by the ticks that you can wait between starts. A junction with a limit of 8 in all carries its load if starts get 2 of that, four fifths of it if they get 1, and half if they get none.

## A queue waits too long

- **Serving by gain can starve a queue.** If a combination's transfers compete both for a short source and for a nearly full destination, another split can score more, such as 36 against 25. List the other splits as combinations too, so that the scheduler compares them. That takes one network from 5 deliveries a tick to 7.
- **Longest waits can starve a queue that has none,** since that queue has no limit on waiting. Three roads get a car a tick each, and have shortest runs of 4. With no longest waits, 1,000 cars leave the first road, but with longest waits of 4 on the other two, only 4 do. Give it a longest wait too: with one of 20, 988 leave. A busy road can still fall behind if the others are overdue that often, so make longest waits as long as you can bear.
- **A queue can wait past its longest wait,** while a run ends and other overdue queues are served. Choose its longest wait with README.md's bound in mind. If its destinations are full, or its ways out are marked or disallowed, it waits until you open one.
- **A wait is a queue's, and not each item's.** One item moving to another queue ends it, and so does an overdue queue's order that jams. An item at the back of a long queue can stay far longer, so watch the backlogs as well as `waits`.

## Carts don't run, or run half empty

- **Items are left behind when too few arrive.** The last 5 parcels wait for a sixth, however long that takes. If nothing may be left behind, give every queue a longest wait, and meet README.md's other conditions for emptying.
- **A capacity can be too small for a load.** A cart can never deliver to a queue that holds 5, or fill up from one. Even a queue that holds 10 is stuck between two carts once it has 5, with too little room for one and too few items for the other. Give it a capacity of at least the two loads together, less 1.
- **A small queue anywhere upstream can stop a cart for good.** Pressure only moves items to a shorter queue, so a dock that holds 5 never fills a bay past 5, though the bay holds 100, and the bay's cart delivers nothing. With a belt at a rate of 1 between them, and a parcel arriving in each tick, each of these cures it:
  - Let every queue upstream hold at least the load. A dock that holds 6 delivers 852. Allow more for a long line, or for costs and changeovers.
  - Give the small queue a longest wait, so that it pushes items on against the pressure. A longest wait of 0 delivers 996, in full loads.
  - Give the cart's own queue a longest wait, if short loads will do. A longest wait of 3 delivers 993.
- **A belt can take a cart's room for good.** A cart from a dock that gets 1 parcel a tick, and a belt at a rate of 5 from one that gets 5, both feed a bin that holds 10. The belt never leaves room for a load, so it moves 4,995 and the cart none. Give the cart's dock a longest wait. With one of 8, the cart moves 555 and the belt 4,440.
- **Too low a longest wait makes every load short,** since a longest wait outranks a smallest load. At a dock that gets a parcel a tick, a longest wait of 3 makes the cart take 250 trips of 4. Leave time for a load to gather. With a longest wait of 5, or none, it takes 166 trips of 6.

## Items go round a loop

Backlogs can't show that an item is circling, so it can go round for ever while every wait stays low. Longest waits don't prevent that, and the only sure cure is to have no loop.

- **It can happen while carts wait for their loads.** Two docks each have a cart as an exit, and a belt to the other at a rate of 1. They never send off 5 parcels that all begin at one of them.
- **It can happen with no smallest loads.** Queues A and B have a belt each way at a rate of 3, and A has an exit at a rate of 1, each in a combination of its own. From backlogs of 3 and 0, the belts alternate at a score of 9, and nothing leaves. Here the items do leave if the combination of A's belt also lists the exit, ahead of the belt.

## Jams and restarts

- **An unmarked jam can hold up other queues for ever.** A report can't tell a jam from a pause, so the transfer goes on getting orders, and can win every tick by its queue's longest wait or by its score. One jammed car with a longest wait of 0 stops a main road of 40. Call `mark_jam`, so that the other queues are served and any spare exit takes over.
- **A mark between a choice and its report can take another queue past the bound on waits.** A report ends waits by a plan that has the marks of that moment, so the marked transfer's queue stays overdue, and may be served twice. Change marks after a tick's `record`, and before the next choice.
- **A mark doesn't end a shortest run.** To leave a jammed combination at once, disallow it with `choose_among`.
- **`restore` doesn't bring marks back.** Save `jammed` with the debts, and call `mark_jam` for each after a restart.
- **A restore without the counts can starve a queue.** If you do that often, a queue may never become overdue, and a shortest run may never end. Save `run_length` and `waits` with the debts.
