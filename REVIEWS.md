# Reviews

## 2027-01-08, at edd85d8

### What I tried
- A separate model with unbounded integers, against a program that added the package with `stet add`. They agreed on all of 3 million calls, on 30,000 random networks. Those had many ties, timing with smallest loads, numbers up to the largest Int, ids up to 2^32 − 1, reports that differed from the plan, a save and restore in every tick, and all 15 refusals with their messages.
- Speed with a million transfers, on equal, sorted, reversed and scattered backlogs, with and without overdue queues and short loads. No choice or report took over 0.25 s.
- README.md's three programs, which print what it shows. A bad amount, weight or id panics as it says, and a caller can't edit a scheduler's fields.
- Long runs of small networks, where two rules meet and at the gaps that README.md and NOTES.md name. The findings below come from these.

In each case the weight is 1, and costs, capacities and timing are only those given. Each plan is carried out, and reported with its backlogs. A cart has a rate of 10 and a smallest load of 6.

### Bug: parcels are left behind for ever, though every queue has a longest wait
**Input.** Docks A and B each have a longest wait of 3, and a cart as an exit. A belt with a rate of 1 leads from A to B, and another from B to A. The only combination lists the two carts and then the two belts. The backlogs begin at 5 and 5, and nothing arrives.

**The right answer.** The parcels leave in the end. README.md says "A longest wait outranks a smallest load, so give a queue one if nothing may be left behind", with no exception. Both carts are free to run in every tick. A lone dock with that cart and that longest wait does send its 5 in the fourth tick.

**What it did.** No parcel left in 100,000 ticks, and neither cart got an order. In every fourth tick both docks were overdue, and the plan swapped one parcel each way, at a score of 0. No wait passed 3, so `waits` gives no warning.

From backlogs of 5 and 0, none left either. Neither dock was ever overdue, as one parcel went back and forth. With belts at a rate of 3, from 5 and 0, none left in 1,000 ticks at longest waits of 0, 3 or 20, and all 5 left when the carts had no smallest load.

Each of these plans follows the rules for a single tick, and the proved bound on waits holds. It's README.md's promise that fails.

### For the owner to decide
These follow the rules as written, but could hurt a user. Each run is of 1,000 ticks. The four that NOTES.md lists as decided aren't repeated.

1. **A small queue further up a line can stop a cart for good.** A dock that holds 5 feeds a bay that holds 100, by a belt with a rate of 1. The bay's exit is a cart, in the same combination, and one parcel arrives a tick. Both queues stop at 5, so none is delivered and 990 are turned away. With no smallest load, 997 are delivered. README.md only warns about the capacities at the cart's own ends. With no capacities at all, 10 parcels at that dock end as 5 and 5, though they're more than a load.
2. **Items can circle for ever, even with no smallest loads.** A and B have belts each way at a rate of 3, and A has an exit at a rate of 1. Each of the three has its own combination. From backlogs of 3 and 0, a belt ran in every tick and nothing left, with or without longest waits of 0. README.md doesn't warn of this.
3. **A belt can take a cart's room for good.** A cart from A and a belt from B, at a rate of 5, both feed a bin that holds 10, whose exit has a rate of 10. All are in one combination, and in each tick 1 arrives at A and 5 at B. The cart never runs, though it has the greatest gain: A ends with 1,000 and B with 10. With no smallest load they end with 502 and 507. README.md doesn't warn of this either.
4. **A longest wait can make every load short** (the open question in NOTES.md). A cart feeds a bin that holds 10 and empties at a rate of 1, and one parcel arrives a tick. It makes 166 full trips with no longest wait, 249 short ones with a longest wait of 3, and 999 of a single parcel with one of 0. An overdue queue of 5 also sends a short cart though another combination's belt could serve it. The ticket gives a short load no order.
5. **A user can have the bound on debts or the bound on waits, but not always both.** A queue that's kept at its capacity of 5 has a longest wait of 3. Its exit has a rate of 1 and a unit cost of 100, against a limit of 1, and idleness is free. The debt ends at 24,000. With the cutoff that README.md advises, set at 20, it never passes 119, but the wait reaches 99 where its bound would be 3.
6. **`waits` hides a jam.** With that exit free but jammed, nothing leaves and the wait never passes 3. README.md says so.
7. **A restore that leaves out the waits can starve a queue, and is accepted.** With that exit free, and a changeover of 20, 997 are delivered. If the debts and the running combination alone are restored after every tick, none is. README.md warns of it.

## 2027-01-08, a second review, at 70fd165

The code is the same as in the review above, so its findings stand, and aren't repeated.

### What I tried
- Long runs in which one queue's trouble can reach another: jams, longest waits on only some queues, and cutoffs beside shortest runs, free transfers and a limit of 0. The findings below come from these.
- One caller with no timing or smallest loads, built against this commit and the ones before those two features (312ebc5 and 1ac43e0). Its plans matched, and its times were about the same. Its eight networks included a million combinations, queues, budgets or costs, ids that were 256 apart, and a million ticks of a tiny network. No tick averaged over 0.1 s.
- The package as JavaScript and as Wasm, where all 147 tests pass. `stet release --no-tests` passes, and the demo runs.
- README.md's junction, saved as JSON and restored into a new scheduler in each of 100,000 ticks. Its plans matched those of one that never restarted. JSON refuses a `CombinationId`, so `running` has to be saved as a number.
- 64 tasks at a time choosing from one scheduler, which got the same plans as a plain loop.

In each case the weight is 1, and costs, capacities, timing and arrivals are only those given. A road is a queue with an exit, at a rate of 2 unless another is given, and a combination of just that exit. The main road is added first. Each plan is carried out, and reported with its backlogs, but a jammed transfer moves nothing and is left out of the report.

### Bug: one jammed car can hold up another queue for ever
**Input.** A main road has no longest wait, and a side road has one of 0. The backlogs begin at 40 and 1, and the side road is jammed.

**The right answer.** The main road still gets turns, and its 40 cars leave. README.md says "So a jam can't hold up other queues", with no exception, and so did the owner's ticket (1ac43e0), which allows longest waits from 0 up. They leave within 21 ticks with no jam, and in 20 with the jam but no longest wait.

**What it did.** The side road was chosen in all of 100,000 ticks, and no car left.

It isn't only a longest wait of 0. In runs of the same length:
- **The ticket's own jam, run for longer.** Give the side road a longest wait of 3, and both roads a changeover of 20. From the 20th tick on, the jammed road was always chosen, and the main road's last 10 cars never left. All 40 leave with no jam, or with no longest wait. The test of this case in tests/timing.tests stops after 9 ticks.
- **Two jams.** Two jammed side roads have one car each and longest waits of 6, and all three roads have shortest runs of 4. The main road got the first 6 ticks and no more, so 28 of its 40 cars never left.

Each of these plans follows the rules for a single tick. It's the promise about jams that fails.

### For the owner to decide
These follow the rules as written, but could hurt a user. Each run is of 1,000 ticks, unless it says otherwise.

1. **A jammed queue that keeps growing wins on score, too.** Take README.md's junction with its side road jammed. After 100,000 ticks the main road has 33,338 cars, against 8 with no jam. If both roads get a car a tick, only 22 ever leave the main road. A reader could fairly take the promise above to cover this. README.md doesn't tell a user to disallow a jammed combination.
2. **A spare exit is never tried.** A queue that holds 5 is kept full, and has two exits at a rate of 5, of which the first is jammed. With a longest wait of 3, every order goes to the jammed one and nothing leaves, whether they share a combination or not. If they share one and the second is jammed instead, 1,004 leave.
3. **Longest waits can starve a queue that has none, with no jam and a light load.** Three roads have rates of 10 and shortest runs of 4, begin empty, and get a car a tick each. With no longest waits, 999 leave the main road. With longest waits of 4 on the two side roads, 3 do. NOTES.md says that such a queue has no limit on waiting, but README.md doesn't warn of it. Giving all three a longest wait has a price too: with 5 cars a tick on the main road, waits of 6 leave 1,675 there, against 15 with none.
4. **A cutoff can stop the whole network for good.** Two roads hold 10, begin with 5 and get a car a tick, beside free idleness. One exit has a unit cost of 10 against a limit of 0, and the other is free. With README.md's cutoff, set at 5, the first tick leaves a debt of 20 that's never paid, and nothing leaves by the free exit. With no cutoff, 1,004 do, and the debt is the same 20.
5. **A cutoff undoes shortest runs.** A road gets a car a tick, and has a shortest run of 10 and a running cost of 5 against a limit of 1, beside free idleness. With a cutoff of 20, it ran for 204 ticks, and 185 of its runs lasted one tick. With no cutoff, none did. README.md says that a cutoff "works with any timing", which is true of the bound on debts, but doesn't mention this.
6. **A smallest load with a longest wait can send everything the dearest way** (NOTES.md has the rule). A dock gets a parcel a tick, and has a longest wait of 3. One combination has a free cart that needs 6, and a courier with a unit cost of 100 against a limit of 1, both at a rate of 10. Idleness is free. The courier takes all 997 parcels, and the debt reaches 98,701. It ends at 0 with no smallest load, and at 301 with no longest wait. This bears on the open question in NOTES.md.
