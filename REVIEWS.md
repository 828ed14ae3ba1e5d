# Reviews

## 2027-01-08, at edd85d8

### What I tried
- A separate model with unbounded integers, against a program that added the package with `stet add`. They agreed on all of 3 million calls, on 30,000 random networks. Those had many ties, timing with smallest loads, numbers up to the largest Int, ids up to 2^32 − 1, reports that differed from the plan, a save and restore in every tick, and all 15 refusals with their messages.
- Speed with a million transfers, on equal, sorted, reversed and scattered backlogs, with and without overdue queues and short loads. No choice or report took over 0.25 s.
- README.md's three programs, which print what it shows. A bad amount, weight or id panics as it says, and a caller can't edit a scheduler's fields.
- Long runs of small networks, where two rules meet and at the gaps that README.md and NOTES.md name. The findings below come from these.

In each case the weight is 1, and costs, capacities and timing are only those given. Each plan is carried out, and reported with its backlogs. A cart has a rate of 10 and a smallest load of 6.

### Bug: parcels are left behind for ever, though every queue has a longest wait
**Input.** Docks A and B each have a longest wait of 3, and a cart as an exit. A belt with a rate of 1 leads from A to B, and another from B to A. The only combination lists the two carts and then the two belts. The backlogs begin at 5 and 5, and nothing arrives.

**The right answer.** The parcels leave in the end. README.md says "A longest wait outranks a smallest load, so give a queue one if nothing may be left behind", with no exception. Both carts are free to run in every tick. A lone dock with that cart and that longest wait does send its 5 in the fourth tick.

**What it did.** No parcel left in 100,000 ticks, and neither cart got an order. In every fourth tick both docks were overdue, and the plan swapped one parcel each way, at a score of 0. No wait passed 3, so `waits` gives no warning.

From backlogs of 5 and 0, none left either. Neither dock was ever overdue, as one parcel went back and forth. With belts at a rate of 3, from 5 and 0, none left in 1,000 ticks at longest waits of 0, 3 or 20, and all 5 left when the carts had no smallest load.

Each of these plans follows the rules for a single tick, and the proved bound on waits holds. It's README.md's promise that fails.

### For the owner to decide
These follow the rules as written, but could hurt a user. Each run is of 1,000 ticks. The four that NOTES.md lists as decided aren't repeated.

1. **A small queue further up a line can stop a cart for good.** A dock that holds 5 feeds a bay that holds 100, by a belt with a rate of 1. The bay's exit is a cart, in the same combination, and one parcel arrives a tick. Both queues stop at 5, so none is delivered and 990 are turned away. With no smallest load, 997 are delivered. README.md only warns about the capacities at the cart's own ends. With no capacities at all, 10 parcels at that dock end as 5 and 5, though they're more than a load.
2. **Items can circle for ever, even with no smallest loads.** A and B have belts each way at a rate of 3, and A has an exit at a rate of 1. Each of the three has its own combination. From backlogs of 3 and 0, a belt ran in every tick and nothing left, with or without longest waits of 0. README.md doesn't warn of this.
3. **A belt can take a cart's room for good.** A cart from A and a belt from B, at a rate of 5, both feed a bin that holds 10, whose exit has a rate of 10. All are in one combination, and in each tick 1 arrives at A and 5 at B. The cart never runs, though it has the greatest gain: A ends with 1,000 and B with 10. With no smallest load they end with 502 and 507. README.md doesn't warn of this either.
4. **A longest wait can make every load short** (the open question in NOTES.md). A cart feeds a bin that holds 10 and empties at a rate of 1, and one parcel arrives a tick. It makes 166 full trips with no longest wait, 249 short ones with a longest wait of 3, and 999 of a single parcel with one of 0. An overdue queue of 5 also sends a short cart though another combination's belt could serve it. The ticket gives a short load no order.
5. **A user can have the bound on debts or the bound on waits, but not always both.** A queue that's kept at its capacity of 5 has a longest wait of 3. Its exit has a rate of 1 and a unit cost of 100, against a limit of 1, and idleness is free. The debt ends at 24,000. With the cutoff that README.md advises, set at 20, it never passes 119, but the wait reaches 99 where its bound would be 3.
6. **`waits` hides a jam.** With that exit free but jammed, nothing leaves and the wait never passes 3. README.md says so.
7. **A restore that leaves out the waits can starve a queue, and is accepted.** With that exit free, and a changeover of 20, 997 are delivered. If the debts and the running combination alone are restored after every tick, none is. README.md warns of it.
