# Notes

## Rules that must always hold
1. The combination that I'm given is one that I allowed, and no allowed one scores higher, unless a shortest run or an overdue queue decides. I'm never told to change over for a tie.
2. I'm never told to leave an allowed combination before its shortest run is over, unless its score is too low to fit.
3. A score is exact, and no combination is so costly that it stops me being given a better one.
4. With any timing, a tick's orders together never take more than a queue holds, send a queue more than it can fit, or pass a rate.
5. Within a combination, no transfer gets items or room that one with a greater gain could have used, apart from each overdue queue's one order. That order never has a gain of 0 or less while another of the combination's transfers could move an item from its queue at a greater gain.
6. A transfer has no use for less than its smallest load, and no order is for less, unless it's an overdue queue's one order. Even then, none of the combination's transfers from that queue can make up its load at a positive gain, or at one that's as great as that order's. A smallest load of 0 or 1 changes no plan.
7. A transfer that's marked, or left out for its load, gets no order, and the other orders and the score are as if it weren't listed. So in these rules, a marked transfer can't move anything. Only I set or clear a mark.
8. My debts follow what I report, to the unit, and not what was ordered. No overspending is forgotten.
9. My overspending has a bound, however long I run, if idleness is free and allowed and I do no more than I'm told. I must also keep to a cutoff (or bar more than it does), or else keep my backlogs within capacities and give no queue a longest wait.
10. A cutoff bars just the combinations that have a running, start or unit cost above 0 in a budget whose debt is above it. It counts a marked transfer's unit costs.
11. In any network that I can describe, no budget pays for both starts and work. So staying in a combination never makes it dearer to start another.
12. If I run what's chosen and report those backlogs before I change any mark, a queue's wait never passes its longest wait + N × S − 1, so long as some allowed combination could move an item from it in every tick, at a gain and a score that fit. N counts the queues with a longest wait, and S is the largest shortest run, or 1 if that's greater.
13. A network with no loop empties, if every queue has a longest wait and a listed transfer from it, no rate or capacity is 0, gains and scores fit, everything is allowed, nothing arrives or is marked, and I carry out and report each plan.
14. A call that's refused changes nothing.
15. A transfer or a combination is refused only if it would break rule 11, names a part that the network lacks, leads from a queue to itself, has a smallest load above its rate or lists a transfer twice.

## Other rules that a user would notice
- The first combination to run pays its changeover and start costs, and so does one that follows a tick in which nothing ran.
- A queue may be reported as over its capacity. It's then sent nothing.
- A queue with no capacity may be sent enough to take its backlog past the largest Int. A capacity of `Int.max_value()` prevents that.
- Items that are ordered into a queue aren't sent on in the same tick, and items that are ordered out make no room in it.
- A report may have more than was ordered, or a transfer outside the combination that ran. All of it is charged, and any amount above 0 counts as an item leaving its queue.
- Two costs for the same budget add up, and so do two reports of the same transfer in one tick.
- A budget with no debt is free to spend. So a combination can keep running with nothing to move, in a tie with idleness, until its running costs make a debt.
- A report is never refused for a score. An order from an overdue queue ends its wait even if that plan's score wouldn't fit.
- An allowed combination that gains more than an i128 holds gets a choice refused, even during another's shortest run.
- A restore may give the run length without the waits, or the waits without it. If it has several faults, the count of debts is named first, then an unknown combination, the count of waits, and the run length.
- A combination whose transfers are all marked can be chosen, with its costs, its shortest run and its place in a tie.
- A cutoff counts the start costs of a combination that's already running, and the unit costs of a transfer that would get no order.
- Each combination's plan serves an overdue queue by its own transfers. So a short load can win on score against another combination's full one.
