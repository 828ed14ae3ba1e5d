# Notes

## Open questions
- **Should a cutoff count the unit costs of a marked transfer?** The ticket has plans treat one as unlisted, but has the cutoff go by a combination's costs, with no word on marks. So it counts them, and a combination with a marked dear exit and a free one is barred. Leaving them out would keep the bounds on debts too.

## Rules that must always hold
1. The combination that I'm given is one that I allowed, and no allowed one scores higher, unless a shortest run or an overdue queue decides.
2. I'm never told to change over for a tie.
3. A tick's orders, taken together, never take more than a queue holds.
4. A tick's orders, taken together, never send a queue more than it can fit.
5. My debts follow what I report, to the unit, and not what was ordered. No overspending is forgotten.
6. A call that's refused changes nothing.
7. Within a combination, no transfer gets items or room that one with a greater gain could have used, apart from each overdue queue's one order. A transfer has no use for less than its smallest load.
8. A score is exact, and no combination is so costly that it stops me being given a better one.
9. If I keep to a cutoff (or bar more than it does), or my backlogs stay within capacities and no queue has a longest wait, and idleness is free and allowed, and I do no more than I'm told, then my overspending has a bound, however long I run.
10. In any network that I can describe, no budget pays for both starts and work. So staying in a combination never makes it dearer to start another.
11. A transfer or a combination is refused only if it would break rule 10, names a part that the network lacks, leads from a queue to itself, has a smallest load above its rate or lists a transfer twice.
12. I'm never told to leave an allowed combination before its shortest run is over, unless its score is too low to hold.
13. If I run what's chosen and report those backlogs before I change any mark, a queue's wait never passes its longest wait + N × S − 1, so long as some allowed combination could move an item from it in every tick, at a score that fits. N counts the queues with a longest wait, and S is the largest shortest run, or 1 if that's greater. Smallest loads don't change this.
14. No timing makes orders overdraw a queue, overfill one, or pass a rate.
15. No order is for less than its transfer's smallest load, unless it's an overdue queue's one order. Even then, none of the combination's transfers from that queue can make up its load at a positive gain, or at one that's as great as that order's.
16. A transfer that's left out for its load takes no items or room from any other, and adds nothing to the score.
17. A smallest load of 0 or 1 changes no plan.
18. An overdue queue's order never has a gain of 0 or less while another of the combination's transfers could move an item from it at a greater gain.
19. A marked transfer gets no order, and the other orders and the score are as if it weren't listed. So in the rules above, it can't move anything. Only I set or clear a mark.
20. A network with no loop empties, if every queue has a longest wait and a listed transfer from it, no rate or capacity is 0, gains and scores fit, everything is allowed, nothing arrives or is marked, and I carry out and report each plan.
21. A cutoff bars only the combinations that have a running, start or unit cost above 0 in a budget whose debt is above it.

## Other rules that a user would notice
The owner has decided these five:
- **Within a combination, transfers are served by gain,** after any overdue queues. If they compete both for a short source and for a nearly full destination, another split could score more (36 against 25, in tests/choice.tests), and a queue can starve (5 delivered a tick against 7, in tests/limits.tests). Listing the other splits as separate combinations lets the scheduler compare them.
- **A full queue counts for no more than its backlog.** So with no longest wait, it's never served if a tick's gain can't beat the changeover, and a line of ten queues that hold 5 each runs at half its rate (both in tests/limits.tests).
- **The network stops only if I list an empty combination.** Without one, the best combination runs even at a negative score, and its running costs can outrun a budget.
- **Debt deters, and doesn't ban.** If arrivals need more than a limit pays for, queues with no capacity grow until they outweigh any debt, and spending stays over the limit. README.md gives two ways to make the limit win.
- **A longest wait outranks a smallest load.** So an overdue queue's one order may be short.

The rest:
- The first combination to run pays its changeover and start costs, and so does one that follows a tick in which nothing ran.
- A queue may be reported as over its capacity. It's then sent nothing.
- A queue with no capacity may be sent enough to take its backlog past the largest Int. A capacity of `Int.max_value()` prevents that.
- Items that are ordered into a queue aren't sent on in the same tick, and items that are ordered out make no room in it.
- Transfers with equal gains are served in the order that their combination lists them.
- A report may have more than was ordered, or a transfer outside the combination that ran. All of it is charged.
- Two costs for the same budget add up, and so do two reports of the same transfer in one tick.
- A budget with no debt is free to spend. So a combination can keep running with nothing to move, in a tie with idleness, until its running costs make a debt.
- A queue with no longest wait has no limit on waiting. Its items wait, even in a full queue, for as long as a tick of moving them is worth no more than the changeover.
- A transfer that debt has priced out is just left out of a plan, however large its price. An overdue queue still uses it, unless its gain is below the smallest i128.
- A longest wait of 0 makes a queue overdue whenever it has items. Shortest runs of 0 and 1 hold nothing.
- A report with backlogs counts the waits of all queues, even those with no longest wait.
- An item has left a queue if any transfer from it is reported with an amount above 0, even one outside the combination that ran.
- A report is never refused for a score. An order from an overdue queue ends its wait even if that plan's score wouldn't fit.
- An allowed combination that gains more than an i128 holds gets a choice refused, even during another's shortest run.
- A restore may give the run length without the waits, or the waits without it. Its older reasons for refusal come first, then the count of waits, and then the run length.
- A combination whose transfers are all marked is still allowed. It keeps its costs, its shortest run and its ties.
- A cutoff goes by the costs that a combination lists. So it counts the start costs of one that's already running, and the unit costs of a transfer that would get no order.
- Clearing the mark of an unknown transfer is refused, as marking one is.
- Each combination's plan serves an overdue queue by its own transfers. So a short load can win on score against another combination's full one.
