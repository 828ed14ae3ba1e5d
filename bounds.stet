// The most that a combination can gain or spend, and what follows from that. These are only for
// proofs. A queue's ceiling is a backlog that it's never reported above, such as its capacity.

part of backpressure

// No debt, however large, gets a plan refused if the network's own numbers are of a sane size,
// and no overdue queue has to be served at a loss.
pub proof fn debts_alone_are_never_too_large(
  scheduler: Scheduler,
  backlogs: [Amount],
  id: CombinationId,
) {
  require Int(id) < scheduler.network.combinations.size

  spec network = scheduler.network
  spec combination = network.combinations[id]

  require every queue: QueueId { not is_overdue(scheduler, backlogs, queue) }
  require every backlog in backlogs { scheduler.pressure_weight * backlog <= Int.max_value() }
  require combination.transfers.sum(transfer => most_moved(network, backlogs, transfer))
    <= Int.max_value()
  require combination.running_costs.sum(cost => cost.amount) <= Int.max_value()
  require combination.start_costs.sum(cost => cost.amount) <= Int.max_value()

  claim not is_too_large(scheduler, backlogs, id)

  // The two prices and the benefit are each at most the square of the largest Int.
  price_is_bounded(scheduler, combination.running_costs)
  price_is_bounded(scheduler, combination.start_costs)  // Even both prices together fit.
  prove every orders: List<Move> {
    if are_right_orders(scheduler, backlogs, unjammed(scheduler, combination), orders) {
      0 <= benefit_of(scheduler, backlogs, orders) <= i128.max_value()
    }
  } by {
    benefit_is_bounded(scheduler, backlogs, backlogs, combination, orders, 0)
    relief_is_bounded(network, scheduler.pressure_weight, backlogs, combination.transfers)
  }
}

// A plan that doesn't run at a loss spends less as the debt grows, and in the end nothing.
pub proof fn debt_curbs_spending(
  scheduler: Scheduler,
  backlogs: [Amount],
  ceilings: [Amount],
  plan: Plan,
  ran: CombinationId?,
  moved: [Move],
  b: Size,
) {
  require is_right_plan(scheduler, backlogs, plan), plan.score >= 0, keeps_to(plan, ran, moved)
  require stays_within(backlogs, ceilings), b < scheduler.debts.size

  spec network = scheduler.network
  spec combination = network.combinations[plan.combination]
  spec spent = spending(scheduler, ran, moved, b)
  spec debt = scheduler.debts[b]

  claim 0 <= spent <= most_spending(network, ceilings, combination, b)
  claim debt * spent
    <= most_relief(network, scheduler.pressure_weight, ceilings, combination.transfers)
  claim if debt > stopping_debt(network, scheduler.pressure_weight, ceilings, combination, b) {
    spent == 0
  }

  fixed = fixed_spending(scheduler, plan.combination, b)
  fewer_moves_spend_less(network, moved, plan.orders, b)
  spending_is_bounded(scheduler, backlogs, ceilings, combination, plan.orders, b)
  price_covers_budget(scheduler, combination.running_costs, b)
  price_covers_budget(scheduler, combination.start_costs, b)

  // The score has paid for all that the plan spends, at the price of the debt.
  prove debt * fixed <= charges_of(scheduler, plan.combination)
  benefit_is_bounded(scheduler, backlogs, ceilings, combination, plan.orders, b)
}

// With no queue overdue, only a combination's running costs can go on being spent at a loss.
pub proof fn debt_curbs_a_shortest_run(
  scheduler: Scheduler,
  backlogs: [Amount],
  ceilings: [Amount],
  plan: Plan,
  ran: CombinationId?,
  moved: [Move],
  b: Size,
) {
  require is_right_plan(scheduler, backlogs, plan), keeps_to(plan, ran, moved)
  require scheduler.running == plan.combination, not any_longest_wait(scheduler.network.queues)
  require stays_within(backlogs, ceilings), b < scheduler.debts.size

  spec network = scheduler.network
  spec combination = network.combinations[plan.combination]

  claim has_running_cost(combination, b)
    or scheduler.debts[b]
      <= stopping_debt(network, scheduler.pressure_weight, ceilings, combination, b)
    or spending(scheduler, ran, moved, b) == 0

  prove every order in plan.orders { gain_of(scheduler, backlogs, order.transfer) > 0 }
  fewer_moves_spend_less(network, moved, plan.orders, b)
  benefit_is_bounded(scheduler, backlogs, ceilings, combination, plan.orders, b)
}

// Even a plan that runs at a loss spends no more than its combination's dearest tick.
pub proof fn no_tick_is_dearer(
  scheduler: Scheduler,
  backlogs: [Amount],
  ceilings: [Amount],
  plan: Plan,
  ran: CombinationId?,
  moved: [Move],
  b: Size,
) {
  require is_right_plan(scheduler, backlogs, plan), keeps_to(plan, ran, moved)
  require stays_within(backlogs, ceilings)

  spec network = scheduler.network
  spec combination = network.combinations[plan.combination]
  spec spent = spending(scheduler, ran, moved, b)

  claim 0 <= spent <= most_spending(network, ceilings, combination, b)
  claim if ran is not none and has_running_cost(combination, b) { spent > 0 }

  fewer_moves_spend_less(network, moved, plan.orders, b)
  spending_is_bounded(scheduler, backlogs, ceilings, combination, plan.orders, b)
}

pub spec fn has_running_cost(combination: Combination, b: Int) -> Bool {
  spends(combination.running_costs, b)
}

// The report is of the plan's combination or of none, and no transfer moved more than was ordered.
pub spec fn keeps_to(plan: Plan, ran: CombinationId?, moved: [Move]) -> Bool {
  (ran is none or ran == plan.combination)
    and every id: TransferId { moved_by(moved, id) <= moved_by(plan.orders, id) }
}

// Above this debt, a combination can't spend any of the budget except at a loss.
pub spec fn stopping_debt(
  network: Network,
  weight: Weight,
  ceilings: [Amount],
  combination: Combination,
  b: Int,
) -> Int {
  most_relief(network, weight, ceilings, combination.transfers)
    / max(cost_to(b, combination.running_costs), 1)
}

// The most that a combination's orders can spend of one budget in a tick.
pub spec fn most_spending(
  network: Network,
  ceilings: [Amount],
  combination: Combination,
  b: Int,
) -> Int {
  cost_to(b, combination.running_costs)
    + cost_to(b, combination.start_costs)
    + combination.transfers.sum(id => most_moved(network, ceilings, id) * unit_cost(network, id, b))
}

// What a combination spends of one budget in a tick in which it starts, and every transfer moves at
// its full rate.
pub spec fn full_rate_spending(network: Network, combination: Combination, b: Int) -> Int {
  cost_to(b, combination.running_costs)
    + cost_to(b, combination.start_costs)
    + combination.transfers.sum(id => rate_of(network, id) * unit_cost(network, id, b))
}

// The most pressure that some transfers can relieve in a tick.
pub spec fn most_relief(
  network: Network,
  weight: Weight,
  ceilings: [Amount],
  ids: [TransferId],
) -> Int {
  ids.sum(id => most_moved(network, ceilings, id) * most_pressure(network, weight, ceilings, id))
}

spec fn most_moved(network: Network, ceilings: [Amount], id: TransferId) -> Int {
  claim result >= 0

  transfer = network.transfers.get(Int(id)) else return 0
  min(transfer.rate, backlog_of(ceilings, transfer.from))
}

spec fn most_pressure(network: Network, weight: Weight, ceilings: [Amount], id: TransferId) -> Int {
  claim result >= 0

  transfer = network.transfers.get(Int(id)) else return 0
  weight * backlog_of(ceilings, transfer.from)
}

pub spec fn stays_within(backlogs: [Amount], ceilings: [Amount]) -> Bool {
  backlogs.size == ceilings.size and every queue, backlog in backlogs { backlog <= ceilings[queue] }
}
