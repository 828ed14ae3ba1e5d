// The lemmas about sums that bounds.stet and debts.stet need.

part of backpressure

proof fn price_is_bounded(scheduler: Scheduler, costs: [Cost]) {
  claim price_of(scheduler, costs) <= Int.max_value() * costs.sum(cost => cost.amount)
}

proof fn relief_is_bounded(
  network: Network,
  weight: Weight,
  ceilings: [Amount],
  ids: [TransferId],
) {
  require every ceiling in ceilings { weight * ceiling <= Int.max_value() }

  claim most_relief(network, weight, ceilings, ids)
    <= Int.max_value() * ids.sum(id => most_moved(network, ceilings, id))

  if ids.last() is some(id) {
    relief_is_bounded(network, weight, ceilings, ids[..ids.size - 1])
    mul_monotonic(
      most_pressure(network, weight, ceilings, id),
      Int.max_value(),
      most_moved(network, ceilings, id),
    )
  }
}

// The orders' gains, with one budget's price added back, are no more than the pressure relieved.
proof fn benefit_is_bounded(
  scheduler: Scheduler,
  backlogs: [Amount],
  ceilings: [Amount],
  combination: Combination,
  orders: [Move],
  b: Int,
) {
  require are_right_orders(scheduler, backlogs, unjammed(scheduler, combination), orders)
  require stays_within(backlogs, ceilings)

  spec network = scheduler.network
  spec listed = combination.transfers
  spec weight = scheduler.pressure_weight
  spec debt = debt_of(scheduler, b)

  claim benefit_of(scheduler, backlogs, orders)
      + debt * orders.sum(move => move_spending(network, move, b))
    <= most_relief(network, weight, ceilings, listed)

  gains_come_from_pressure(scheduler, backlogs, ceilings, orders, b)
  total_is_bounded(
    orders,
    listed,
    id => most_moved(network, ceilings, id),
    id => most_pressure(network, weight, ceilings, id),
  )
}

proof fn gains_come_from_pressure(
  scheduler: Scheduler,
  backlogs: [Amount],
  ceilings: [Amount],
  orders: [Move],
  b: Int,
) {
  require stays_within(backlogs, ceilings)

  spec network = scheduler.network
  spec weight = scheduler.pressure_weight
  spec debt = debt_of(scheduler, b)

  claim benefit_of(scheduler, backlogs, orders)
      + debt * orders.sum(move => move_spending(network, move, b))
    <= orders.sum(order => order.amount * most_pressure(network, weight, ceilings, order.transfer))

  if orders.last() is some(last) {
    gains_come_from_pressure(scheduler, backlogs, ceilings, orders[..orders.size - 1], b)
    if network.transfers.get(Int(last.transfer)) is some(transfer) {
      price_covers_budget(scheduler, transfer.unit_costs, b)
    }
  }
}

proof fn price_covers_budget(scheduler: Scheduler, costs: [Cost], b: Int) {
  claim debt_of(scheduler, b) * cost_to(b, costs) <= price_of(scheduler, costs)
}

proof fn spending_is_bounded(
  scheduler: Scheduler,
  backlogs: [Amount],
  ceilings: [Amount],
  combination: Combination,
  orders: [Move],
  b: Int,
) {
  require are_right_orders(scheduler, backlogs, unjammed(scheduler, combination), orders)
  require stays_within(backlogs, ceilings)

  spec network = scheduler.network
  spec listed = combination.transfers

  claim orders.sum(move => move_spending(network, move, b))
    <= listed.sum(id => most_moved(network, ceilings, id) * unit_cost(network, id, b))

  total_is_bounded(
    orders,
    listed,
    id => most_moved(network, ceilings, id),
    id => unit_cost(network, id, b),
  )
}

proof fn fewer_moves_spend_less(network: Network, moved: [Move], orders: [Move], b: Int) {
  require every id: TransferId { moved_by(moved, id) <= moved_by(orders, id) }

  claim moved.sum(move => move_spending(network, move, b))
    <= orders.sum(move => move_spending(network, move, b))

  decreases moved.size

  if moved.last() is some(last) {
    id = last.transfer
    spending_splits(network, moved, id, b)
    spending_splits(network, orders, id, b)
    fewer_moves_spend_less(network, apart_from(moved, id), apart_from(orders, id), b)
  }
}

// One transfer's moves can be counted apart from the rest.
proof fn spending_splits(network: Network, moves: [Move], id: TransferId, b: Int) {
  claim moves.sum(move => move_spending(network, move, b))
    == moved_by(moves, id) * unit_cost(network, id, b)
      + apart_from(moves, id).sum(move => move_spending(network, move, b))
  claim every other: TransferId {
    moved_by(apart_from(moves, id), other) == if other == id { 0 } else { moved_by(moves, other) }
  }
}

spec fn apart_from(moves: [Move], id: TransferId) -> [Move] {
  moves.filter(move => move.transfer != id)
}

// Orders for different ones of the listed transfers are worth no more than all of those at their
// most.
proof fn total_is_bounded(
  orders: [Move],
  listed: [TransferId],
  most: fn(TransferId) -> Int,
  worth: fn(TransferId) -> Int,
) {
  require every id in listed { most(id) >= 0 and worth(id) >= 0 }
  require every i, order in orders {
    listed.has(order.transfer)
      and order.amount <= most(order.transfer)
      and every j in 0..i { orders[j].transfer != order.transfer }
  }

  claim orders.sum(order => order.amount * worth(order.transfer))
    <= listed.sum(id => most(id) * worth(id))

  if orders.last() is some(last) {
    at = position_in(listed, last.transfer)
    total_is_bounded(orders[..orders.size - 1], listed.without(at), most, worth)
  }
}

proof fn staying_spends_only_on_work(
  before: Scheduler,
  ran: CombinationId?,
  moved: [Move],
  budget: BudgetId,
) {
  require ran is none or ran == before.running
  require not pays_for_work(before.network.transfers, before.network.combinations, budget)

  claim spending(before, ran, moved, Int(budget)) == 0
}
