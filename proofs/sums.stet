// The lemmas about sums that bounds.stet needs.

part of backpressure

proof fn price_is_bounded(scheduler: Scheduler, costs: [Cost]) {
  claim price_of(scheduler, costs) <= Int.max_value() * costs.sum(cost => cost.amount)
}

proof fn relief_is_bounded(
  network: Network,
  weight: Weight,
  ceilings: [Amount],
  ids: [TransferId],
) {
  require every ceiling in ceilings { weight * ceiling <= Int.max_value() }

  claim most_relief(network, weight, ceilings, ids)
    <= Int.max_value() * ids.sum(id => most_moved(network, ceilings, id))

  if ids.last() is some(id) {
    relief_is_bounded(network, weight, ceilings, ids[..ids.size - 1])
    mul_monotonic(
      most_pressure(network, weight, ceilings, id),
      Int.max_value(),
      most_moved(network, ceilings, id),
    )
  }
}

proof fn benefit_is_bounded(
  scheduler: Scheduler,
  backlogs: [Amount],
  ceilings: [Amount],
  listed: [TransferId],
  orders: [Move],
) {
  require are_right_orders(scheduler, backlogs, listed, orders), stays_within(backlogs, ceilings)

  spec network = scheduler.network
  spec weight = scheduler.pressure_weight

  claim benefit_of(scheduler, backlogs, orders) <= most_relief(network, weight, ceilings, listed)

  orders_are_bounded(network, backlogs, ceilings, orders)
  prove every order in orders {
    order.amount * gain_of(scheduler, backlogs, order.transfer)
      <= order.amount * most_pressure(network, weight, ceilings, order.transfer)
  } by {
    mul_monotonic(
      gain_of(scheduler, backlogs, order.transfer),
      most_pressure(network, weight, ceilings, order.transfer),
      order.amount,
    )
  }

  total_is_bounded(
    orders,
    listed,
    id => most_moved(network, ceilings, id),
    id => most_pressure(network, weight, ceilings, id),
  )
}

proof fn orders_are_bounded(
  network: Network,
  backlogs: [Amount],
  ceilings: [Amount],
  orders: [Move],
) {
  require never_overdraws(network, backlogs, orders), keeps_to_rates(network, orders)
  require stays_within(backlogs, ceilings)

  claim every order in orders {
    order.amount <= most_moved(network, ceilings, order.transfer)
  } by {
    prove order.amount <= taken_from(network, orders, network.transfers[order.transfer].from)
  }
}

// Orders for different ones of the listed transfers are worth no more than all of those at their
// most.
proof fn total_is_bounded(
  orders: [Move],
  listed: [TransferId],
  most: fn(TransferId) -> Int,
  worth: fn(TransferId) -> Int,
) {
  require every id in listed { most(id) >= 0 and worth(id) >= 0 }
  require every i, order in orders {
    listed.has(order.transfer)
      and order.amount <= most(order.transfer)
      and every j in 0..i { orders[j].transfer != order.transfer }
  }

  claim orders.sum(order => order.amount * worth(order.transfer))
    <= listed.sum(id => most(id) * worth(id))

  if orders.last() is some(last) {
    at = position_in(listed, last.transfer)
    total_is_bounded(orders[..orders.size - 1], listed.without(at), most, worth)
    sum_without(listed, at, id => most(id) * worth(id))
    mul_monotonic(last.amount, most(last.transfer), worth(last.transfer))
  }
}
