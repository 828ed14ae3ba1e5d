// The lemmas about the order of serving that serving.stet and choice.stet need.

part of backpressure

// Filling a transfer in its turn keeps the orders in rank, and undoes nothing that was settled.
proof fn fill_keeps_rank(
  scheduler: Scheduler,
  backlogs: [Amount],
  listed: [TransferId],
  earlier: [Move],
  orders: [Move],
  id: TransferId,
) {
  require is_served_by_rank(scheduler, backlogs, listed, earlier)
  require orders == earlier or has_its_turn(scheduler, backlogs, listed, earlier, id)
  require adds_at_most(earlier, orders, id), is_saturated(scheduler.network, backlogs, orders, id)

  claim is_served_by_rank(scheduler, backlogs, listed, orders)
  claim every other: TransferId {
    if is_saturated(scheduler.network, backlogs, earlier, other) {
      is_saturated(scheduler.network, backlogs, orders, other)
    }
  }

  claim every other: TransferId {
    if is_urgent(scheduler, backlogs, orders, other) {
      is_urgent(scheduler, backlogs, earlier, other)
    }
  }
}

proof fn orders_stay_saturated(
  scheduler: Scheduler,
  backlogs: [Amount],
  listed: [TransferId],
  orders: [Move],
) {
  require is_served_by_rank(scheduler, backlogs, listed, orders)

  claim every order in orders {
    is_saturated(scheduler.network, backlogs, orders, order.transfer)
  }
}

// No order is from a later queue than the first is.
proof fn first_order_is_latest(
  scheduler: Scheduler,
  backlogs: [Amount],
  listed: [TransferId],
  orders: [Move],
  at: Int,
) {
  require are_right_orders(scheduler, backlogs, listed, orders), 0 <= at < orders.size

  claim lateness_behind(scheduler, backlogs, orders[at])
    <= lateness_behind(scheduler, backlogs, orders[0])

  id = orders[at].transfer
  prove not is_saturated(scheduler.network, backlogs, orders[..0], id)
  prove has_its_turn(scheduler, backlogs, listed, orders[..0], orders[0].transfer)
}
