// The most that a combination can gain or spend, and what follows from that. These are only for
// proofs. A queue's ceiling is a backlog that it's never reported above, such as its capacity.

part of backpressure

// No debt, however large, gets a plan refused if the network's own numbers are of a sane size.
pub proof fn debts_alone_are_never_too_large(
  scheduler: Scheduler,
  backlogs: [Amount],
  id: CombinationId,
) {
  require Int(id) < scheduler.network.combinations.size

  spec network = scheduler.network
  spec combination = network.combinations[id]

  require every backlog in backlogs { scheduler.pressure_weight * backlog <= Int.max_value() }
  require combination.transfers.sum(transfer => most_moved(network, backlogs, transfer))
    <= Int.max_value()
  require combination.running_costs.sum(cost => cost.amount) <= Int.max_value()
  require combination.start_costs.sum(cost => cost.amount) <= Int.max_value()

  claim not is_too_large(scheduler, backlogs, id)

  price_is_bounded(scheduler, combination.running_costs)
  price_is_bounded(scheduler, combination.start_costs)
  prove every orders: List<Move> {
    if are_right_orders(scheduler, backlogs, combination.transfers, orders) {
      benefit_of(scheduler, backlogs, orders) <= i128.max_value()
    }
  } by {
    benefit_is_bounded(scheduler, backlogs, backlogs, combination.transfers, orders)
    relief_is_bounded(network, scheduler.pressure_weight, backlogs, combination.transfers)
  }
}

// The most pressure that some transfers can relieve in a tick.
pub spec fn most_relief(
  network: Network,
  weight: Weight,
  ceilings: [Amount],
  ids: [TransferId],
) -> Int {
  ids.sum(id => most_moved(network, ceilings, id) * most_pressure(network, weight, ceilings, id))
}

spec fn most_moved(network: Network, ceilings: [Amount], id: TransferId) -> Int {
  claim result >= 0

  transfer = network.transfers.get(Int(id)) else return 0
  min(transfer.rate, backlog_of(ceilings, transfer.from))
}

spec fn most_pressure(network: Network, weight: Weight, ceilings: [Amount], id: TransferId) -> Int {
  claim result >= 0

  transfer = network.transfers.get(Int(id)) else return 0
  weight * backlog_of(ceilings, transfer.from)
}

pub spec fn stays_within(backlogs: [Amount], ceilings: [Amount]) -> Bool {
  backlogs.size == ceilings.size and every queue, backlog in backlogs { backlog <= ceilings[queue] }
}
