// Decides how much each transfer should move, when they may share sources and destinations.

part of backpressure

// Gives each transfer in turn as much as it can still move. Only the observed backlogs count: an
// item that's due to arrive can't be sent on, and one that's due to leave makes no room. So the
// orders are safe in any sequence, and if any of them fall short.
fn fill_orders(network: Network, backlogs: [Amount], ids: [TransferId]) -> List<Move> {
  proved require backlogs.size == network.queues.size
  proved require are_sound_ids(ids, network.transfers.size)

  claim never_overdraws(network, backlogs, result) and never_overfills(network, backlogs, result)
  claim every order in result { ids.has(order.transfer) and order.amount > 0 }
  claim keeps_to_rates(network, result)
  claim every id in ids { is_saturated(network, backlogs, result, id) }
  claim every i, order in result {
    is_saturated(network, backlogs, result[..i + 1], order.transfer)
  }

  claim every i, order in result {
    every id in ids[..position_in(ids, order.transfer)] {
      is_saturated(network, backlogs, result[..i], id)
    }
  }

  // These are Maps so that the work depends on the combination's size, and not the network's.
  var taken = Map<QueueId, Amount>(), sent = Map<QueueId, Amount>(), orders = List<Move>()
  for at, id in ids {
    invariant every queue: QueueId {
      (taken.get(queue) else 0) == taken_from(network, orders, queue)
    }

    invariant every queue: QueueId {
      if capacity_of(network, queue) is not none {
        (sent.get(queue) else 0) == sent_to(network, orders, queue)
      }
    }

    invariant never_overdraws(network, backlogs, orders)
      and never_overfills(network, backlogs, orders)
    invariant every order in orders { ids[..at].has(order.transfer) and order.amount > 0 }
    invariant keeps_to_rates(network, orders)
    invariant every done in ids[..at] { is_saturated(network, backlogs, orders, done) }
    invariant every i, order in orders {
      is_saturated(network, backlogs, orders[..i + 1], order.transfer)
    }

    invariant every i, order in orders {
      every done in ids[..position_in(ids, order.transfer)] {
        is_saturated(network, backlogs, orders[..i], done)
      }
    }

    prove position_in(ids, id) == at

    transfer = network.transfers[id]
    already_taken = taken.get(transfer.from) else 0
    var amount: Int = min(transfer.rate, backlogs[Int(transfer.from)] - already_taken)
    if transfer.to is some(to) and network.queues[to].capacity is some(capacity) {
      already_sent = sent.get(to) else 0
      room = max(capacity - backlogs[Int(to)], 0)  // A queue may be seen to be over its capacity.
      amount = min(amount, room - already_sent)
      sent[to] = already_sent + amount
    }

    if amount == 0 { continue }
    taken[transfer.from] = already_taken + amount
    orders.push(Move { transfer: id, amount })
  }

  orders
}

pub spec fn never_overdraws(network: Network, backlogs: [Amount], orders: [Move]) -> Bool {
  every queue: QueueId {
    taken_from(network, orders, queue) <= backlog_of(backlogs, queue)
  }
}

pub spec fn never_overfills(network: Network, backlogs: [Amount], orders: [Move]) -> Bool {
  every queue: QueueId {
    if capacity_of(network, queue) is some(capacity) {
      sent = sent_to(network, orders, queue)
      sent == 0 or backlog_of(backlogs, queue) + sent <= capacity
    }
  }
}

// No transfer has two orders, or one for more than its rate.
pub spec fn keeps_to_rates(network: Network, orders: [Move]) -> Bool {
  every i, order in orders {
    network.transfers.get(Int(order.transfer)) is some(transfer)
      and order.amount <= transfer.rate
      and every j in 0..i { orders[j].transfer != order.transfer }
  }
}

// The transfer couldn't move one more item: it's at its rate, or the orders empty its source, or
// they fill its destination.
pub spec fn is_saturated(
  network: Network,
  backlogs: [Amount],
  orders: [Move],
  id: TransferId,
) -> Bool {
  transfer = network.transfers.get(Int(id)) else return false
  moved_by(orders, id) >= transfer.rate
    or taken_from(network, orders, transfer.from) >= backlog_of(backlogs, transfer.from)
    or (transfer.to is some(to)
      and capacity_of(network, to) is some(capacity)
      and backlog_of(backlogs, to) + sent_to(network, orders, to) >= capacity)
}

spec fn moved_by(moves: [Move], id: TransferId) -> Int {
  claim result >= 0

  moves.sum(move => if move.transfer == id { move.amount } else { 0 })
}

spec fn taken_from(network: Network, orders: [Move], queue: QueueId) -> Int {
  claim result >= 0

  orders.sum(
    order => if network.transfers.get(Int(order.transfer)) is some(transfer)
        and transfer.from == queue {
      order.amount
    } else {
      0
    }
  )
}

spec fn sent_to(network: Network, orders: [Move], queue: QueueId) -> Int {
  claim result >= 0

  orders.sum(
    order => if network.transfers.get(Int(order.transfer)) is some(transfer)
        and transfer.to == queue {
      order.amount
    } else {
      0
    }
  )
}

spec fn position_in(ids: [TransferId], id: TransferId) -> Int { ids.find(id) else ids.size }

spec fn backlog_of(backlogs: [Amount], queue: QueueId) -> Int { backlogs.get(Int(queue)) else 0 }

spec fn capacity_of(network: Network, queue: QueueId) -> Amount? {
  (try network.queues.get(Int(queue))).capacity
}
