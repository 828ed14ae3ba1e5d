// Decides how much each transfer should move, when they may share sources and destinations.

part of backpressure

// The orders so far, and their totals for each queue. Those are Maps so that the work depends on
// the combination's size, and not the network's.
type Draft {
  orders: List<Move> = [],
  taken: Map<QueueId, Amount> = Map(),
  sent: Map<QueueId, Amount> = Map(),
}

// Gives a transfer as much as it can still move, or nothing if that's short of its smallest load
// and mustn't be. Only the observed backlogs count: an item that's due to arrive can't be sent on,
// and one that's due to leave makes no room. So the orders are safe in any sequence, and if any of
// them fall short.
fn Draft.fill(
  edit self,
  network: Network,
  backlogs: [Amount],
  id: TransferId,
  may_be_short: Bool = false,
) {
  proved require backlogs.size == network.queues.size and Int(id) < network.transfers.size
  proved require is_sound_draft(network, backlogs, self)
  proved require every order in @orders { order.transfer != id }

  claim is_sound_draft(network, backlogs, self)
  claim if is_short(network, backlogs, old @orders, id) and not may_be_short {
    @orders == old @orders
  } else {
    is_saturated(network, backlogs, @orders, id)
  }

  claim adds_at_most(old @orders, @orders, id)
  claim if is_saturated(network, backlogs, old @orders, id) { @orders == old @orders }

  transfer = network.transfers[id]
  least = if may_be_short { 1 } else { max(transfer.smallest_load, 1) }
  already_taken = @taken.get(transfer.from) else 0
  var amount: Int = min(transfer.rate, backlogs[Int(transfer.from)] - already_taken)
  if transfer.to is some(to) and network.queues[to].capacity is some(capacity) {
    already_sent = @sent.get(to) else 0
    room = max(capacity - backlogs[Int(to)], 0)  // A queue may be seen to be over its capacity.
    amount = min(amount, room - already_sent)
    if amount >= least { @sent[to] = already_sent + amount }
  }

  if amount < least { return }
  @taken[transfer.from] = already_taken + amount
  @orders.push(Move { transfer: id, amount })
}

// The orders are the earlier ones, and perhaps one more for the transfer.
spec fn adds_at_most(earlier: [Move], orders: [Move], id: TransferId) -> Bool {
  orders == earlier
    or (orders.last() is some(last)
      and orders == earlier + [last]
      and last.transfer == id
      and last.amount > 0)
}

// The orders are safe, and the totals are theirs.
spec fn is_sound_draft(network: Network, backlogs: [Amount], draft: Draft) -> Bool {
  never_overdraws(network, backlogs, draft.orders)
    and never_overfills(network, backlogs, draft.orders)
    and keeps_to_rates(network, draft.orders)
    and (every queue: QueueId {
      (draft.taken.get(queue) else 0) == taken_from(network, draft.orders, queue)
    })
    and every queue: QueueId {
      if capacity_of(network, queue) is not none {
        (draft.sent.get(queue) else 0) == sent_to(network, draft.orders, queue)
      }
    }
}

pub spec fn never_overdraws(network: Network, backlogs: [Amount], orders: [Move]) -> Bool {
  every queue: QueueId {
    taken_from(network, orders, queue) <= backlog_of(backlogs, queue)
  }
}

pub spec fn never_overfills(network: Network, backlogs: [Amount], orders: [Move]) -> Bool {
  every queue: QueueId {
    if capacity_of(network, queue) is some(capacity) {
      sent = sent_to(network, orders, queue)
      sent == 0 or backlog_of(backlogs, queue) + sent <= capacity
    }
  }
}

// No transfer has two orders, or one for more than its rate.
pub spec fn keeps_to_rates(network: Network, orders: [Move]) -> Bool {
  every i, order in orders {
    network.transfers.get(Int(order.transfer)) is some(transfer)
      and order.amount <= transfer.rate
      and every j in 0..i { orders[j].transfer != order.transfer }
  }
}

// The transfer couldn't move one more item: it's at its rate, or the orders empty its source, or
// they fill its destination.
pub spec fn is_saturated(
  network: Network,
  backlogs: [Amount],
  orders: [Move],
  id: TransferId,
) -> Bool {
  transfer = network.transfers.get(Int(id)) else return false
  moved_by(orders, id) >= transfer.rate
    or taken_from(network, orders, transfer.from) >= backlog_of(backlogs, transfer.from)
    or (transfer.to is some(to)
      and capacity_of(network, to) is some(capacity)
      and backlog_of(backlogs, to) + sent_to(network, orders, to) >= capacity)
}

// The orders leave fewer items, or less room, than the transfer's smallest load.
pub spec fn is_short(network: Network, backlogs: [Amount], orders: [Move], id: TransferId) -> Bool {
  transfer = network.transfers.get(Int(id)) else return false
  load = transfer.smallest_load
  load > 0
    and (backlog_of(backlogs, transfer.from) - taken_from(network, orders, transfer.from) < load
      or (transfer.to is some(to)
        and capacity_of(network, to) is some(capacity)
        and capacity - backlog_of(backlogs, to) - sent_to(network, orders, to) < load))
}

spec fn moved_by(moves: [Move], id: TransferId) -> Int {
  claim result >= 0

  moves.sum(move => if move.transfer == id { move.amount } else { 0 })
}

spec fn taken_from(network: Network, orders: [Move], queue: QueueId) -> Int {
  claim result >= 0

  orders.sum(order => if source_of(network, order.transfer) == queue { order.amount } else { 0 })
}

spec fn sent_to(network: Network, orders: [Move], queue: QueueId) -> Int {
  claim result >= 0

  orders.sum(order => {
    if destination_of(network, order.transfer) == queue { order.amount } else { 0 }
  })
}
