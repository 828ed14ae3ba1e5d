// Shows that a network with no loop empties. Every order brings items nearer an exit, and there
// can only be so many ticks in a row with no order.

part of backpressure

// Each queue has a height of at least 1, and every transfer leads to a lower one or out. A network
// can be given such heights just when it has no loop, and no more queues than there are ids.
pub spec fn runs_downhill(network: Network, heights: [Amount]) -> Bool {
  heights.size == network.queues.size <= 1 << 32
    and (every height in heights { height >= 1 })
    and every transfer in network.transfers {
      if transfer.to is some(to) { heights[Int(to)] < heights[Int(transfer.from)] }
    }
}

// Every queue has a longest wait of at most `patience` and a listed transfer from it, and no rate
// or capacity is 0.
pub spec fn has_no_dead_end(network: Network, patience: Int) -> Bool {
  (every queue in network.queues {
    queue.capacity != 0 and queue.longest_wait is some(ticks) and ticks <= patience
  })
    and (every transfer in network.transfers { transfer.rate > 0 })
    and every queue: QueueId {
      if Int(queue) < network.queues.size {
        any id: CombinationId { lists_a_way_from(network, id, queue) }
      }
    }
}

spec fn lists_a_way_from(network: Network, id: CombinationId, queue: QueueId) -> Bool {
  combination = network.combinations.get(Int(id)) else return false
  any way in combination.transfers { source_of(network, way) == queue }
}

// No transfer's gain is too low for an i128, and every combination has a right plan, as it does
// just when its score fits.
pub spec fn scores_fit(scheduler: Scheduler, backlogs: [Amount]) -> Bool {
  (every id: TransferId { gain_of(scheduler, backlogs, id) >= i128.min_value() })
    and every id: CombinationId {
      if Int(id) < scheduler.network.combinations.size {
        any plan: Plan {
          plan.combination == id and is_right_plan(scheduler, backlogs, plan)
        }
      }
    }
}

// The heights of all the items, added up.
pub spec fn total_height(heights: [Amount], backlogs: [Amount]) -> Int {
  claim result >= 0

  last = backlogs.last() else return 0
  total_height(heights, backlogs[..backlogs.size - 1])
    + last * (heights.get(backlogs.size - 1) else 0)
}

// The last `quiet` ticks had no orders. So each queue with items has waited that long, and once
// they were all overdue, only a shortest run can have kept them waiting.
pub spec fn has_stalled_for(
  scheduler: Scheduler,
  backlogs: [Amount],
  quiet: Int,
  patience: Int,
  slot: Int,
) -> Bool {
  owed = if scheduler.running is some(id) { ticks_owed_to(scheduler, id) } else { 0 }
  owed + max(quiet - patience, 0) < slot and every queue: QueueId {
    if backlog_of(backlogs, queue) > 0 { wait_of(scheduler, queue) >= min(quiet, patience) }
  }
}

pub proof fn one_backlog_changes(heights: [Amount], before: [Amount], after: [Amount], at: Size) {
  require at < before.size, before.size == after.size, before.size <= heights.size
  require every q, backlog in before { q == at or after[q] == backlog }

  claim total_height(heights, after)
    == total_height(heights, before) + (after[at] - before[at]) * heights[at]

  last = before.size - 1
  if at < last {
    one_backlog_changes(heights, before[..last], after[..last], at)
  }
}

pub proof fn only_items_have_height(heights: [Amount], backlogs: [Amount]) {
  require backlogs.size <= heights.size, every height in heights { height >= 1 }

  claim (total_height(heights, backlogs) == 0) == every backlog in backlogs { backlog == 0 }

  if backlogs.size > 0 {
    only_items_have_height(heights, backlogs[..backlogs.size - 1])
  }
}

// A tick with no orders brings the end of a stall one tick nearer.
pub proof fn a_stall_is_counted(
  before: Scheduler,
  after: Scheduler,
  backlogs: [Amount],
  heights: [Amount],
  chosen: Plan,
  quiet: Int,
  patience: Amount,
  slot: Amount,
) {
  require runs_downhill(before.network, heights), has_no_dead_end(before.network, patience)
  require runs_fit_in(before.network, slot), before.jammed.is_empty(), scores_fit(before, backlogs)
  require backlogs.size == heights.size, total_height(heights, backlogs) > 0
  require has_stalled_for(before, backlogs, quiet, patience, slot)
  require is_right_plan(before, backlogs, chosen), chosen.orders.is_empty()
  require every rival: Plan {
    if is_right_plan(before, backlogs, rival) { wins_against(before, backlogs, chosen, rival) }
  }

  require has_counted(before, after, backlogs, chosen.combination, chosen.orders)

  claim has_stalled_for(after, backlogs, quiet + 1, patience, slot)

  listed = unjammed(before, before.network.combinations[chosen.combination])
  prove every other: List<Move> {
    if are_right_orders(before, backlogs, listed, other) { other == chosen.orders }
  } by {
    right_orders_agree(before, backlogs, listed, other, chosen.orders)
  }

  only_items_have_height(heights, backlogs)
  if quiet >= patience and ticks_owed_to(before, chosen.combination) == 0 {
    if backlogs.find_where(backlog => backlog > 0) is some(q) {
      something_is_ordered(before, backlogs, heights, patience, chosen, QueueId(q))
    }
  }
}

// If every queue with items is overdue, a free choice has an order. One of them has a way out that
// isn't full, which is found by going downhill from `queue`.
proof fn something_is_ordered(
  scheduler: Scheduler,
  backlogs: [Amount],
  heights: [Amount],
  patience: Int,
  chosen: Plan,
  queue: QueueId,
) {
  spec network = scheduler.network

  require runs_downhill(network, heights), has_no_dead_end(network, patience)
  require scheduler.jammed.is_empty(), scores_fit(scheduler, backlogs)
  require backlogs.size == network.queues.size, backlog_of(backlogs, queue) > 0
  require every other: QueueId {
    if backlog_of(backlogs, other) > 0 { wait_of(scheduler, other) >= patience }
  }

  require ticks_owed_to(scheduler, chosen.combination) == 0
  require every rival: Plan {
    if is_right_plan(scheduler, backlogs, rival) {
      wins_against(scheduler, backlogs, chosen, rival)
    }
  }

  claim not chosen.orders.is_empty()

  decreases heights[Int(queue)]

  prove every id: CombinationId {
    if lists_a_way_from(network, id, queue) { not chosen.orders.is_empty() }
  } by {
    if network.combinations[id].transfers.first_where(way => source_of(network, way) == queue)
        is some(way) {
      if network.transfers[way].to is some(to) and backlog_of(backlogs, to) > 0 {
        something_is_ordered(scheduler, backlogs, heights, patience, chosen, to)
      } else {
        prove is_way_out(scheduler, backlogs, way, queue)
        prove every rival: Plan {
          if rival.combination == id and is_right_plan(scheduler, backlogs, rival) {
            not chosen.orders.is_empty()
          }
        } by {
          a_way_out_is_served(scheduler, backlogs, rival, queue)
        }
      }
    }
  }
}
