// What the rules for a right plan promise about smallest loads.

part of backpressure

// An order is only for less than a smallest load if it's an overdue queue's first. Any listed
// transfer from that queue that could have made up its own gains nothing, and less than that order.
pub proof fn short_loads_are_a_last_resort(
  scheduler: Scheduler,
  backlogs: [Amount],
  listed: [TransferId],
  orders: [Move],
  at: Size,
  queue: QueueId,
) {
  require are_right_orders(scheduler, backlogs, listed, orders), at < orders.size

  spec network = scheduler.network
  spec order = orders[at]
  spec earlier = orders[..at]

  require source_of(network, order.transfer) == queue
  require order.amount < smallest_load_of(network, order.transfer)

  claim is_overdue(scheduler, backlogs, queue) and taken_from(network, earlier, queue) == 0
  claim every way in listed {
    if source_of(network, way) == queue
        and gain_of(scheduler, backlogs, way)
          >= min(gain_of(scheduler, backlogs, order.transfer), 1) {
      is_short(network, backlogs, earlier, way) or is_saturated(network, backlogs, earlier, way)
    }
  }

  prove is_short(network, backlogs, earlier, order.transfer)
}

// No smallest load makes an overdue queue lose more than it has to. If an order gains nothing, then
// no listed transfer that could move an item from its queue would have gained more.
pub proof fn no_loss_is_needless(
  scheduler: Scheduler,
  backlogs: [Amount],
  listed: [TransferId],
  orders: [Move],
  at: Size,
  way: TransferId,
) {
  require are_right_orders(scheduler, backlogs, listed, orders), at < orders.size

  spec network = scheduler.network
  spec id = orders[at].transfer

  require listed.has(way), source_of(network, way) == source_of(network, id)
  require not is_saturated(network, backlogs, orders[..at], way)

  claim gain_of(scheduler, backlogs, id) > 0
    or gain_of(scheduler, backlogs, id) >= gain_of(scheduler, backlogs, way)
}

// A transfer that gets no order takes nothing from the others, whose orders are just what they'd be
// if it weren't listed. A score only counts orders, so it adds nothing to that either.
pub proof fn left_out_is_as_if_unlisted(
  scheduler: Scheduler,
  backlogs: [Amount],
  listed: [TransferId],
  orders: [Move],
  at: Size,
) {
  require are_right_orders(scheduler, backlogs, listed, orders)
  require are_sound_ids(listed, scheduler.network.transfers.size)
  require at < listed.size, not has_order_for(orders, listed[at])

  spec rest = listed.without(at)

  claim are_right_orders(scheduler, backlogs, rest, orders)

  // No transfer is listed twice, so taking one out leaves the others' ties as they were.
  prove every i, id in listed { position_in(listed, id) == i }
  prove every i, id in rest { position_in(rest, id) == i }
}

spec fn has_order_for(orders: [Move], id: TransferId) -> Bool {
  any order in orders { order.transfer == id }
}

// A smallest load of 0 is what a transfer has if it's given none, and one of 1 gives the same
// plans.
pub proof fn a_load_of_one_changes_no_plan(
  a: Scheduler,
  b: Scheduler,
  backlogs: [Amount],
  plan: Plan,
) {
  require differ_only_in_loads_of_one(a, b), is_right_plan(a, backlogs, plan)

  claim is_right_plan(b, backlogs, plan)

  listed = unjammed(a, a.network.combinations[plan.combination])
  loads_change_no_total(a, b, backlogs, plan.orders)
  prove every i, order in plan.orders {
    may_go_next(b, backlogs, listed, plan.orders[..i], order.transfer)
      and is_saturated(b.network, backlogs, plan.orders[..i + 1], order.transfer)
  } by {
    less_would_not_saturate(a.network, backlogs, plan.orders, i, 0)
    loads_change_no_total(a, b, backlogs, plan.orders[..i])
    loads_change_no_total(a, b, backlogs, plan.orders[..i + 1])
  }
}

// The two are alike, except that a smallest load may be 0 in one and 1 in the other.
pub spec fn differ_only_in_loads_of_one(a: Scheduler, b: Scheduler) -> Bool {
  are_in_the_same_state(a, b)
    and identical(a.jammed, b.jammed)
    and a.network.combinations == b.network.combinations
    and a.network.transfers.size == b.network.transfers.size
    and every n, transfer in a.network.transfers {
      b.network.transfers.get(Int(n)) is some(twin)
        and twin == Transfer { ..transfer, smallest_load: twin.smallest_load }
        and max(twin.smallest_load, 1) == max(transfer.smallest_load, 1)
    }
}

proof fn loads_change_no_total(a: Scheduler, b: Scheduler, backlogs: [Amount], orders: [Move]) {
  require differ_only_in_loads_of_one(a, b)

  claim every queue: QueueId {
    taken_from(a.network, orders, queue) == taken_from(b.network, orders, queue)
      and sent_to(a.network, orders, queue) == sent_to(b.network, orders, queue)
  }

  claim every id: TransferId { gain_of(a, backlogs, id) == gain_of(b, backlogs, id) }
}
