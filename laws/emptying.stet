// The law on emptying. Its lemmas are in proofs/draining.stet, at the top of the package.
import ../backpressure {
  Amount, Move, Network, Scheduler, Transfer, a_stall_is_counted, has_no_dead_end, has_stalled_for,
  one_backlog_changes, only_items_have_height, runs_downhill, runs_fit_in, scores_fit, total_height,
}

// Nothing is left behind in a network with no loop, if every queue has a longest wait. Nothing
// arrives or is marked, everything is allowed, and each plan is reported and carried out. From any
// state, it's empty once `patience + slot` ticks have passed for each unit of its items' heights.
pub fn a_network_with_no_loop_empties(
  edit scheduler: Scheduler,
  edit backlogs: [Amount],
  ticks: Size,
  heights: [Amount],
  patience: Amount,
  slot: Amount,
) -> ProofOnly<Bool> {
  proved require runs_downhill(scheduler.network, heights),
    has_no_dead_end(scheduler.network, patience)
  proved require runs_fit_in(scheduler.network, slot), scheduler.jammed.is_empty()
  proved require backlogs.size == heights.size

  claim if succeeds { result }

  spec round = patience + slot
  spec enough = total_height(heights, backlogs) * round
  spec var applies = true
  spec var quiet = 0
  for elapsed in 0..ticks {
    invariant if applies and total_height(heights, backlogs) > 0 {
      has_stalled_for(scheduler, backlogs, quiet, patience, slot)
        and elapsed - quiet + total_height(heights, backlogs) * round <= enough
    }

    spec before = scheduler
    spec applies = applies and scores_fit(scheduler, backlogs)
    plan = scheduler.choose(backlogs) else panic("there are combinations")
    scheduler.record(plan.combination, plan.orders, backlogs)
    prove if applies and total_height(heights, backlogs) > 0 and plan.orders.is_empty() {
      has_stalled_for(scheduler, backlogs, quiet + 1, patience, slot)
    } by {
      a_stall_is_counted(before, scheduler, backlogs, heights, plan, quiet, patience, slot)
    }

    carry_out(scheduler.network, edit backlogs, plan.orders, heights)
    spec quiet = if plan.orders.is_empty() { quiet + 1 } else { 0 }
  }

  proof only_items_have_height(heights, backlogs)
  proof_only(
    if applies and ticks >= enough {
      every backlog in backlogs { backlog == 0 }
    }
  )
}

fn carry_out(network: Network, edit backlogs: [Amount], orders: [Move], heights: [Amount]) {
  proved require runs_downhill(network, heights), backlogs.size == heights.size
  proved require every order in orders {
    order.amount > 0 and Int(order.transfer) < network.transfers.size
  }

  claim if orders.is_empty() { backlogs == old backlogs }
  claim total_height(heights, backlogs) <= total_height(heights, old backlogs) - orders.size

  for at, order in orders {
    invariant total_height(heights, backlogs) <= total_height(heights, old backlogs) - at

    Transfer { from, to, .. } = network.transfers[order.transfer]
    spec full = backlogs
    backlogs[Int(from)] -= order.amount
    proof one_backlog_changes(heights, full, backlogs, Int(from))
    if to is some(next) {
      spec taken = backlogs
      backlogs[Int(next)] += order.amount
      proof one_backlog_changes(heights, taken, backlogs, Int(next))
    }
  }
}
