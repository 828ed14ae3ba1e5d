// Laws about several calls. This file is only here for its proofs, and users can't import it.
import ./backpressure {
  Amount, Combination, CombinationId, Move, Network, Plan, QueueId, Scheduler, Transfer, TransferId,
  has_no_dead_end, has_stalled_for, one_backlog_changes, only_items_have_height, runs_downhill,
  scores_fit, a_stall_is_counted, total_height, any_longest_wait, balance_after, could_move_from,
  debt_curbs_a_shortest_run, debt_curbs_spending, full_rate_spending, gains_too_much,
  greatest_lateness, has_counted, has_running_cost, is_cut_off, is_on_course, is_overdue,
  is_right_plan, is_sound_request, keeps_to, lateness_of, longest_wait_of, most_spending,
  no_tick_is_dearer, on_course_is_in_time, one_tick_stays_on_course, runs_fit_in, spending,
  stays_within, stopping_debt, ticks_owed_to, timed_queue_count, wait_of, wins_against, limit_of,
}

pub data Report { ran: CombinationId?, moved: List<Move>, backlogs: List<Amount>? }

// No overspending is forgotten: whatever is reported, and for however long, a budget's spending
// exceeds its limits by no more than its debt has grown.
pub fn debt_covers_overspending(
  edit scheduler: Scheduler,
  reports: [Report],
  budget: Size,
) -> ProofOnly<Bool> {
  require budget < scheduler.debts.size

  claim result

  spec start = scheduler
  spec limit = start.network.budgets[budget].limit
  spec var spent = 0
  spec var ticks = 0
  for report in reports {
    // Each tick adds at least its overspending to the debt, so the law holds after every one.
    invariant spent - ticks * limit <= scheduler.debts[budget] - start.debts[budget]

    spec before = scheduler
    scheduler.record(report.ran, report.moved, report.backlogs) catch _ { continue }
    spec spent += spending(before, report.ran, report.moved, budget)
    spec ticks += 1
  }

  proof_only(spent - ticks * limit <= scheduler.debts[budget] - start.debts[budget])
}

// While the network is allowed to stand idle for free, it's never told to do something that costs
// more than it gains, except to finish a shortest run or to serve an overdue queue. And no debt or
// cost can leave it without a plan.
pub fn never_runs_at_a_loss(
  scheduler: Scheduler,
  backlogs: [Amount],
  allowed: [CombinationId],
  idle: CombinationId,
) -> Plan? {
  require allowed.has(idle)
  require is_free_and_empty(scheduler.network, idle)

  claim if succeeds {
    result is some(best) and (best.score >= 0 or is_forced(scheduler, backlogs, best))
  }

  claim if fails and is_sound_request(scheduler.network, backlogs, allowed) {
    any id in allowed { gains_too_much(scheduler, backlogs, id) }
  }

  // Standing idle scores 0, and the choice holds against it.
  prove is_right_plan(scheduler, backlogs, Plan { combination: idle, orders: [], score: 0 })
  scheduler.choose_among(backlogs, allowed)
}

// The plan is for an unfinished shortest run, or serves an overdue queue.
pub spec fn is_forced(scheduler: Scheduler, backlogs: [Amount], plan: Plan) -> Bool {
  ticks_owed_to(scheduler, plan.combination) > 0
    or greatest_lateness(scheduler, backlogs, plan.orders) >= 0
}

// A tick begins by marking some transfers, and clearing others. With no list of what's allowed,
// everything is.
pub data Tick {
  marked: List<TransferId>,
  cleared: List<TransferId>,
  backlogs: List<Amount>,
  allowed: List<CombinationId>?,
  report: Report,
}

fn change_marks(edit scheduler: Scheduler, tick: Tick) {
  claim identical(scheduler.network, old scheduler.network)
  claim scheduler.pressure_weight == old scheduler.pressure_weight
  claim scheduler.debts == old scheduler.debts and scheduler.waits == old scheduler.waits
  claim scheduler.running == old scheduler.running
    and scheduler.run_length == old scheduler.run_length

  for id in tick.marked {
    scheduler.mark_jam(id) catch _ { continue }
  }

  for id in tick.cleared {
    scheduler.clear_jam(id) catch _ { continue }
  }
}

// The limit wins, whatever arrives and for however long: the debt never passes `bound`, and so all
// the spending exceeds all the limits by no more than that.
//
// This covers both ways in README.md. To rely on capacities alone, they're the ceilings and the
// cutoff is the largest Int. To rely on the cutoff alone, the ceilings are the largest Int.
pub fn the_limit_wins(
  edit scheduler: Scheduler,
  ticks: [Tick],
  budget: Size,
  idle: CombinationId,
  ceilings: [Amount],
  cutoff: Amount,
  bound: Amount,
) -> ProofOnly<Bool> {
  require budget < scheduler.debts.size, is_free_and_empty(scheduler.network, idle)

  claim result

  spec start = scheduler
  spec limit = start.network.budgets[budget].limit
  spec var applies = is_debt_bound(start, budget, ceilings, cutoff, bound)
  spec var overspent = 0
  for tick in ticks {
    // The law holds after every tick, for as long as the user keeps to its conditions.
    invariant if applies { is_debt_bound(scheduler, budget, ceilings, cutoff, bound) }
    invariant overspent <= scheduler.debts[budget]

    change_marks(edit scheduler, tick)
    spec before = scheduler
    Report { ran, moved, backlogs } = tick.report
    chosen = choose_for(scheduler, tick) catch _ { none }

    // The backlogs are within the ceilings, the cutoff is kept, and no more runs than was ordered.
    spec applies = applies
      and stays_within(tick.backlogs, ceilings)
      and keeps_to_cutoff(before, tick, budget, idle, cutoff)
      and if chosen is some(plan) {
        keeps_to(plan, ran, moved)
      } else {
        ran is none and moved.is_empty()
      }

    spec spent = spending(before, ran, moved, budget)

    prove is_right_plan(before, tick.backlogs, Plan { combination: idle, orders: [], score: 0 })
    prove if applies { before.debts[budget] + spent - limit <= bound } by {
      if chosen is some(plan) {
        one_tick_keeps_the_bound(before, tick, plan, budget, ceilings, cutoff, bound)
      }
    }

    scheduler.record(ran, moved, backlogs) catch _ { continue }
    prove if applies {
      covers_present_run(scheduler, budget, ceilings, cutoff, bound)
    } by {
      if chosen is some(plan) and ran is not none {
        one_tick_covers_the_run(before, scheduler, tick, plan, budget, ceilings, cutoff, bound)
      }
    }

    spec overspent += spent - limit
  }

  proof_only(if applies { scheduler.debts[budget] <= bound and overspent <= bound })
}

// README.md's bound for a cutoff alone is one that `the_limit_wins` holds for, however long the
// queues get, and with any timing.
pub proof fn a_cutoff_needs_no_capacities(
  scheduler: Scheduler,
  b: Size,
  cutoff: Amount,
  bound: Amount,
  ceilings: [Amount],
) {
  require b < scheduler.debts.size, scheduler.debts[b] <= bound

  spec network = scheduler.network

  require every combination in network.combinations {
    cutoff + full_rate_spending(network, combination, b) - network.budgets[b].limit <= bound
  }

  claim is_debt_bound(scheduler, b, ceilings, cutoff, bound)
}

// The bound covers the present debt and the present run. For each combination, it covers either its
// dearest tick on top of the cutoff, or a whole shortest run on top of the highest debt at which it
// could start. Only the first will do if any queue has a longest wait.
pub spec fn is_debt_bound(
  scheduler: Scheduler,
  b: Int,
  ceilings: [Amount],
  cutoff: Int,
  bound: Int,
) -> Bool {
  network = scheduler.network
  debt = scheduler.debts.get(b) else return false
  debt <= bound
    and covers_present_run(scheduler, b, ceilings, cutoff, bound)
    and every combination in network.combinations {
      cutoff + dearest_rise(network, ceilings, combination, b) <= bound
        or (not any_longest_wait(network.queues)
          and stopping_debt(network, scheduler.pressure_weight, ceilings, combination, b)
              + dearest_rise(network, ceilings, combination, b)
              + max(combination.shortest_run - 1, 0) * forced_rise(
                network, ceilings, combination, b,
              )
            <= bound)
    }
}

// The bound covers what's left of the running combination's shortest run.
spec fn covers_present_run(
  scheduler: Scheduler,
  b: Int,
  ceilings: [Amount],
  cutoff: Int,
  bound: Int,
) -> Bool {
  network = scheduler.network
  id = scheduler.running else return true
  combination = network.combinations.get(Int(id)) else return true
  debt = scheduler.debts.get(b) else return false
  cutoff + dearest_rise(network, ceilings, combination, b) <= bound
    or debt + ticks_owed_to(scheduler, id) * forced_rise(network, ceilings, combination, b) <= bound
}

// A combination's dearest tick, less the limit.
spec fn dearest_rise(
  network: Network,
  ceilings: [Amount],
  combination: Combination,
  b: Int,
) -> Int {
  most_spending(network, ceilings, combination, b) - limit_of(network, b)
}

// The most that a tick of a shortest run can add to a debt, however high that is already.
spec fn forced_rise(network: Network, ceilings: [Amount], combination: Combination, b: Int) -> Int {
  claim result >= 0

  if has_running_cost(combination, b) {
    max(dearest_rise(network, ceilings, combination, b), 0)
  } else {
    0
  }
}

proof fn one_tick_keeps_the_bound(
  scheduler: Scheduler,
  tick: Tick,
  plan: Plan,
  b: Size,
  ceilings: [Amount],
  cutoff: Amount,
  bound: Amount,
) {
  require is_debt_bound(scheduler, b, ceilings, cutoff, bound),
    stays_within(tick.backlogs, ceilings)
  require is_right_plan(scheduler, tick.backlogs, plan)
  require plan.score >= 0 or is_forced(scheduler, tick.backlogs, plan)
  require keeps_to(plan, tick.report.ran, tick.report.moved)
  require not is_cut_off(scheduler, plan.combination, b, cutoff)

  spec spent = spending(scheduler, tick.report.ran, tick.report.moved, b)

  claim scheduler.debts[b] + spent - scheduler.network.budgets[b].limit <= bound

  Report { ran, moved, .. } = tick.report
  no_tick_is_dearer(scheduler, tick.backlogs, ceilings, plan, ran, moved, b)
  if plan.score >= 0 {
    debt_curbs_spending(scheduler, tick.backlogs, ceilings, plan, ran, moved, b)
  } else if not any_longest_wait(scheduler.network.queues) {
    debt_curbs_a_shortest_run(scheduler, tick.backlogs, ceilings, plan, ran, moved, b)
  }
}

// A run with running costs only starts below the stopping debt, so the bound covers all of it.
proof fn one_tick_covers_the_run(
  before: Scheduler,
  after: Scheduler,
  tick: Tick,
  plan: Plan,
  b: Size,
  ceilings: [Amount],
  cutoff: Amount,
  bound: Amount,
) {
  require is_debt_bound(before, b, ceilings, cutoff, bound), stays_within(tick.backlogs, ceilings)
  require is_right_plan(before, tick.backlogs, plan)
  require plan.score >= 0 or is_forced(before, tick.backlogs, plan)

  spec id = plan.combination
  spec network = before.network
  spec moved = tick.report.moved

  require keeps_to(plan, id, moved), identical(after.network, network), after.running == id
  require after.debts[b] == max(balance_after(before, id, moved, b), 0), after.debts[b] <= bound
  require ticks_owed_to(after, id) == max(ticks_owed_to(before, id) - 1, 0)
    or (before.running != id and after.run_length == 1)

  claim covers_present_run(after, b, ceilings, cutoff, bound)

  no_tick_is_dearer(before, tick.backlogs, ceilings, plan, id, moved, b)
  if ticks_owed_to(before, id) == 0 and not any_longest_wait(network.queues) {
    debt_curbs_spending(before, tick.backlogs, ceilings, plan, id, moved, b)
  }
}

// Idleness is allowed, and nothing that the cutoff bars for this budget. More may be barred.
spec fn keeps_to_cutoff(
  scheduler: Scheduler,
  tick: Tick,
  b: Int,
  idle: CombinationId,
  cutoff: Int,
) -> Bool {
  is_allowed(tick, idle) and every id: CombinationId {
    if is_allowed(tick, id) { not is_cut_off(scheduler, id, b, cutoff) }
  }
}

// `allowed_by_cutoff` gives a list that `the_limit_wins` holds for, and so does any part of it that
// keeps idleness.
pub fn a_cutoff_is_kept(
  scheduler: Scheduler,
  tick: Tick,
  b: Size,
  idle: CombinationId,
  cutoff: Amount,
) -> List<CombinationId> {
  require b < scheduler.debts.size, is_free_and_empty(scheduler.network, idle)

  claim result.has(idle)
  claim if tick.allowed is some(allowed)
      and allowed.has(idle)
      and every id in allowed { result.has(id) } {
    keeps_to_cutoff(scheduler, tick, b, idle, cutoff)
  }

  scheduler.allowed_by_cutoff(cutoff)
}

fn is_free_and_empty(network: Network, idle: CombinationId) -> Bool {
  network.combinations.get(Int(idle)) is some(combination)
    and combination.transfers.is_empty()
    and combination.running_costs.is_empty()
    and combination.start_costs.is_empty()
    and combination.changeover == 0
}

// No queue starves: its wait never passes its longest wait + N × S − 1, whatever arrives, whatever
// is reported to move, and for however long. S is `slot`. It starts from any state in which that
// wait isn't yet past the longest wait. In each tick the chosen combination runs, and is reported
// with the same backlogs and marks.
pub fn no_wait_passes_its_bound(
  edit scheduler: Scheduler,
  ticks: [Tick],
  queue: QueueId,
  longest_wait: Amount,
  slot: Amount,
) -> ProofOnly<Bool> {
  proved require longest_wait_of(scheduler.network, queue) == longest_wait
  proved require runs_fit_in(scheduler.network, slot), wait_of(scheduler, queue) <= longest_wait

  claim result

  spec network = scheduler.network
  spec bound = longest_wait + timed_queue_count(network) * slot - 1
  spec var applies = true
  for tick in ticks {
    // The law holds after every tick, for as long as the user keeps to its condition. A bound
    // beyond the largest Int holds anyway, since a wait stops there.
    invariant if applies and bound < Int.max_value() { is_on_course(scheduler, queue, slot) }

    change_marks(edit scheduler, tick)
    spec before = scheduler
    plan = (choose_for(scheduler, tick) catch _ { none }) else continue
    spec applies = applies
      and if is_overdue(before, tick.backlogs, queue) {
        any rival: Plan { offers_a_way_out(before, tick, rival, queue) }
      }

    scheduler.record(plan.combination, tick.report.moved, tick.backlogs) catch _ { continue }
    prove every rival: Plan {
      if applies
          and bound < Int.max_value()
          and is_overdue(before, tick.backlogs, queue)
          and offers_a_way_out(before, tick, rival, queue) {
        is_on_course(scheduler, queue, slot)
      }
    } by {
      on_course_is_in_time(before, queue, slot)
      one_tick_stays_on_course(
        before, scheduler, tick.backlogs, plan, rival, tick.report.moved, queue, slot,
      )
    }
  }

  proof_only(if applies { wait_of(scheduler, queue) <= bound })
}

// The plan's combination is allowed and could move an item from the queue. A combination has a
// right plan just when its score fits.
spec fn offers_a_way_out(scheduler: Scheduler, tick: Tick, plan: Plan, queue: QueueId) -> Bool {
  is_allowed(tick, plan.combination)
    and is_right_plan(scheduler, tick.backlogs, plan)
    and could_move_from(scheduler, tick.backlogs, plan.combination, queue)
}

spec fn is_allowed(tick: Tick, id: CombinationId) -> Bool {
  if tick.allowed is some(allowed) { allowed.has(id) } else { true }
}

fn choose_for(scheduler: Scheduler, tick: Tick) -> Plan? {
  claim if succeeds and result is some(best) { is_allowed(tick, best.combination) }
  claim if succeeds and result is some(best) {
    is_right_plan(scheduler, tick.backlogs, best) and every rival: Plan {
      if is_allowed(tick, rival.combination) and is_right_plan(scheduler, tick.backlogs, rival) {
        wins_against(scheduler, tick.backlogs, best, rival)
      }
    }
  }

  allowed = tick.allowed else return scheduler.choose(tick.backlogs)
  scheduler.choose_among(tick.backlogs, allowed)
}

// Nothing is left behind in a network with no loop, if every queue has a longest wait. Nothing
// arrives or is marked, everything is allowed, and each plan is reported and carried out. From any
// state, it's empty once `patience + slot` ticks have passed for each unit of its items' heights.
pub fn a_network_with_no_loop_empties(
  edit scheduler: Scheduler,
  edit backlogs: [Amount],
  ticks: Size,
  heights: [Amount],
  patience: Amount,
  slot: Amount,
) -> ProofOnly<Bool> {
  proved require runs_downhill(scheduler.network, heights),
    has_no_dead_end(scheduler.network, patience)
  proved require runs_fit_in(scheduler.network, slot), scheduler.jammed.is_empty()
  proved require backlogs.size == heights.size

  claim if succeeds { result }

  spec round = patience + slot
  spec enough = total_height(heights, backlogs) * round
  spec var applies = true
  spec var quiet = 0
  for elapsed in 0..ticks {
    invariant if applies and total_height(heights, backlogs) > 0 {
      has_stalled_for(scheduler, backlogs, quiet, patience, slot)
        and elapsed - quiet + total_height(heights, backlogs) * round <= enough
    }

    spec before = scheduler
    spec applies = applies and scores_fit(scheduler, backlogs)
    plan = scheduler.choose(backlogs) else panic("there are combinations")
    scheduler.record(plan.combination, plan.orders, backlogs)
    prove if applies and total_height(heights, backlogs) > 0 and plan.orders.is_empty() {
      has_stalled_for(scheduler, backlogs, quiet + 1, patience, slot)
    } by {
      a_stall_is_counted(before, scheduler, backlogs, heights, plan, quiet, patience, slot)
    }

    carry_out(scheduler.network, edit backlogs, plan.orders, heights)
    spec quiet = if plan.orders.is_empty() { quiet + 1 } else { 0 }
  }

  proof only_items_have_height(heights, backlogs)
  proof_only(
    if applies and ticks >= enough {
      every backlog in backlogs { backlog == 0 }
    }
  )
}

fn carry_out(network: Network, edit backlogs: [Amount], orders: [Move], heights: [Amount]) {
  proved require runs_downhill(network, heights), backlogs.size == heights.size
  proved require every order in orders {
    order.amount > 0 and Int(order.transfer) < network.transfers.size
  }

  claim if orders.is_empty() { backlogs == old backlogs }
  claim total_height(heights, backlogs) <= total_height(heights, old backlogs) - orders.size

  for at, order in orders {
    invariant total_height(heights, backlogs) <= total_height(heights, old backlogs) - at

    Transfer { from, to, .. } = network.transfers[order.transfer]
    spec full = backlogs
    backlogs[Int(from)] -= order.amount
    proof one_backlog_changes(heights, full, backlogs, Int(from))
    if to is some(next) {
      spec taken = backlogs
      backlogs[Int(next)] += order.amount
      proof one_backlog_changes(heights, taken, backlogs, Int(next))
    }
  }
}
