// The lemmas that take `the_limit_wins` from one tick to the next.

part of debts

proof fn one_tick_keeps_the_bound(
  scheduler: Scheduler,
  tick: Tick,
  plan: Plan,
  b: Size,
  ceilings: [Amount],
  cutoff: Amount,
  bound: Amount,
) {
  require is_debt_bound(scheduler, b, ceilings, cutoff, bound),
    stays_within(tick.backlogs, ceilings)
  require is_right_plan(scheduler, tick.backlogs, plan)
  require plan.score >= 0 or is_forced(scheduler, tick.backlogs, plan)
  require keeps_to(plan, tick.report.ran, tick.report.moved)
  require not is_cut_off(scheduler, plan.combination, b, cutoff)

  spec spent = spending(scheduler, tick.report.ran, tick.report.moved, b)

  claim scheduler.debts[b] + spent - scheduler.network.budgets[b].limit <= bound

  Report { ran, moved, .. } = tick.report
  no_tick_is_dearer(scheduler, tick.backlogs, ceilings, plan, ran, moved, b)
  if plan.score >= 0 {
    debt_curbs_spending(scheduler, tick.backlogs, ceilings, plan, ran, moved, b)
  } else if not any_longest_wait(scheduler.network.queues) {
    debt_curbs_a_shortest_run(scheduler, tick.backlogs, ceilings, plan, ran, moved, b)
  }
}

// A run with running costs only starts below the stopping debt, so the bound covers all of it.
proof fn one_tick_covers_the_run(
  before: Scheduler,
  after: Scheduler,
  tick: Tick,
  plan: Plan,
  b: Size,
  ceilings: [Amount],
  cutoff: Amount,
  bound: Amount,
) {
  require is_debt_bound(before, b, ceilings, cutoff, bound), stays_within(tick.backlogs, ceilings)
  require is_right_plan(before, tick.backlogs, plan)
  require plan.score >= 0 or is_forced(before, tick.backlogs, plan)

  spec id = plan.combination
  spec network = before.network
  spec moved = tick.report.moved

  require keeps_to(plan, id, moved), identical(after.network, network), after.running == id
  require after.debts[b] == max(balance_after(before, id, moved, b), 0), after.debts[b] <= bound
  require ticks_owed_to(after, id) == max(ticks_owed_to(before, id) - 1, 0)
    or (before.running != id and after.run_length == 1)

  claim covers_present_run(after, b, ceilings, cutoff, bound)

  no_tick_is_dearer(before, tick.backlogs, ceilings, plan, id, moved, b)
  if ticks_owed_to(before, id) == 0 and not any_longest_wait(network.queues) {
    debt_curbs_spending(before, tick.backlogs, ceilings, plan, id, moved, b)
  }
}
