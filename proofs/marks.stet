// What the rules for a right plan promise about marks.

part of backpressure

// A plan is the same as that of a scheduler with no marks, whose combination never listed the
// marked transfers.
pub proof fn marked_is_as_if_unlisted(
  marked: Scheduler,
  plain: Scheduler,
  backlogs: [Amount],
  plan: Plan,
) {
  require Int(plan.combination) < marked.network.combinations.size

  spec combination = marked.network.combinations[plan.combination]
  spec rest = combination.transfers.filter(id => not marked.jammed.has(id))

  require plain.jammed.is_empty(), are_in_the_same_state(marked, plain)
  require marked.network.transfers == plain.network.transfers
  require plain.network.combinations.get(Int(plan.combination)) is some(twin)
    and twin.transfers == rest
    and twin == Combination { ..combination, transfers: twin.transfers }
  require is_right_plan(marked, backlogs, plan)

  claim is_right_plan(plain, backlogs, plan)

  prove unjammed(plain, plain.network.combinations[plan.combination]) == rest
}

spec fn are_in_the_same_state(a: Scheduler, b: Scheduler) -> Bool {
  a.pressure_weight == b.pressure_weight
    and a.debts == b.debts
    and a.running == b.running
    and a.waits == b.waits
    and a.network.queues == b.network.queues
}
