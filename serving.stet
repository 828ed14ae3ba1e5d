// Decides a combination's orders. `orders_for` is the way in. It leaves out the marked transfers,
// and serves the rest in two rounds, which are in serving/ with the rules that they're held to.

part of backpressure

// Returns a combination's orders, as if its marked transfers weren't listed.
fn Scheduler.orders_for(self, backlogs: [Amount], combination: Combination) -> List<Move> {
  proved require backlogs.size == @network.queues.size
  proved require are_sound_ids(combination.transfers, @network.transfers.size)

  claim are_right_orders(self, backlogs, unjammed(self, combination), result)

  // With no marks, the list needn't be copied.
  if @jammed.is_empty() { return @serve(backlogs, combination.transfers) }
  @serve(backlogs, combination.transfers.filter(id => not @jammed.has(id)))
}

// Serves the overdue queues, and then the other transfers by gain.
fn Scheduler.serve(self, backlogs: [Amount], listed: [TransferId]) -> List<Move> {
  proved require backlogs.size == @network.queues.size
  proved require are_sound_ids(listed, @network.transfers.size)

  claim are_right_orders(self, backlogs, listed, result)

  draft = if @network.has_longest_waits { @serve_overdue(backlogs, listed) } else { Draft {} }
  @serve_by_gain(backlogs, listed, draft)
}

// The combination's transfers that aren't marked, in the order that it lists them.
pub spec fn unjammed(scheduler: Scheduler, combination: Combination) -> [TransferId] {
  combination.transfers.filter(id => not scheduler.jammed.has(id))
}
