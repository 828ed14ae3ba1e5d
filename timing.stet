// Counts how long the running combination has run, and says when that holds it in place.

part of backpressure

// The count stops at the largest Int.
fn Scheduler.run_length_after(self, ran: CombinationId?) -> Amount {
  if ran is none { 0 } else if ran == @running { @run_length.saturating_add(1) } else { 1 }
}

fn Scheduler.is_held(self, id: CombinationId) -> Bool {
  proved require Int(id) < @network.combinations.size

  claim result == (ticks_owed_to(self, id) > 0)

  @running == id and @run_length < @network.combinations[id].shortest_run
}

// What's left of a combination's shortest run, or 0 if it isn't the one running.
pub spec fn ticks_owed_to(scheduler: Scheduler, id: CombinationId) -> Int {
  combination = scheduler.network.combinations.get(Int(id)) else return 0
  if scheduler.running == id { max(combination.shortest_run - scheduler.run_length, 0) } else { 0 }
}
