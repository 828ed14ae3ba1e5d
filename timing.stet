// Counts how long the running combination has run.

part of backpressure

// The count stops at the largest Int.
fn Scheduler.run_length_after(self, ran: CombinationId?) -> Amount {
  if ran is none { 0 } else if ran == @running { @run_length.saturating_add(1) } else { 1 }
}
