// Keeps the marks on jammed transfers. Only the user sets them, since a report can't tell a jam
// from a pause.

part of backpressure

// Marks a transfer as jammed, so that every plan treats it as unlisted until `clear_jam`. Change
// marks after a tick's `record`, since that uses a plan too.
pub fn Scheduler.mark_jam(edit self, id: TransferId) fails Problem {
  claim succeeds == (Int(id) < @network.transfers.size)
  claim identical(self, Scheduler { ..old self, jammed: @jammed })
  claim if fails or (old @jammed).has(id) { identical(self, old self) }
  claim if succeeds {
    every other: TransferId {
      @jammed.has(other) == ((old @jammed).has(other) or other == id)
    }
  }

  if Int(id) >= @network.transfers.size { fail :unknown_transfer(id) }
  @jammed.add(id)
}

// Clears a transfer's mark, if it has one.
pub fn Scheduler.clear_jam(edit self, id: TransferId) fails Problem {
  claim succeeds == (Int(id) < @network.transfers.size)
  claim identical(self, Scheduler { ..old self, jammed: @jammed })
  claim if fails or not (old @jammed).has(id) { identical(self, old self) }
  claim if succeeds {
    every other: TransferId {
      @jammed.has(other) == ((old @jammed).has(other) and other != id)
    }
  }

  if Int(id) >= @network.transfers.size { fail :unknown_transfer(id) }
  @jammed.swap_remove(id)
}
