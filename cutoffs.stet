// Bars the combinations that could add to a debt that's already too high.

part of backpressure

// Returns the combinations to give `choose_among`, which are all those with no cost above 0 in a
// budget whose debt is above the cutoff. Running, start and unit costs all count.
pub fn Scheduler.allowed_by_cutoff(self, cutoff: Amount) -> List<CombinationId> {
  claim every id: CombinationId {
    result.has(id)
      == (Int(id) < @network.combinations.size
        and every b in 0..@debts.size { not is_cut_off(self, id, b, cutoff) })
  }

  var allowed = List<CombinationId>()
  for n, combination in @network.combinations {
    is_barred = @spends_above(combination.running_costs, cutoff)
      or @spends_above(combination.start_costs, cutoff)
      or combination.transfers.any(id => @spends_above(@network.transfers[id].unit_costs, cutoff))
    if not is_barred { allowed.push(CombinationId(n)) }
  }

  allowed
}

// Says whether the costs spend any budget whose debt is above the cutoff.
fn Scheduler.spends_above(self, costs: [Cost], cutoff: Amount) -> Bool {
  proved require are_sound_costs(costs, @debts.size)

  claim result == any b, debt in @debts { debt > cutoff and spends(costs, b) }

  costs.any(cost => cost.amount > 0 and @debts[Int(cost.budget)] > cutoff)
}

// The budget's debt is above the cutoff, and the combination has a cost above 0 in it.
pub spec fn is_cut_off(scheduler: Scheduler, id: CombinationId, b: Int, cutoff: Int) -> Bool {
  combination = scheduler.network.combinations.get(Int(id)) else return false
  debt_of(scheduler, b) > cutoff
    and (spends(combination.running_costs, b)
      or spends(combination.start_costs, b)
      or any way in combination.transfers { spends(unit_costs_of(scheduler.network, way), b) })
}
