// Keeps the debts, from reports of what actually happened.

part of backpressure

// Ends a tick. Call it once for every tick, even an idle one, since that's what pays debts off.
//
// The report needn't match any plan. More or less may have moved than was ordered, even by a
// transfer outside the combination that ran, and all of it is charged. If a transfer is reported
// twice, its amounts add up.
//
// The backlogs are those that the tick began with. Waits are only counted if they're given, so they
// have to be if any queue has a longest wait.
pub fn Scheduler.record(edit self, ran: CombinationId?, moved: [Move], backlogs: [Amount]? = none)
    fails Problem {
  spec before = old self
  spec has_no_start = ran is none or ran == before.running

  claim succeeds
    == (is_sound_report(before.network, ran, moved)
      and are_sound_backlogs(before.network, backlogs)
      and every b in 0..@debts.size { balance_after(before, ran, moved, b) <= Int.max_value() })

  claim if succeeds {
    every b, debt in @debts { debt == max(balance_after(before, ran, moved, b), 0) }
  }

  claim if succeeds { @running == ran } else { identical(self, before) }
  claim if succeeds {
    @run_length
      == if ran is none {
        0
      } else if ran == before.running {
        min(before.run_length + 1, Int.max_value())
      } else {
        1
      }
  }

  claim if succeeds and backlogs is some(began) {
    every queue: QueueId {
      if Int(queue) < @waits.size {
        wait_of(self, queue) == wait_after(before, began, ran, moved, queue)
      }
    }
  } else {
    @waits == before.waits
  }

  claim identical(@network, before.network) and @pressure_weight == before.pressure_weight
  claim identical(@jammed, before.jammed)

  // Staying never makes it dearer to leave: only a tick with a start can raise the price of one.
  claim if has_no_start {
    every combination in @network.combinations {
      price_of(self, combination.start_costs) <= price_of(before, combination.start_costs)
    }
  }

  // With the limit taken off first, a balance only grows, so it overflows only if the debt would.
  var balances = List.filled_by(@debts.size, b => @debts[b] - @network.budgets[b].limit)

  if ran is some(id) {
    combination = @network.combinations.get(Int(id)) else fail :unknown_combination(id)
    charge(edit balances, combination.running_costs, 1)
    if ran != @running { charge(edit balances, combination.start_costs, 1) }
  }

  for at, move in moved {
    invariant every b, balance in balances { balance == balance_after(before, ran, moved[..at], b) }

    // Later moves can only add to a balance, so one that overflows here would in the end.
    prove every b in 0..balances.size {
      balance_after(before, ran, moved[..at + 1], b) <= balance_after(before, ran, moved, b)
    }

    transfer = @network.transfers.get(Int(move.transfer)) else fail :unknown_transfer(move.transfer)
    charge(edit balances, transfer.unit_costs, move.amount)
  }

  run_length = @run_length_after(ran)
  if backlogs is some(began) {
    @check_backlogs(began)
    @waits = @waits_after(began, ran, moved)
  } else if @network.has_longest_waits {
    fail :missing_backlogs
  }

  // A limit that went unused isn't saved up, or a quiet spell would pay for an unchecked burst.
  @debts = balances.map(balance => Amount(max(balance, 0)))
  @run_length = run_length
  @running = ran

  prove every budget: BudgetId {
    if has_no_start and pays_for_starts(@network.combinations, budget) {
      spending(before, ran, moved, Int(budget)) == 0
    }
  } by {
    staying_spends_only_on_work(before, ran, moved, budget)
  }
}

fn charge(edit balances: [Int], costs: [Cost], times: Amount) fails Problem {
  proved require are_sound_costs(costs, balances.size)

  claim succeeds == every b in 0..balances.size {
    (old balances)[b] + times * cost_to(b, costs) <= Int.max_value()
  }

  claim if succeeds {
    every b, balance in balances { balance == (old balances)[b] + times * cost_to(b, costs) }
  }

  for at, cost in costs {
    invariant every b, balance in balances {
      balance == (old balances)[b] + times * cost_to(b, costs[..at])
    }

    edit balance = balances[Int(cost.budget)]
    balance = Int.of(balance + i128(cost.amount) * times) else fail :debt_too_large(cost.budget)
  }
}

pub spec fn is_sound_report(network: Network, ran: CombinationId?, moved: [Move]) -> Bool {
  (if ran is some(id) { Int(id) < network.combinations.size })
    and every move in moved { Int(move.transfer) < network.transfers.size }
}

// A report has one backlog for each queue, or none at all if no queue has a longest wait.
pub spec fn are_sound_backlogs(network: Network, backlogs: [Amount]?) -> Bool {
  began = backlogs else return not any_longest_wait(network.queues)
  began.size == network.queues.size
}

// A budget's debt after a tick, or if it's negative, how much of the limit went unused.
pub spec fn balance_after(before: Scheduler, ran: CombinationId?, moved: [Move], b: Int) -> Int {
  debt_of(before, b) + spending(before, ran, moved, b) - limit_of(before.network, b)
}

// What a tick spends of one budget.
pub spec fn spending(before: Scheduler, ran: CombinationId?, moved: [Move], b: Int) -> Int {
  fixed_spending(before, ran, b) + moved.sum(move => move_spending(before.network, move, b))
}

spec fn fixed_spending(before: Scheduler, ran: CombinationId?, b: Int) -> Int {
  id = ran else return 0
  combination = before.network.combinations.get(Int(id)) else return 0
  start = if ran == before.running { 0 } else { cost_to(b, combination.start_costs) }
  cost_to(b, combination.running_costs) + start
}

spec fn move_spending(network: Network, move: Move, b: Int) -> Int {
  claim result >= 0

  move.amount * unit_cost(network, move.transfer, b)
}
