// A simulated plant, which carries out a scheduler's orders. It keeps its own accounts of what
// moved and what that cost, so that the tests can check the debts against them.
import backpressure { Amount, Combination, Cost, Move, Plan, QueueId, Scheduler, TransferId }

// The length of a long run.
pub const ticks = 1000

pub data Plant {
  scheduler: Scheduler,
  backlogs: List<Amount>,

  // A test may set these.
  cutoff: Amount? = none,
  is_strict: Bool = false,     // Only idleness is allowed while any debt is above the cutoff.
  may_overflow: Bool = false,  // Arrivals that don't fit are let in, and not turned away.
  reports_backlogs: Bool = true,
  stuck: List<TransferId> = [],  // These move nothing, whether or not they're marked.

  // These are the accounts.
  spent: List<Int>,    // Of each budget.
  carried: List<Int>,  // By each transfer.
  delivered: Int = 0,
  dear_starts: Int = 0,  // Those that spent a budget that was in debt.

  // The highest of any queue or budget, at the end of any tick.
  highest_backlog: Int = 0,
  highest_debt: Int = 0,
  highest_wait: Int = 0,
}

// With no backlogs, the queues begin empty.
pub fn Plant.new(take scheduler: Scheduler, take backlogs: List<Amount>? = none) -> Plant {
  empty = List<Amount>.filled(scheduler.network.queues.size, 0)
  spent = List.filled(scheduler.network.budgets.size, 0)
  carried = List.filled(scheduler.network.transfers.size, 0)
  Plant { scheduler, backlogs: backlogs else empty, spent, carried }
}

// Makes a long run, in which the same items arrive at the first few queues before every tick.
pub fn Plant.after_steady_load(take self, arrivals: [Amount]) -> Plant {
  for _ in 0..ticks {
    for queue, count in arrivals { @admit(queue, count) }
    _ = @tick()
  }

  self
}

pub fn Plant.admit(edit self, queue: Size, count: Amount) {
  @backlogs[queue] += count
  if not @may_overflow and @scheduler.network.queues[QueueId(queue)].capacity is some(capacity) {
    @backlogs[queue] = min(@backlogs[queue], capacity)
  }
}

// Carries out the best plan, reports it and returns it. Each order moves `shortfall` items too few.
pub fn Plant.tick(edit self, shortfall: Amount = 0) -> Plan {
  plan = @best_plan() else panic("something is always allowed")
  combination = @scheduler.network.combinations[plan.combination]
  @pay(combination.running_costs)
  if @scheduler.running != plan.combination {
    @pay(combination.start_costs)
    if combination.start_costs.any(cost => cost.amount * @scheduler.debts[Int(cost.budget)] > 0) {
      @dear_starts += 1
    }
  }

  moved = plan.orders
    .filter(order => not @stuck.has(order.transfer))
    .map(order => Move { ..order, amount: max(order.amount - shortfall, 0) })
  @scheduler.record(plan.combination, moved, if @reports_backlogs { @backlogs[..] } else { none })
  for move in moved { @carry_out(move) }

  for backlog in @backlogs { @highest_backlog = max(@highest_backlog, backlog) }
  for debt in @scheduler.debts { @highest_debt = max(@highest_debt, debt) }
  for wait in @scheduler.waits { @highest_wait = max(@highest_wait, wait) }
  plan
}

fn Plant.best_plan(self) -> Plan? {
  cutoff = @cutoff else return @scheduler.choose(@backlogs)
  var allowed = @scheduler.allowed_by_cutoff(cutoff)
  if @is_strict and @scheduler.debts.any(debt => debt > cutoff) {
    allowed.retain(id => @scheduler.network.combinations[id] == Combination { transfers: [] })
  }

  @scheduler.choose_among(@backlogs, allowed)
}

fn Plant.carry_out(edit self, move: Move) {
  transfer = @scheduler.network.transfers[move.transfer]
  for _ in 0..move.amount { @pay(transfer.unit_costs) }
  @carried[Int(move.transfer)] += move.amount
  @backlogs[Int(transfer.from)] -= move.amount
  if transfer.to is some(to) {
    @backlogs[Int(to)] += move.amount
  } else {
    @delivered += move.amount
  }
}

fn Plant.pay(edit self, bills: [Cost]) {
  for bill in bills { @spent[Int(bill.budget)] += bill.amount }
}
