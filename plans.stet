// Works out what one combination would move, and what that's worth.

part of backpressure

pub data Plan {
  combination: CombinationId,
  // Overdue queues come first, and then the greatest gain. A transfer that's to move nothing is
  // left out.
  orders: List<Move>,
  score: i128,
}

// Returns the orders and the score that one combination would have. The backlogs are in the order
// that the queues were added.
pub fn Scheduler.plan(self, backlogs: [Amount], id: CombinationId) -> Plan fails Problem {
  claim if succeeds { is_sound_request(@network, backlogs, [id]) }
  claim if is_sound_request(@network, backlogs, [id]) {
    if is_too_large(self, backlogs, id) { fails :score_too_large } else { succeeds }
  }

  claim if succeeds {
    result.combination == id and is_right_plan(self, backlogs, result)
  }

  claim if succeeds {
    every order in result.orders { not @jammed.has(order.transfer) }
  }

  @plan_unless_hopeless(backlogs, id) else fail :score_too_large
}

// Returns none if the score is below the smallest i128, since any other plan beats that.
fn Scheduler.plan_unless_hopeless(self, backlogs: [Amount], id: CombinationId) -> Plan?
    fails Problem {
  claim if succeeds { is_sound_request(@network, backlogs, [id]) }
  claim if is_sound_request(@network, backlogs, [id]) {
    if gains_too_much(self, backlogs, id) { fails :score_too_large } else { succeeds }
  }

  claim if succeeds { (result is none) == loses_too_much(self, backlogs, id) }
  claim if succeeds and result is some(plan) {
    plan.combination == id and is_right_plan(self, backlogs, plan)
  }

  @check_backlogs(backlogs)
  combination = @network.combinations.get(Int(id)) else fail :unknown_combination(id)
  orders = @orders_for(backlogs, combination)

  // These are the only right orders, so they settle whether the score is too large.
  prove every other: List<Move> {
    if are_right_orders(self, backlogs, unjammed(self, combination), other) { other == orders }
  } by {
    right_orders_agree(self, backlogs, unjammed(self, combination), other, orders)
  }

  // With the gains counted first, a score only falls, so it overflows only if it would in the end.
  var score = try @less_price(try @benefit(backlogs, orders), combination.running_costs)
  if @running != id {
    score = try @less_price(score, combination.start_costs)
    score = try score.checked_sub(combination.changeover)
  }

  Plan { combination: id, orders, score }
}

fn Scheduler.check_backlogs(self, backlogs: [Amount]) fails Problem {
  if backlogs.size != @network.queues.size { fail :wrong_backlog_count(@network.queues.size) }
}

// Returns what the orders gain in all, or none if that's below the smallest i128.
fn Scheduler.benefit(self, backlogs: [Amount], orders: [Move]) -> i128? fails Problem {
  proved require backlogs.size == @network.queues.size and have_gains(self, backlogs, orders)

  spec exact = benefit_of(self, backlogs, orders)

  claim if exact <= i128.max_value() { succeeds } else { fails :score_too_large }
  claim if succeeds {
    if result is some(total) { total == exact } else { exact < i128.min_value() }
  }

  if @narrow_benefit(backlogs, orders) is some(total) { return total }

  // Gains and losses can cancel, so the total may fit though a part of it didn't.
  var total = big.Integer.from_int(0)
  for at, order in orders {
    invariant total.value() == benefit_of(self, backlogs, orders[..at])

    gain = @gain(backlogs, order.transfer) else panic("every order has a gain")
    total = total.add(big.Integer.from_i128(gain).mul_int(order.amount))
  }

  narrowed = total.to_i128()
  if narrowed is none and not total.negative { fail :score_too_large }
  narrowed
}

// The quick way to the same total, which gives up if any step of it overflows.
fn Scheduler.narrow_benefit(self, backlogs: [Amount], orders: [Move]) -> i128? {
  proved require backlogs.size == @network.queues.size and have_gains(self, backlogs, orders)

  claim if result is some(total) { total == benefit_of(self, backlogs, orders) }

  var total = i128(0)
  for order in orders {
    gain = try @gain(backlogs, order.transfer)
    total = try total.checked_add(try gain.checked_mul(order.amount))
  }

  total
}

// Returns what moving one item gains, or none if that's below the smallest i128.
fn Scheduler.gain(self, backlogs: [Amount], id: TransferId) -> i128? {
  proved require backlogs.size == @network.queues.size and Int(id) < @network.transfers.size

  spec exact = gain_of(self, backlogs, id)

  claim if result is some(gain) { gain == exact } else { exact < i128.min_value() }

  transfer = @network.transfers[id]
  waiting_ahead = if transfer.to is some(to) { backlogs[Int(to)] } else { 0 }
  pressure = i128(@pressure_weight) * (backlogs[Int(transfer.from)] - waiting_ahead)
  @less_price(pressure, transfer.unit_costs)
}

// Takes the price of some costs off `worth`, or returns none if that would leave less than the
// smallest i128. A budget that isn't in debt is free to spend.
fn Scheduler.less_price(self, worth: i128, costs: [Cost]) -> i128? {
  proved require are_sound_costs(costs, @debts.size)

  spec exact = worth - price_of(self, costs)

  claim if result is some(rest) { rest == exact } else { exact < i128.min_value() }

  var left = worth
  for cost in costs {
    left = try left.checked_sub(i128(@debts[Int(cost.budget)]) * cost.amount)
  }

  left
}

pub spec fn is_sound_request(network: Network, backlogs: [Amount], ids: [CombinationId]) -> Bool {
  backlogs.size == network.queues.size and every id in ids { Int(id) < network.combinations.size }
}

// The orders are the right ones for the combination's unmarked transfers, and the score is theirs.
pub spec fn is_right_plan(scheduler: Scheduler, backlogs: [Amount], plan: Plan) -> Bool {
  combination = scheduler.network.combinations.get(Int(plan.combination)) else return false
  are_right_orders(scheduler, backlogs, unjammed(scheduler, combination), plan.orders)
    and plan.score
      == benefit_of(scheduler, backlogs, plan.orders) - charges_of(scheduler, plan.combination)
}

pub spec fn is_too_large(scheduler: Scheduler, backlogs: [Amount], id: CombinationId) -> Bool {
  gains_too_much(scheduler, backlogs, id) or loses_too_much(scheduler, backlogs, id)
}

// What the combination's right orders gain is above the largest i128.
pub spec fn gains_too_much(scheduler: Scheduler, backlogs: [Amount], id: CombinationId) -> Bool {
  combination = scheduler.network.combinations.get(Int(id)) else return false
  any orders: List<Move> {
    are_right_orders(scheduler, backlogs, unjammed(scheduler, combination), orders)
      and benefit_of(scheduler, backlogs, orders) > i128.max_value()
  }
}

// The combination's score is below the smallest i128, and so below that of any Plan.
pub spec fn loses_too_much(scheduler: Scheduler, backlogs: [Amount], id: CombinationId) -> Bool {
  combination = scheduler.network.combinations.get(Int(id)) else return false
  any orders: List<Move> {
    are_right_orders(scheduler, backlogs, unjammed(scheduler, combination), orders)
      and benefit_of(scheduler, backlogs, orders) - charges_of(scheduler, id) < i128.min_value()
  }
}

// Each order is for a transfer of the network, whose gain fits in an i128.
spec fn have_gains(scheduler: Scheduler, backlogs: [Amount], orders: [Move]) -> Bool {
  every order in orders {
    Int(order.transfer) < scheduler.network.transfers.size
      and gain_of(scheduler, backlogs, order.transfer) >= i128.min_value()
  }
}

spec fn benefit_of(scheduler: Scheduler, backlogs: [Amount], orders: [Move]) -> Int {
  orders.sum(order => order.amount * gain_of(scheduler, backlogs, order.transfer))
}

spec fn charges_of(scheduler: Scheduler, id: CombinationId) -> Int {
  combination = scheduler.network.combinations.get(Int(id)) else return 0
  start = price_of(scheduler, combination.start_costs) + combination.changeover
  price_of(scheduler, combination.running_costs) + if scheduler.running == id { 0 } else { start }
}

spec fn gain_of(scheduler: Scheduler, backlogs: [Amount], id: TransferId) -> Int {
  transfer = scheduler.network.transfers.get(Int(id)) else return 0
  ahead = if transfer.to is some(to) { backlog_of(backlogs, to) } else { 0 }
  scheduler.pressure_weight * (backlog_of(backlogs, transfer.from) - ahead)
    - price_of(scheduler, transfer.unit_costs)
}

spec fn price_of(scheduler: Scheduler, costs: [Cost]) -> Int {
  claim result >= 0

  costs.sum(cost => debt_of(scheduler, Int(cost.budget)) * cost.amount)
}
