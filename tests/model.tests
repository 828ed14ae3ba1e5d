// A slow model of the scheduler. It moves one item at a time, and prices a whole tick's spending at
// once. It calls none of the package's functions.
import backpressure {
  Amount, BudgetId, CombinationId, Cost, Move, Network, Plan, QueueId, TransferId,
}

pub data Model {
  network: Network,
  weight: Int,
  debts: List<Int>,
  history: List<CombinationId?> = [],  // What ran in each tick so far.
  waits: List<Int>,
  jammed: List<TransferId> = [],
}

pub fn Model.new(network: Network, weight: Int) -> Model {
  (debts, waits) = (List.filled(network.budgets.size, 0), List.filled(network.queues.size, 0))
  Model { network, weight, debts, waits }
}

pub fn Model.running(self) -> CombinationId? { try @history.last() }

pub fn Model.run_length(self) -> Int {
  if @running() is none { return 0 }
  @history.reversed().find_where(ran => ran != @running()) else @history.size
}

fn Model.spending(self, ran: CombinationId?, moved: [Move]) -> List<Int> {
  var bills = List<Cost>()
  if ran is some(id) {
    bills.extend(@network.combinations[id].running_costs)
    if ran != @running() { bills.extend(@network.combinations[id].start_costs) }
  }

  for move in moved {
    for _ in 0..move.amount { bills.extend(@network.transfers[move.transfer].unit_costs) }
  }

  var spent = List.filled(@debts.size, 0)
  for bill in bills { spent[Int(bill.budget)] += bill.amount }
  spent
}

pub fn Model.record(edit self, ran: CombinationId?, moved: [Move]) {
  for b, spent in @spending(ran, moved) {
    @debts[b] = max(0, @debts[b] + spent - @network.budgets[b].limit)
  }

  @history.push(ran)
}

// Comes before the same tick's `record`.
pub fn Model.count_waits(edit self, backlogs: [Amount], ran: CombinationId?, moved: [Move]) {
  ordered_from =
    (ran.map(id => @plan(backlogs, id).orders) else []).map(order => @source(order.transfer))
  @waits = List.filled_by(@waits.size, q => {
    has_left = moved.any(move => move.amount > 0 and @source(move.transfer) == q)
    was_served = @lateness(backlogs, q) is not none and ordered_from.has(q)
    if backlogs[q] == 0 or has_left or was_served { 0 } else { @waits[q] + 1 }
  })
}

pub fn Model.source(self, id: TransferId) -> Int { Int(@network.transfers[id].from) }

pub fn Model.score(self, backlogs: [Amount], ran: CombinationId?, moved: [Move]) -> Int {
  var score = 0
  for move in moved {
    transfer = @network.transfers[move.transfer]
    score += @weight * move.amount * backlogs[Int(transfer.from)]
    if transfer.to is some(to) { score -= @weight * move.amount * backlogs[Int(to)] }
  }

  for b, spent in @spending(ran, moved) { score -= @debts[b] * spent }
  if ran is some(id) and ran != @running() { score -= @network.combinations[id].changeover }
  score
}

pub fn Model.gain(self, backlogs: [Amount], id: TransferId) -> Int {
  @score(backlogs, none, [Move { transfer: id, amount: 1 }])
}

// Returns none if the queue isn't overdue.
fn Model.lateness(self, backlogs: [Amount], q: Int) -> Int? {
  longest_wait = try @network.queues[QueueId(q)].longest_wait
  if backlogs[q] > 0 and @waits[q] >= longest_wait { @waits[q] - longest_wait } else { none }
}

// Says whether a transfer can move one more item, after those that have moved already.
pub fn Model.can_move(self, backlogs: [Amount], items: [TransferId], id: TransferId) -> Bool {
  transfer = @network.transfers[id]
  if items.count(item => item == id) == transfer.rate { return false }
  if items.count(item => @source(item) == @source(id)) == backlogs[@source(id)] { return false }
  to = transfer.to else return true
  capacity = @network.queues[to].capacity else return true
  backlogs[Int(to)] + items.count(item => @network.transfers[item].to == to) < capacity
}

// Returns the transfers that would reach their smallest loads, if they moved all that they could.
fn Model.worth_sending(
  self,
  backlogs: [Amount],
  items: [TransferId],
  ids: [TransferId],
) -> List<TransferId> {
  ids.filter(id => {
    var tried = copy items
    while @can_move(backlogs, tried, id) { tried.push(id) }
    tried.count(item => item == id) >= @network.transfers[id].smallest_load
  })
}

// Returns the first of the transfers with the greatest gain, among those that can move an item.
fn Model.best_of(self, backlogs: [Amount], items: [TransferId], ids: [TransferId]) -> TransferId? {
  var best: TransferId? = none
  for id in ids {
    if not @can_move(backlogs, items, id) { continue }
    if best is some(leader) and @gain(backlogs, leader) >= @gain(backlogs, id) { continue }
    best = id
  }

  best
}

pub fn Model.plan(self, backlogs: [Amount], id: CombinationId) -> Plan {
  listed = @network.combinations[id].transfers.filter(way => not @jammed.has(way))
  overdue = [0, 1, 2, 3].filter_map(q => @lateness(backlogs, q).map(lateness => (-lateness, q)))

  var items = List<TransferId>()  // The transfer that moves each item.
  for (_, q) in overdue.sorted() {
    ways = listed.filter(way => @source(way) == q)
    loaded = @worth_sending(backlogs, items, ways)
    preferred = @best_of(backlogs, items, loaded.filter(way => @gain(backlogs, way) > 0))

    // The loaded ones are put first, so that they win a tie.
    way_out = (preferred else @best_of(backlogs, items, loaded + ways)) else continue
    while @can_move(backlogs, items, way_out) { items.push(way_out) }
  }

  gainful = listed.filter(way => @gain(backlogs, way) > 0)
  while @best_of(backlogs, items, @worth_sending(backlogs, items, gainful)) is some(next) {
    items.push(next)
  }

  var moved = Map<TransferId, Int>()
  for item in items { moved.increment(item) }
  orders = moved.map((transfer, amount) => Move { transfer, amount })
  Plan { combination: id, orders, score: @score(backlogs, id, orders) }
}

// Returns the lateness of each overdue queue that a plan has an order from.
fn Model.latenesses(self, backlogs: [Amount], plan: Plan) -> List<Int> {
  plan.orders.filter_map(order => @lateness(backlogs, @source(order.transfer)))
}

pub fn Model.choose(self, backlogs: [Amount], allowed: [CombinationId]) -> Plan? {
  if @running() is some(id) and allowed.has(id) {
    if @run_length() < @network.combinations[id].shortest_run { return @plan(backlogs, id) }
  }

  var plans = allowed.map(id => @plan(backlogs, id))
  if plans.flat_map(plan => @latenesses(backlogs, plan)).max() is some(greatest) {
    plans.retain(plan => @latenesses(backlogs, plan).has(greatest))
  }

  plans.min_by(plan => (-Int(plan.score), @running() != plan.combination, Int(plan.combination)))
}

// The same model, but with these budgets free to spend.
pub fn Model.without_debts_in(take self, budgets: [BudgetId]) -> Model {
  for id in budgets { @debts[Int(id)] = 0 }
  self
}
