// Compares the package with a slow model on random networks. The model moves one item at a time,
// and prices a whole tick's spending at once. It calls none of the package's functions.
import backpressure {
  Amount, BudgetId, Combination, CombinationId, Cost, Move, Network, Plan, QueueId, Scheduler,
  Transfer, TransferId, Weight,
}
import random { Rng }

const work_budgets = [BudgetId(0), BudgetId(1)]
const start_budgets = [BudgetId(2), BudgetId(3)]

type Model {
  network: Network,
  weight: Int,
  debts: List<Int>,
  history: List<CombinationId?> = [],  // What ran in each tick so far.
  waits: List<Int> = [0, 0, 0, 0],
  jammed: List<TransferId> = [],
}

fn Model.running(self) -> CombinationId? { try @history.last() }

fn Model.run_length(self) -> Int {
  if @running() is none { return 0 }
  @history.reversed().find_where(ran => ran != @running()) else @history.size
}

fn Model.spending(self, ran: CombinationId?, moved: [Move]) -> List<Int> {
  var bills = List<Cost>()
  if ran is some(id) {
    bills.extend(@network.combinations[id].running_costs)
    if ran != @running() { bills.extend(@network.combinations[id].start_costs) }
  }

  for move in moved {
    for _ in 0..move.amount { bills.extend(@network.transfers[move.transfer].unit_costs) }
  }

  var spent = List.filled(@debts.size, 0)
  for bill in bills { spent[Int(bill.budget)] += bill.amount }
  spent
}

fn Model.record(edit self, ran: CombinationId?, moved: [Move]) {
  for b, spent in @spending(ran, moved) {
    @debts[b] = max(0, @debts[b] + spent - @network.budgets[b].limit)
  }

  @history.push(ran)
}

// Comes before the same tick's `record`.
fn Model.count_waits(edit self, backlogs: [Amount], ran: CombinationId?, moved: [Move]) {
  ordered_from =
    (ran.map(id => @plan(backlogs, id).orders) else []).map(order => @source(order.transfer))
  @waits = List.filled_by(@waits.size, q => {
    has_left = moved.any(move => move.amount > 0 and @source(move.transfer) == q)
    had_its_turn = @lateness(backlogs, q) is not none and ordered_from.has(q)
    if backlogs[q] == 0 or has_left or had_its_turn { 0 } else { @waits[q] + 1 }
  })
}

fn Model.source(self, id: TransferId) -> Int { Int(@network.transfers[id].from) }

fn Model.score(self, backlogs: [Amount], ran: CombinationId?, moved: [Move]) -> Int {
  var score = 0
  for move in moved {
    transfer = @network.transfers[move.transfer]
    score += @weight * move.amount * backlogs[Int(transfer.from)]
    if transfer.to is some(to) { score -= @weight * move.amount * backlogs[Int(to)] }
  }

  for b, spent in @spending(ran, moved) { score -= @debts[b] * spent }
  if ran is some(id) and ran != @running() { score -= @network.combinations[id].changeover }
  score
}

fn Model.gain(self, backlogs: [Amount], id: TransferId) -> Int {
  @score(backlogs, none, [Move { transfer: id, amount: 1 }])
}

// Returns none if the queue isn't overdue.
fn Model.lateness(self, backlogs: [Amount], q: Int) -> Int? {
  longest_wait = try @network.queues[QueueId(q)].longest_wait
  if backlogs[q] > 0 and @waits[q] >= longest_wait { @waits[q] - longest_wait } else { none }
}

// Says whether a transfer can move one more item, after those that have moved already.
fn Model.can_move(self, backlogs: [Amount], items: [TransferId], id: TransferId) -> Bool {
  transfer = @network.transfers[id]
  if items.count(item => item == id) == transfer.rate { return false }
  if items.count(item => @source(item) == @source(id)) == backlogs[@source(id)] { return false }
  to = transfer.to else return true
  capacity = @network.queues[to].capacity else return true
  backlogs[Int(to)] + items.count(item => @network.transfers[item].to == to) < capacity
}

// Returns the transfers that would reach their smallest loads, if they moved all that they could.
fn Model.worth_sending(
  self,
  backlogs: [Amount],
  items: [TransferId],
  ids: [TransferId],
) -> List<TransferId> {
  ids.filter(id => {
    var tried = copy items
    while @can_move(backlogs, tried, id) { tried.push(id) }
    tried.count(item => item == id) >= @network.transfers[id].smallest_load
  })
}

// Returns the first of the transfers with the greatest gain, among those that can move an item.
fn Model.best_of(self, backlogs: [Amount], items: [TransferId], ids: [TransferId]) -> TransferId? {
  var best: TransferId? = none
  for id in ids {
    if not @can_move(backlogs, items, id) { continue }
    if best is some(leader) and @gain(backlogs, leader) >= @gain(backlogs, id) { continue }
    best = id
  }

  best
}

fn Model.plan(self, backlogs: [Amount], id: CombinationId) -> Plan {
  listed = @network.combinations[id].transfers.filter(way => not @jammed.has(way))
  overdue = [0, 1, 2, 3].filter_map(q => @lateness(backlogs, q).map(lateness => (-lateness, q)))

  var items = List<TransferId>()  // The transfer that moves each item.
  for (_, q) in overdue.sorted() {
    ways = listed.filter(way => @source(way) == q)
    loaded = @worth_sending(backlogs, items, ways)
    preferred = @best_of(backlogs, items, loaded.filter(way => @gain(backlogs, way) > 0))

    // The loaded ones are put first, so that they win a tie.
    way_out = (preferred else @best_of(backlogs, items, loaded + ways)) else continue
    while @can_move(backlogs, items, way_out) { items.push(way_out) }
  }

  gainful = listed.filter(way => @gain(backlogs, way) > 0)
  while @best_of(backlogs, items, @worth_sending(backlogs, items, gainful)) is some(next) {
    items.push(next)
  }

  var moved = Map<TransferId, Int>()
  for item in items { moved.increment(item) }
  orders = moved.map((transfer, amount) => Move { transfer, amount })
  Plan { combination: id, orders, score: @score(backlogs, id, orders) }
}

// Returns the lateness of each overdue queue that a plan has an order from.
fn Model.latenesses(self, backlogs: [Amount], plan: Plan) -> List<Int> {
  plan.orders.filter_map(order => @lateness(backlogs, @source(order.transfer)))
}

fn Model.choose(self, backlogs: [Amount], allowed: [CombinationId]) -> Plan? {
  if @running() is some(id) and allowed.has(id) {
    if @run_length() < @network.combinations[id].shortest_run { return @plan(backlogs, id) }
  }

  var plans = allowed.map(id => @plan(backlogs, id))
  if plans.flat_map(plan => @latenesses(backlogs, plan)).max() is some(greatest) {
    plans.retain(plan => @latenesses(backlogs, plan).has(greatest))
  }

  plans.min_by(plan => (-Int(plan.score), @running() != plan.combination, Int(plan.combination)))
}

// The same model, but with no debt to make a start dear.
fn Model.with_free_starts(take self) -> Model {
  for id in start_budgets { @debts[Int(id)] = 0 }
  self
}

// Returns up to `most` different numbers below `count`, in any order.
fn some_of(edit rng: Rng, count: Size, most: Size) -> List<Int> {
  var numbers = List.filled_by(count, n => Int(n))
  rng.shuffle(edit numbers)
  numbers.truncate(rng.below(most + 1))
  numbers
}

fn random_costs(edit rng: Rng, budgets: [BudgetId; 2]) -> List<Cost> {
  List.filled_by(rng.below(3), _ => Cost { budget: budgets[rng.below(2)], amount: rng.below(3) })
}

// The numbers are small, so that ties and shortages are common. Starts spend little, so their
// limits have to be lower still for them to run up debts.
fn random_network(edit rng: Rng) -> Network {
  var network = Network.new()
  for _ in 0..4 {
    _ = network.add_queue(if rng.below(3) == 0 { none } else { rng.below(9) })
  }

  for _ in work_budgets { _ = network.add_budget(rng.below(8)) }
  for _ in start_budgets { _ = network.add_budget(rng.below(2)) }
  for _ in 0..7 {
    (from, to) = (QueueId(rng.below(4)), QueueId(rng.below(4)))
    _ = network.add_transfer(Transfer {
      from,
      to: if to == from { none } else { to },
      rate: rng.below(6),
      unit_costs: random_costs(edit rng, work_budgets),
    })
  }

  for _ in 0..4 {
    _ = network.add_combination(Combination {
      transfers: some_of(edit rng, 7, 6).map(n => TransferId(n)),
      running_costs: random_costs(edit rng, work_budgets),
      start_costs: random_costs(edit rng, start_budgets),
      changeover: rng.below(3),
    })
  }

  network
}

fn with_random_timing(edit rng: Rng, network: Network) -> Network {
  var timed = Network.new()
  for queue in network.queues {
    _ = timed.add_queue(queue.capacity, if rng.below(4) == 0 { none } else { rng.below(4) })
  }

  for budget in network.budgets { _ = timed.add_budget(budget.limit) }
  for transfer in network.transfers { _ = timed.add_transfer(transfer) }
  for combination in network.combinations {
    _ = timed.add_combination(Combination { ..combination, shortest_run: rng.below(5) })
  }

  timed
}

fn with_random_loads(edit rng: Rng, network: Network, most: Amount = 5) -> Network {
  var loaded = Network.new()
  for queue in network.queues { _ = loaded.add_queue(queue.capacity, queue.longest_wait) }
  for budget in network.budgets { _ = loaded.add_budget(budget.limit) }
  for transfer in network.transfers {
    smallest_load = rng.below(min(transfer.rate, most) + 1)
    _ = loaded.add_transfer(Transfer { ..transfer, smallest_load })
  }

  for combination in network.combinations { _ = loaded.add_combination(combination) }
  loaded
}

// Marks or clears a transfer, which may be marked or clear already.
fn change_a_mark(edit rng: Rng, edit scheduler: Scheduler, edit model: Model) {
  id = TransferId(rng.below(7))
  if rng.below(2) == 0 {
    scheduler.mark_jam(id)
    model.jammed.push_unique(id)
  } else {
    scheduler.clear_jam(id)
    model.jammed.retain(other => other != id)
  }
}

// Returns how many choices the price of a start decided.
fn compare_with_model(
  seed: u32,
  is_timed: Bool = false,
  has_loads: Bool = false,
  has_jams: Bool = false,
) -> Int {
  var rng = random.new(seed), decided_by_starts = 0, network = random_network(edit rng)
  if is_timed { network = with_random_timing(edit rng, network) }
  if has_loads { network = with_random_loads(edit rng, network) }
  weight: Weight = 1 + rng.below(4)
  var scheduler = Scheduler.new(network, weight)
  var model = Model { network, weight, debts: [0, 0, 0, 0] }
  all = List.filled_by(4, n => CombinationId(n))

  for _ in 0..12 {
    backlogs = List.filled_by(4, _ => Amount(rng.below(10)))
    allowed = some_of(edit rng, 4, 4).map(n => CombinationId(n))
    if has_jams { change_a_mark(edit rng, edit scheduler, edit model) }
    for id in all {
      expect scheduler.plan(backlogs, id) == model.plan(backlogs, id)
    }

    expect scheduler.choose(backlogs) == model.choose(backlogs, all)
    best = scheduler.choose_among(backlogs, allowed)
    expect best == model.choose(backlogs, allowed)
    if best?.combination != model.with_free_starts().choose(backlogs, allowed)?.combination {
      decided_by_starts += 1
    }

    // What happens isn't always what was planned.
    ran = if rng.below(4) == 0 { CombinationId(rng.below(4)) } else { best?.combination }
    moved =
      (best?.orders else []).map(order => Move { ..order, amount: rng.below(order.amount + 2) })
    if has_jams { change_a_mark(edit rng, edit scheduler, edit model) }
    if is_timed {
      scheduler.record(ran, moved, backlogs)
      model.count_waits(backlogs, ran, moved)
    } else {
      scheduler.record(ran, moved)
    }

    model.record(ran, moved)
    expect scheduler.debts.map(debt => Int(debt)) == model.debts and scheduler.running == ran
    expect scheduler.run_length == model.run_length()
    expect scheduler.waits.map(wait => Int(wait)) == model.waits
    expect scheduler.jammed == Set.of(model.jammed)
  }

  decided_by_starts
}

test "plans, choices and debts agree with the model" (seed: u32) { _ = compare_with_model(seed) }

test "with timing, plans, choices, debts and counts agree with the model" (seed: u32) {
  _ = compare_with_model(seed, is_timed: true)
}

test "the comparison reaches choices that the price of a start decides" {
  expect List.filled_by(100, seed => compare_with_model(u32(seed))).sum() >= 15
}

test "with smallest loads, they agree with the model too" (seed: u32, is_timed: Bool) {
  _ = compare_with_model(seed, is_timed, has_loads: true)
}

test "as marks come and go, plans, choices and waits are as if those transfers weren't listed" (
  seed: u32,
  is_timed: Bool,
  has_loads: Bool,
) {
  _ = compare_with_model(seed, is_timed, has_loads, has_jams: true)
}

fn loads_change_a_plan(seed: u32, most: Amount) -> Bool {
  var rng = random.new(seed)
  untimed = random_network(edit rng)
  network = with_random_timing(edit rng, untimed)
  (plain, loaded) =
    (Scheduler.new(network), Scheduler.new(with_random_loads(edit rng, network, most)))
  backlogs = List.filled_by(4, _ => Amount(rng.below(10)))
  all = List.filled_by(4, n => CombinationId(n))
  all.any(id => loaded.plan(backlogs, id) != plain.plan(backlogs, id))
}

test "smallest loads of 0 and 1 change no plan" (seed: u32) {
  expect not loads_change_a_plan(seed, most: 1)
}

test "the random networks reach plans that larger loads change" {
  expect List.filled_by(100, seed => u32(seed)).count(seed => loads_change_a_plan(seed, most: 5))
    >= 25
}

// This goes by the package's orders, and uses the model only for gains and for what could move.
// Returns how many orders gained nothing though their queue had another way out.
fn expect_no_needless_loss(seed: u32) -> Int {
  var rng = random.new(seed), contested = 0, network = random_network(edit rng)
  network = with_random_timing(edit rng, network)
  network = with_random_loads(edit rng, network)
  var scheduler = Scheduler.new(network)
  for _ in 0..12 {
    [backlogs, debts, waits] = [10, 4, 6].map(n => List.filled_by(4, _ => Amount(rng.below(n))))
      else panic("there are three")
    scheduler.restore(debts, none, waits: waits)
    model = Model { network, weight: 1, debts: debts.map(debt => Int(debt)) }
    for n, combination in network.combinations {
      var items = List<TransferId>()
      for Move { transfer, amount } in scheduler.plan(backlogs, CombinationId(n)).orders {
        gain = model.gain(backlogs, transfer)
        ways = combination.transfers.filter(way => {
          model.source(way) == model.source(transfer) and model.can_move(backlogs, items, way)
        })

        expect gain > 0 or ways.all(way => model.gain(backlogs, way) <= gain)
        if gain <= 0 and ways.size > 1 { contested += 1 }
        items.grow_by(amount, transfer)
      }
    }
  }

  contested
}

test "no order gains nothing while another way out of its queue would gain more" (seed: u32) {
  _ = expect_no_needless_loss(seed)
}

test "the random networks reach losing orders that had another way out" {
  expect List.filled_by(100, seed => expect_no_needless_loss(u32(seed))).sum() >= 100
}

fn scaled_costs(costs: [Cost], factor: Amount, copies: Size = 1) -> List<Cost> {
  costs.flat_map(cost => List.filled(copies, Cost { ..cost, amount: cost.amount * factor }))
}

// Splits each item into `parts`, which multiplies every gain by that, and every score by its
// square. It drops the changeovers, which couldn't grow enough to keep up. Each running and start
// cost is listed `copies` times, since it takes several to pass an i128.
fn subdivided(network: Network, parts: Amount, copies: Size) -> Network {
  var fine = Network.new()
  for queue in network.queues {
    _ = fine.add_queue(queue.capacity.map(n => Amount(n * parts)), queue.longest_wait)
  }

  for budget in network.budgets { _ = fine.add_budget(budget.limit) }
  for transfer in network.transfers {
    unit_costs = scaled_costs(transfer.unit_costs, parts)
    (rate, smallest_load) = (transfer.rate * parts, transfer.smallest_load * parts)
    _ = fine.add_transfer(Transfer { ..transfer, rate, unit_costs, smallest_load })
  }

  for combination in network.combinations {
    _ = fine.add_combination(Combination {
      transfers: combination.transfers,
      running_costs: scaled_costs(combination.running_costs, parts * parts, copies),
      start_costs: scaled_costs(combination.start_costs, parts * parts, copies),
      shortest_run: combination.shortest_run,
    })
  }

  fine
}

// Returns how many scores the price of a start took below the smallest i128.
fn compare_at_large_scale(seed: u32, is_timed: Bool = false, has_loads: Bool = false) -> Int {
  var rng = random.new(seed), sunk_by_starts = 0, network = random_network(edit rng)
  if is_timed { network = with_random_timing(edit rng, network) }
  if has_loads { network = with_random_loads(edit rng, network) }
  (parts, factor) = (1 << 30, 1 << 60)
  for _ in 0..12 {
    debts = List.filled_by(4, _ => Int(rng.below(8)))
    copies = 1 + rng.below(16)
    model = Model {
      network: subdivided(network, 1, copies),
      weight: 1 + rng.below(7),
      debts,
      history: [CombinationId(rng.below(4))],
      waits: List.filled_by(4, _ => if is_timed { Int(rng.below(6)) } else { 0 }),
    }

    var scheduler = Scheduler.new(subdivided(network, parts, copies), model.weight * factor)
    waits = model.waits.map(wait => Amount(wait))
    scheduler.restore(debts.map(debt => Amount(debt * factor)), model.running(), waits: waits)

    backlogs = List.filled_by(4, _ => Amount(rng.below(10)))
    large_backlogs = backlogs.map(backlog => Amount(backlog * parts))
    allowed = some_of(edit rng, 4, 4).map(n => CombinationId(n))
    var gains_fit = true
    for id in allowed {
      small = model.plan(backlogs, id)
      gains = model.score(backlogs, none, small.orders)
      if gains >= 128 { gains_fit = false }
      if small.score < -128 <= model.with_free_starts().plan(backlogs, id).score {
        sunk_by_starts += 1
      }

      if gains >= 128 or small.score < -128 {
        expect scheduler.plan(large_backlogs, id) fails :score_too_large
      } else {
        expect scheduler.plan(large_backlogs, id) == Plan {
          combination: id,
          orders: small.orders.map(order => Move { ..order, amount: order.amount * parts }),
          score: small.score * factor * parts * parts,
        }
      }
    }

    best = model.choose(backlogs, allowed.filter(id => model.plan(backlogs, id).score >= -128))
    if gains_fit and (best is not none or allowed.is_empty()) {
      expect scheduler.choose_among(large_backlogs, allowed)?.combination == best?.combination
    } else {
      expect scheduler.choose_among(large_backlogs, allowed) fails :score_too_large
    }
  }

  sunk_by_starts
}

test "at 2^120 times the model's scores, plans and choices are exact, or refused just when too large" (
  seed: u32,
) {
  _ = compare_at_large_scale(seed)
}

test "with timing, plans and choices at that scale are exact too, or passed over just when too low" (
  seed: u32,
) {
  _ = compare_at_large_scale(seed, is_timed: true)
}

test "with smallest loads, plans and choices at that scale are exact too" (
  seed: u32,
  is_timed: Bool,
) {
  _ = compare_at_large_scale(seed, is_timed, has_loads: true)
}

test "the large-scale comparison reaches scores that the price of a start takes below an i128" {
  expect List.filled_by(100, seed => compare_at_large_scale(u32(seed))).sum() >= 80
}
