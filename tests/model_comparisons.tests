// Compares the package with the slow model, on random networks.
import backpressure { Amount, CombinationId, Move, Scheduler, TransferId, Weight }
import random { Rng }
import ./model { Model }
import ./model_inputs {
  add_random_loads, all_combinations, budget_count, combination_count, queue_count, random_allowed,
  random_amounts, random_backlogs, random_blueprint, start_budgets,
}

// Marks or clears a transfer, which may be marked or clear already.
fn change_a_mark(edit rng: Rng, edit scheduler: Scheduler, edit model: Model) {
  id = TransferId(rng.below(7))
  if rng.below(2) == 0 {
    scheduler.mark_jam(id)
    model.jammed.push_unique(id)
  } else {
    scheduler.clear_jam(id)
    model.jammed.retain(other => other != id)
  }
}

// Returns how many choices the price of a start decided.
fn compare_with_model(
  seed: u32,
  is_timed: Bool = false,
  has_loads: Bool = false,
  has_jams: Bool = false,
) -> Int {
  var rng = random.new(seed), decided_by_starts = 0
  network = random_blueprint(edit rng, is_timed, has_loads).network()
  weight: Weight = 1 + rng.below(4)
  var scheduler = Scheduler.new(network, weight)
  var model = Model.new(network, weight)

  for _ in 0..12 {
    backlogs = random_backlogs(edit rng)
    allowed = random_allowed(edit rng)
    if has_jams { change_a_mark(edit rng, edit scheduler, edit model) }
    for id in all_combinations {
      expect scheduler.plan(backlogs, id) == model.plan(backlogs, id)
    }

    expect scheduler.choose(backlogs) == model.choose(backlogs, all_combinations)
    best = scheduler.choose_among(backlogs, allowed)
    expect best == model.choose(backlogs, allowed)
    free_starts = model.without_debts_in(start_budgets)
    if best?.combination != free_starts.choose(backlogs, allowed)?.combination {
      decided_by_starts += 1
    }

    // What happens isn't always what was planned.
    var ran = best?.combination
    if rng.below(4) == 0 { ran = CombinationId(rng.below(combination_count)) }
    moved =
      (best?.orders else []).map(order => Move { ..order, amount: rng.below(order.amount + 2) })
    if has_jams { change_a_mark(edit rng, edit scheduler, edit model) }
    if is_timed {
      scheduler.record(ran, moved, backlogs)
      model.count_waits(backlogs, ran, moved)
    } else {
      scheduler.record(ran, moved)
    }

    model.record(ran, moved)
    expect scheduler.debts.map(debt => Int(debt)) == model.debts and scheduler.running == ran
    expect scheduler.run_length == model.run_length()
    expect scheduler.waits.map(wait => Int(wait)) == model.waits
    expect scheduler.jammed == Set.of(model.jammed)
  }

  decided_by_starts
}

test "plans, choices and debts agree with the model" (seed: u32) { _ = compare_with_model(seed) }

test "with timing, plans, choices, debts and counts agree with the model" (seed: u32) {
  _ = compare_with_model(seed, is_timed: true)
}

test "the comparison reaches choices that the price of a start decides" {
  expect List.filled_by(100, seed => compare_with_model(u32(seed))).sum() >= 15
}

test "with smallest loads, they agree with the model too" (seed: u32, is_timed: Bool) {
  _ = compare_with_model(seed, is_timed, has_loads: true)
}

test "as marks come and go, plans, choices and waits are as if those transfers weren't listed" (
  seed: u32,
  is_timed: Bool,
  has_loads: Bool,
) {
  _ = compare_with_model(seed, is_timed, has_loads, has_jams: true)
}

fn loads_change_a_plan(seed: u32, most: Amount) -> Bool {
  var rng = random.new(seed)
  var blueprint = random_blueprint(edit rng, is_timed: true, has_loads: false)
  plain = Scheduler.new(blueprint.network())
  add_random_loads(edit rng, edit blueprint, most)
  loaded = Scheduler.new(blueprint.network())
  backlogs = random_backlogs(edit rng)
  all_combinations.any(id => loaded.plan(backlogs, id) != plain.plan(backlogs, id))
}

test "smallest loads of 0 and 1 change no plan" (seed: u32) {
  expect not loads_change_a_plan(seed, most: 1)
}

test "the random networks reach plans that larger loads change" {
  expect List.filled_by(100, seed => u32(seed)).count(seed => loads_change_a_plan(seed, most: 5))
    >= 25
}

// This goes by the package's orders, and uses the model only for gains and for what could move.
// Returns how many orders gained nothing though their queue had another way out.
fn expect_no_needless_loss(seed: u32) -> Int {
  var rng = random.new(seed), contested = 0
  network = random_blueprint(edit rng, is_timed: true, has_loads: true).network()
  var scheduler = Scheduler.new(network)
  for _ in 0..12 {
    backlogs = random_backlogs(edit rng)
    debts = random_amounts(edit rng, budget_count, below: 4)
    waits = random_amounts(edit rng, queue_count, below: 6)
    scheduler.restore(debts, none, waits: waits)
    model = Model { ..Model.new(network, weight: 1), debts: debts.map(debt => Int(debt)) }
    for n, combination in network.combinations {
      var items = List<TransferId>()
      for Move { transfer, amount } in scheduler.plan(backlogs, CombinationId(n)).orders {
        gain = model.gain(backlogs, transfer)
        ways = combination.transfers.filter(way => {
          model.source(way) == model.source(transfer) and model.can_move(backlogs, items, way)
        })

        expect gain > 0 or ways.all(way => model.gain(backlogs, way) <= gain)
        if gain <= 0 and ways.size > 1 { contested += 1 }
        items.grow_by(amount, transfer)
      }
    }
  }

  contested
}

test "no order gains nothing while another way out of its queue would gain more" (seed: u32) {
  _ = expect_no_needless_loss(seed)
}

test "the random networks reach losing orders that had another way out" {
  expect List.filled_by(100, seed => expect_no_needless_loss(u32(seed))).sum() >= 100
}
