// Compares the package with the slow model, on networks that are scaled up to scores near 2^127.
import backpressure { Amount, CombinationId, Cost, Move, Network, Plan, Scheduler }
import random
import ./model { Model }
import ./model_inputs {
  budget_count, combination_count, queue_count, random_allowed, random_backlogs, random_blueprint,
  start_budgets,
}
import ./builders { Blueprint }

fn scaled_costs(costs: [Cost], factor: Amount, copies: Size = 1) -> List<Cost> {
  costs.flat_map(cost => List.filled(copies, Cost { ..cost, amount: cost.amount * factor }))
}

// Splits each item into `parts`, which multiplies every gain by that, and every score by its
// square. It drops the changeovers, which couldn't grow enough to keep up. Each running and start
// cost is listed `copies` times, since it takes several to pass an i128.
fn subdivided(take blueprint: Blueprint, parts: Amount, copies: Size) -> Network {
  for edit queue in blueprint.queues { queue.capacity = queue.capacity.map(n => Amount(n * parts)) }
  for edit transfer in blueprint.transfers {
    transfer.rate *= parts
    transfer.smallest_load *= parts
    transfer.unit_costs = scaled_costs(transfer.unit_costs, parts)
  }

  for edit combination in blueprint.combinations {
    combination.running_costs = scaled_costs(combination.running_costs, parts * parts, copies)
    combination.start_costs = scaled_costs(combination.start_costs, parts * parts, copies)
    combination.changeover = 0
  }

  blueprint.network()
}

// Returns how many scores the price of a start took below the smallest i128.
fn compare_at_large_scale(seed: u32, is_timed: Bool = false, has_loads: Bool = false) -> Int {
  var rng = random.new(seed), sunk_by_starts = 0
  blueprint = random_blueprint(edit rng, is_timed, has_loads)
  (parts, factor) = (1 << 30, 1 << 60)
  for _ in 0..12 {
    debts = List.filled_by(budget_count, _ => Int(rng.below(8)))
    copies = 1 + rng.below(16)
    model = Model {
      network: subdivided(blueprint, 1, copies),
      weight: 1 + rng.below(7),
      debts,
      history: [CombinationId(rng.below(combination_count))],
      waits: List.filled_by(queue_count, _ => if is_timed { Int(rng.below(6)) } else { 0 }),
    }

    var scheduler = Scheduler.new(subdivided(blueprint, parts, copies), model.weight * factor)
    waits = model.waits.map(wait => Amount(wait))
    scheduler.restore(debts.map(debt => Amount(debt * factor)), model.running(), waits: waits)

    backlogs = random_backlogs(edit rng)
    large_backlogs = backlogs.map(backlog => Amount(backlog * parts))
    allowed = random_allowed(edit rng)
    var gains_fit = true
    for id in allowed {
      small = model.plan(backlogs, id)
      gains = model.score(backlogs, none, small.orders)
      if gains >= 128 { gains_fit = false }
      if small.score < -128 <= model.without_debts_in(start_budgets).plan(backlogs, id).score {
        sunk_by_starts += 1
      }

      if gains >= 128 or small.score < -128 {
        expect scheduler.plan(large_backlogs, id) fails :score_too_large
      } else {
        expect scheduler.plan(large_backlogs, id) == Plan {
          combination: id,
          orders: small.orders.map(order => Move { ..order, amount: order.amount * parts }),
          score: small.score * factor * parts * parts,
        }
      }
    }

    best = model.choose(backlogs, allowed.filter(id => model.plan(backlogs, id).score >= -128))
    if gains_fit and (best is not none or allowed.is_empty()) {
      expect scheduler.choose_among(large_backlogs, allowed)?.combination == best?.combination
    } else {
      expect scheduler.choose_among(large_backlogs, allowed) fails :score_too_large
    }
  }

  sunk_by_starts
}

test "at 2^120 times the model's scores, plans and choices are exact, or refused just when too large" (
  seed: u32,
) {
  _ = compare_at_large_scale(seed)
}

test "with timing, plans and choices at that scale are exact too, or passed over just when too low" (
  seed: u32,
) {
  _ = compare_at_large_scale(seed, is_timed: true)
}

test "with smallest loads, plans and choices at that scale are exact too" (
  seed: u32,
  is_timed: Bool,
) {
  _ = compare_at_large_scale(seed, is_timed, has_loads: true)
}

test "the large-scale comparison reaches scores that the price of a start takes below an i128" {
  expect List.filled_by(100, seed => compare_at_large_scale(u32(seed))).sum() >= 80
}
