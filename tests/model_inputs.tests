// Draws the networks and requests on which the package is compared with the slow model.
import backpressure {
  Amount, Budget, BudgetId, Combination, CombinationId, Cost, Queue, QueueId, Transfer, TransferId,
}
import random { Rng }
import ./builders { Blueprint }

const work_budgets = [BudgetId(0), BudgetId(1)]
pub const start_budgets = [BudgetId(2), BudgetId(3)]

pub const queue_count = 4
pub const budget_count = work_budgets.size + start_budgets.size
pub const transfer_count = 7
pub const combination_count = 4
pub const all_combinations = List.filled_by(combination_count, n => CombinationId(n))

// The numbers are small, so that ties and shortages are common. Starts spend little, so their
// limits have to be lower still for them to run up debts.
pub fn random_blueprint(edit rng: Rng, is_timed: Bool, has_loads: Bool) -> Blueprint {
  queues = List.filled_by(queue_count, _ => {
    Queue { capacity: if rng.below(3) == 0 { none } else { rng.below(9) } }
  })

  budgets = work_budgets.map(_ => Budget { limit: rng.below(8) })
    + start_budgets.map(_ => Budget { limit: rng.below(2) })
  transfers = List.filled_by(transfer_count, _ => random_transfer(edit rng))
  combinations = List.filled_by(combination_count, _ => random_combination(edit rng))
  var blueprint = Blueprint { queues, budgets, transfers, combinations }
  if is_timed { add_random_timing(edit rng, edit blueprint) }
  if has_loads { add_random_loads(edit rng, edit blueprint) }
  blueprint
}

fn random_transfer(edit rng: Rng) -> Transfer {
  (from, to) = (QueueId(rng.below(queue_count)), QueueId(rng.below(queue_count)))
  Transfer {
    from,
    to: if to == from { none } else { to },
    rate: rng.below(6),
    unit_costs: random_costs(edit rng, work_budgets),
  }
}

fn random_combination(edit rng: Rng) -> Combination {
  Combination {
    transfers: some_of(edit rng, transfer_count, most: 6).map(n => TransferId(n)),
    running_costs: random_costs(edit rng, work_budgets),
    start_costs: random_costs(edit rng, start_budgets),
    changeover: rng.below(3),
  }
}

fn random_costs(edit rng: Rng, budgets: [BudgetId; 2]) -> List<Cost> {
  List.filled_by(rng.below(3), _ => Cost { budget: budgets[rng.below(2)], amount: rng.below(3) })
}

fn add_random_timing(edit rng: Rng, edit blueprint: Blueprint) {
  for edit queue in blueprint.queues {
    queue.longest_wait = if rng.below(4) == 0 { none } else { rng.below(4) }
  }

  for edit combination in blueprint.combinations { combination.shortest_run = rng.below(5) }
}

pub fn add_random_loads(edit rng: Rng, edit blueprint: Blueprint, most: Amount = 5) {
  for edit transfer in blueprint.transfers {
    transfer.smallest_load = rng.below(min(transfer.rate, most) + 1)
  }
}

pub fn random_amounts(edit rng: Rng, count: Size, below: Size) -> List<Amount> {
  List.filled_by(count, _ => Amount(rng.below(below)))
}

pub fn random_backlogs(edit rng: Rng) -> List<Amount> {
  random_amounts(edit rng, queue_count, below: 10)
}

pub fn random_allowed(edit rng: Rng) -> List<CombinationId> {
  some_of(edit rng, combination_count, most: combination_count).map(n => CombinationId(n))
}

// Returns up to `most` different numbers below `count`, in any order.
fn some_of(edit rng: Rng, count: Size, most: Size) -> List<Int> {
  var numbers = List.filled_by(count, n => Int(n))
  rng.shuffle(edit numbers)
  numbers.truncate(rng.below(most + 1))
  numbers
}
