// The description of a network: its queues, budgets, transfers and permitted combinations.

part of backpressure

// Each kind of id counts from 0, in the order of adding. An id doesn't record which network it came
// from, so use it only with that one.
pub type QueueId = index of Network.queues
pub type BudgetId = index of Network.budgets
pub type TransferId = index of Network.transfers
pub type CombinationId = index of Network.combinations

pub data Queue {
  capacity: Amount?,             // With none, it can fit anything.
  longest_wait: Amount? = none,  // Once it has waited this many ticks with items, it's overdue.
}

// The limit is what may be spent in a tick, on average.
pub data Budget { limit: Amount }

pub data Cost { budget: BudgetId, amount: Amount }

pub data Transfer {
  from: QueueId,
  to: QueueId?,                 // With none, the items leave the network.
  rate: Amount,                 // The most items that it can move in a tick.
  unit_costs: List<Cost> = [],  // Spent for each item that moves.
  smallest_load: Amount = 0,    // The fewest items that are worth sending at once.
}

// Transfers that may run at the same time. One with no transfers lets the network stand idle.
//
// A budget that pays for start costs can't also pay for running or unit costs, anywhere in the
// network. Whichever use comes second is refused as `:shared_budget`.
pub data Combination {
  transfers: List<TransferId>,
  running_costs: List<Cost> = [],  // Spent in each tick that it runs, even if nothing moves.
  start_costs: List<Cost> = [],    // Spent each time that it takes over.
  changeover: Amount = 0,          // Taken off its score while it isn't the one running.
  shortest_run: Amount = 0,        // Once it starts, it's chosen for this many ticks in all.
}

pub type Network {
  pub readonly queues: List<Queue>,
  pub readonly budgets: List<Budget>,
  pub readonly transfers: List<Transfer>,
  pub readonly combinations: List<Combination>,
  purposes: List<Purpose?>,  // What each budget pays for, if anything spends it yet.
  has_longest_waits: Bool,   // Lets a network that has none skip the search for overdue queues.
}
  claim every transfer in @transfers { is_sound_transfer(transfer, @queues.size, @budgets.size) }
  claim every combination in @combinations {
    is_sound_combination(combination, @transfers.size, @budgets.size)
  }

  claim keeps_starts_apart(@transfers, @combinations)
  claim @purposes.size == @budgets.size
  claim every budget: BudgetId {
    has_purpose(@purposes, budget, :starts) == pays_for_starts(@combinations, budget)
      and has_purpose(@purposes, budget, :work) == pays_for_work(@transfers, @combinations, budget)
  }

  claim @has_longest_waits == any_longest_wait(@queues)

// The private fields follow from the others, so users may compare networks.
Network is Equal

pub fn Network.new() -> Network {
  Network {
    queues: [],
    budgets: [],
    transfers: [],
    combinations: [],
    purposes: [],
    has_longest_waits: false,
  }
}

pub fn Network.add_queue(
  edit self,
  capacity: Amount? = none,
  longest_wait: Amount? = none,
) -> QueueId {
  claim identical(self, Network {
    ..old self,
    queues: @queues,
    has_longest_waits: @has_longest_waits,
  })

  claim @queues == old @queues + [Queue { capacity, longest_wait }]
    and Int(result) == old @queues.size

  @queues.push(Queue { capacity, longest_wait })
  if longest_wait is not none { @has_longest_waits = true }
  QueueId.at(@queues, @queues.size - 1)
}

pub fn Network.add_budget(edit self, limit: Amount) -> BudgetId {
  claim identical(self, Network { ..old self, budgets: @budgets, purposes: @purposes })
  claim @budgets == old @budgets + [Budget { limit }] and Int(result) == old @budgets.size

  @budgets.push(Budget { limit })
  @purposes.push(none)
  BudgetId.at(@budgets, @budgets.size - 1)
}

pub fn Network.add_transfer(edit self, take transfer: Transfer) -> TransferId fails Problem {
  spec is_sound = is_sound_transfer(old transfer, old @queues.size, old @budgets.size)
  spec proposed = old @transfers + [old transfer]

  claim succeeds == (is_sound and keeps_starts_apart(proposed, @combinations))
  claim identical(self, Network { ..old self, transfers: @transfers, purposes: @purposes })
  claim if succeeds {
    @transfers == proposed and Int(result) == old @transfers.size
  }

  claim if fails { identical(self, old self) }

  if Int(transfer.from) >= @queues.size { fail :unknown_queue(transfer.from) }
  if transfer.to is some(to) {
    if Int(to) >= @queues.size { fail :unknown_queue(to) }

    // This one could never gain anything, so its items would wait without explanation.
    if to == transfer.from { fail :feeds_itself(to) }
  }

  @check_costs(transfer.unit_costs)
  if transfer.smallest_load > transfer.rate { fail :load_above_rate }
  assign_purposes(edit @purposes, transfer.unit_costs, start_costs: [])
  @transfers.push(transfer)
  TransferId.at(@transfers, @transfers.size - 1)
}

pub fn Network.add_combination(edit self, take combination: Combination) -> CombinationId
    fails Problem {
  spec is_sound = is_sound_combination(old combination, old @transfers.size, old @budgets.size)
  spec proposed = old @combinations + [old combination]

  claim succeeds == (is_sound and keeps_starts_apart(@transfers, proposed))
  claim identical(self, Network { ..old self, combinations: @combinations, purposes: @purposes })
  claim if succeeds {
    @combinations == proposed and Int(result) == old @combinations.size
  }

  claim if fails { identical(self, old self) }

  var listed = Set<TransferId>()
  for at, id in combination.transfers {
    invariant every other: TransferId {
      listed.has(other) == combination.transfers[..at].has(other)
    }

    if Int(id) >= @transfers.size { fail :unknown_transfer(id) }

    // A transfer that's listed twice would be ordered to run at twice its rate.
    if listed.has(id) { fail :repeated_transfer(id) }
    listed.add(id)
  }

  @check_costs(combination.running_costs)
  @check_costs(combination.start_costs)
  assign_purposes(edit @purposes, combination.running_costs, combination.start_costs)
  @combinations.push(combination)
  CombinationId.at(@combinations, @combinations.size - 1)
}

fn Network.check_costs(self, costs: [Cost]) fails Problem {
  for cost in costs {
    if Int(cost.budget) >= @budgets.size { fail :unknown_budget(cost.budget) }
  }
}

pub spec fn any_longest_wait(queues: [Queue]) -> Bool {
  any queue in queues { queue.longest_wait is not none }
}

spec fn are_sound_costs(costs: [Cost], budgets: Int) -> Bool {
  every cost in costs { Int(cost.budget) < budgets }
}

spec fn is_sound_transfer(transfer: Transfer, queues: Int, budgets: Int) -> Bool {
  Int(transfer.from) < queues
    and (if transfer.to is some(to) { Int(to) < queues and to != transfer.from })
    and are_sound_costs(transfer.unit_costs, budgets)
    and transfer.smallest_load <= transfer.rate
}

// Each id names a transfer, and none is there twice.
spec fn are_sound_ids(ids: [TransferId], transfers: Int) -> Bool {
  every i, id in ids {
    Int(id) < transfers and every j in 0..i { ids[j] != id }
  }
}

spec fn is_sound_combination(combination: Combination, transfers: Int, budgets: Int) -> Bool {
  are_sound_ids(combination.transfers, transfers)
    and are_sound_costs(combination.running_costs, budgets)
    and are_sound_costs(combination.start_costs, budgets)
}
