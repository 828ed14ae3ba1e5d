// No budget may pay for both starts and work.
import backpressure {
  Amount, BudgetId, Combination, CombinationId, Cost, Network, Problem, QueueId, Scheduler,
  Transfer, TransferId,
}
import random { Rng }
import ./helpers { refusal }

const tank = QueueId(0)
const fuel = BudgetId(0)
const power = BudgetId(1)
const wear = BudgetId(2)

// Nothing spends its budgets yet.
fn station() -> Network {
  var network = Network.new()
  _ = network.add_queue(capacity: 10)
  for _ in [fuel, power, wear] { _ = network.add_budget(limit: 2) }
  network
}

fn cost(amount: Amount, budget: BudgetId) -> Cost { Cost { budget, amount } }

fn exit(unit_costs: [Cost]) -> Transfer { Transfer { from: tank, to: none, rate: 1, unit_costs } }

fn stop(start_costs: [Cost]) -> Combination { Combination { transfers: [], start_costs } }

test "a start cost and a running cost can't share a budget, whichever comes first" {
  var network = station()
  run = Combination { transfers: [network.add_transfer(exit([]))], running_costs: [cost(5, power)] }
  halt = stop([cost(5, power)])
  (first, second) = each((halt, run), (run, halt))
  _ = network.add_combination(first)
  expect refusal(() => network.add_combination(second)) == :shared_budget(power)
}

test "a unit cost counts as work even if no combination lists its transfer" {
  (transfer, combination) = (exit([cost(2, power)]), stop([cost(20, power)]))
  var network = station()
  _ = network.add_transfer(transfer)
  expect refusal(() => network.add_combination(combination)) == :shared_budget(power)

  network = station()
  _ = network.add_combination(combination)
  expect refusal(() => network.add_transfer(transfer)) == :shared_budget(power)
}

test "one combination can't spend a budget on both, and its refusal leaves the budget free" {
  var network = station()
  halt = stop([cost(4, power)])
  both = Combination { ..halt, running_costs: [cost(3, power)] }
  expect refusal(() => network.add_combination(both)) == :shared_budget(power)
  expect network.add_combination(halt) == CombinationId(0)
  expect network.add_combination(halt) == CombinationId(1)
}

test "a cost of 0 doesn't count" {
  var network = station()
  _ = network.add_transfer(exit([cost(10, power)]))
  expect network.add_combination(stop([cost(0, power), cost(7, wear)])) succeeds
  expect network.add_transfer(exit([cost(0, wear)])) succeeds
  expect refusal(() => network.add_transfer(exit([cost(1, wear)]))) == :shared_budget(wear)
}

test "of several budgets at fault, the one that was added first is named" {
  var network = station()
  _ = network.add_transfer(exit([cost(1, fuel), cost(1, power)]))
  expect refusal(() => network.add_combination(stop([cost(1, power), cost(1, fuel)])))
    == :shared_budget(fuel)
}

test "any other fault is named before a shared budget" {
  var network = station()
  drain = network.add_transfer(exit([cost(1, fuel), cost(1, power)]))
  _ = network.add_combination(stop([cost(1, wear)]))
  stray = BudgetId(7)

  halt = stop([cost(1, power), cost(1, fuel)])
  combinations: List<(Combination, Problem)> = [
    (stop(halt.start_costs + [cost(1, stray)]), :unknown_budget(stray)),
    (
      Combination { ..halt, running_costs: [cost(1, wear), cost(0, stray)] },
      :unknown_budget(stray),
    ),
    (Combination { ..halt, transfers: [TransferId(7)] }, :unknown_transfer(TransferId(7))),
    (Combination { ..halt, transfers: [drain, drain] }, :repeated_transfer(drain)),
  ]

  for (combination, problem) in combinations {
    expect refusal(() => network.add_combination(combination)) == problem
  }

  worn = exit([cost(1, wear)])
  transfers: List<(Transfer, Problem)> = [
    (exit(worn.unit_costs + [cost(1, stray)]), :unknown_budget(stray)),
    (Transfer { ..worn, from: QueueId(7) }, :unknown_queue(QueueId(7))),
    (Transfer { ..worn, to: tank }, :feeds_itself(tank)),
  ]

  for (transfer, problem) in transfers {
    expect refusal(() => network.add_transfer(transfer)) == problem
  }
}

test "users can compare networks and schedulers, and use them as keys" {
  var network = station()
  _ = network.add_transfer(exit([cost(1, fuel)]))
  expect Scheduler.new(network) != Scheduler.new(station())
  expect Set.of([station(), network, station()]).size == 2
}

// A slow model, which looks through the whole description for each budget in turn.
fn expected_refusal(transfers: [Transfer], combinations: [Combination]) -> Problem? {
  starts = combinations.flat_map(combination => combination.start_costs)
  work = combinations.flat_map(combination => combination.running_costs)
    + transfers.flat_map(transfer => transfer.unit_costs)
  for budget in [fuel, power, wear] {
    if [starts, work].all(bills => bills.any(bill => bill.budget == budget and bill.amount > 0)) {
      return :shared_budget(budget)
    }
  }

  none
}

fn random_costs(edit rng: Rng) -> List<Cost> {
  List.filled_by(rng.below(4), _ => cost(rng.below(3), BudgetId(rng.below(3))))
}

test "refusals agree with a slow model, and change nothing" (seed: u32) {
  var rng = random.new(seed), network = station()
  for _ in 0..12 {
    before = network
    var problem: Problem? = none
    if rng.below(3) == 0 {
      transfer = exit(random_costs(edit rng))
      problem = refusal(() => network.add_transfer(transfer))
      expect problem == expected_refusal(before.transfers + [transfer], before.combinations)
    } else {
      (running_costs, start_costs) = (random_costs(edit rng), random_costs(edit rng))
      combination = Combination { transfers: [], running_costs, start_costs }
      problem = refusal(() => network.add_combination(combination))
      expect problem == expected_refusal(before.transfers, before.combinations + [combination])
    }

    expect (network == before) == (problem is not none)
  }
}
