// Long runs that try the promises about timing. The tests keep their own counts.
import backpressure {
  Amount, Combination, CombinationId, Cost, Move, Network, QueueId, Scheduler, Transfer, TransferId,
}
import random { Rng }

const queue_count = 4
const combination_count = 5

fn random_network(edit rng: Rng, has_loads: Bool) -> Network {
  var network = Network.new()
  for _ in 0..queue_count {
    capacity: Amount? = if rng.below(2) == 0 { none } else { 4 + rng.below(8) }
    _ = network.add_queue(capacity, if rng.below(4) == 0 { none } else { rng.below(4) })
  }

  budget = network.add_budget(limit: 1)
  ids = List.filled_by(8, n => {
    (from, to) = (QueueId(n % queue_count), QueueId(rng.below(queue_count)))
    rate = rng.below(4)
    network.add_transfer(Transfer {
      from,
      to: if to <= from { none } else { to },
      rate,
      unit_costs: [Cost { budget, amount: rng.below(5) }],
      smallest_load: if has_loads { rate } else { 0 },
    })
  })

  for _ in 0..combination_count {
    _ = network.add_combination(Combination {
      transfers: ids.filter(_ => rng.below(3) == 0),
      changeover: rng.below(100),
      shortest_run: rng.below(4),
    })
  }

  network
}

fn has_room(network: Network, backlogs: [Amount], to: QueueId?, amount: Int) -> Bool {
  queue = to else return true
  capacity = network.queues[queue].capacity else return true
  amount == 0 or backlogs[Int(queue)] + amount <= capacity
}

fn could_move(scheduler: Scheduler, backlogs: [Amount], allowed: [CombinationId], q: Int) -> Bool {
  network = scheduler.network
  allowed.flat_map(id => network.combinations[id].transfers).any(id => {
    transfer = network.transfers[id]
    Int(transfer.from) == q
      and not scheduler.jammed.has(id)
      and transfer.rate > 0
      and has_room(network, backlogs, transfer.to, 1)
  })
}

fn expect_safe(network: Network, backlogs: [Amount], orders: [Move]) {
  for n, transfer in network.transfers {
    expect orders.filter(order => Int(order.transfer) == n).sum(order => Int(order.amount))
      <= transfer.rate
  }

  for queue in List.filled_by(queue_count, n => QueueId(n)) {
    taken = orders.filter(order => network.transfers[order.transfer].from == queue)
    sent = orders.filter(order => network.transfers[order.transfer].to == queue)
    expect taken.sum(order => Int(order.amount)) <= backlogs[Int(queue)]
    expect has_room(network, backlogs, queue, sent.sum(order => Int(order.amount)))
  }
}

// Backlogs jump about, combinations are barred now and then, and orders jam. Returns how many times
// a queue that was owed the bound had waited past its longest wait.
fn try_promises(
  seed: u32,
  has_loads: Bool = false,
  most_backlog: Amount = 11,
  has_jams: Bool = false,
) -> Int {
  var rng = random.new(seed), late_ticks = 0
  network = random_network(edit rng, has_loads)
  timed = network.queues.count(queue => queue.longest_wait is not none)
  slot = max(network.combinations.map(combination => combination.shortest_run).max() else 0, 1)
  var scheduler = Scheduler.new(network), is_owed = List.filled(queue_count, true)
  var last: CombinationId? = none, streak = 0
  for _ in 0..200 {
    backlogs = List.filled_by(queue_count, _ => Amount(rng.below(most_backlog + 1)))
    allowed = List.filled_by(combination_count, n => CombinationId(n)).filter(_ => rng.below(8) > 0)
    if has_jams {
      id = TransferId(rng.below(network.transfers.size))
      if rng.below(4) == 0 { scheduler.mark_jam(id) } else { scheduler.clear_jam(id) }
    }

    plan = scheduler.choose_among(backlogs, allowed) else continue
    expect_safe(network, backlogs, plan.orders)
    if last is some(id) and allowed.has(id) and streak < network.combinations[id].shortest_run {
      expect plan.combination == id
    }

    streak = if last == plan.combination { streak + 1 } else { 1 }
    last = plan.combination
    scheduler.record(plan.combination, plan.orders.filter(_ => rng.below(3) > 0), backlogs)
    for q, wait in scheduler.waits {
      longest_wait = network.queues[QueueId(q)].longest_wait else continue

      // A queue that was blocked is owed the bound again once it's no longer late.
      is_owed[q] =
        wait <= longest_wait or (is_owed[q] and could_move(scheduler, backlogs, allowed, q))
      if not is_owed[q] { continue }
      expect wait <= longest_wait + timed * slot - 1
      if wait > longest_wait { late_ticks += 1 }
    }
  }

  late_ticks
}

test "on a random network, runs are finished, waits are bounded and orders are safe" (seed: u32) {
  _ = try_promises(seed)
}

test "those promises hold with smallest loads, even if backlogs never reach them" (
  seed: u32,
  is_quiet: Bool,
) {
  _ = try_promises(seed, has_loads: true, most_backlog: if is_quiet { 2 } else { 11 })
}

test "those promises hold as marks come and go" (seed: u32, has_loads: Bool) {
  _ = try_promises(seed, has_loads, has_jams: true)
}

test "the random networks reach queues that are kept past their longest waits" {
  expect List.filled_by(20, seed => try_promises(u32(seed))).count(ticks => ticks > 0) >= 15
}

test "a wait can reach its bound exactly" {
  (roads, shortest_run) = (each(1, 2, 4), each(1, 3))
  var network = Network.new()
  idle = network.add_combination(Combination { transfers: [], shortest_run })
  for _ in 0..roads {
    exit =
      network.add_transfer(Transfer { from: network.add_queue(longest_wait: 5), to: none, rate: 1 })
    _ = network.add_combination(Combination { transfers: [exit], shortest_run })
  }

  // Every road becomes overdue just as a run of idleness has begun.
  var scheduler = Scheduler.new(network), longest = 5
  backlogs = List<Amount>.filled(roads, 9)
  scheduler.restore([], idle, run_length: 1, waits: List<Amount>.filled(roads, 5))
  for _ in 0..50 {
    plan = scheduler.choose(backlogs) else panic("there are combinations")
    scheduler.record(plan.combination, plan.orders, backlogs)
    longest = max(longest, scheduler.waits.max() else 0)
  }

  expect longest == 5 + roads * shortest_run - 1
}
