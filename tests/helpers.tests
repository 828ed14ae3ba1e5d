// Short ways to write the answers that the tests expect.
import backpressure { Amount, CombinationId, Move, Plan, Problem, TransferId }

// Each pair is a transfer's number and an amount.
pub fn moves_of(pairs: [(Int, Amount)]) -> List<Move> {
  pairs.map(((transfer, amount)) => Move { transfer: TransferId(transfer), amount })
}

pub fn plan_of(combination: CombinationId, orders: [(Int, Amount)], score: i128) -> Plan {
  Plan { combination, orders: moves_of(orders), score }
}

// Returns why the call was refused, or none if it was accepted.
pub fn refusal<T>(call: fn() -> T fails Problem) -> Problem? {
  _ = call() catch problem { return problem }
  none
}
