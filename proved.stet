// What's proved of two calls of `check`.
import ./engine/ordering { sorts_agree }
import ./invariants { Budget, Statement, System, check }

// The order of the candidates changes nothing in the report.
pub proof fn order_is_ignored<State: Owned + Copy + Key>(
  system: System<State>,
  safety: Statement<State>,
  a: [Statement<State>],
  b: [Statement<State>],
  budget: Budget,
) {
  require is_permutation(a, b)
  claim if check(system, safety, a, budget) returns first
      and check(system, safety, b, budget) returns second {
    identical(first, second)
  }

  sorts_agree(safety, a, b)
}
