// Runs a check: surveys the system, and drops the statements that its steps break. The parts in
// findings/ then turn the engine's numbers back into names and states, for the report.
part findings/verdict, findings/survivors, findings/counterexamples

import bitset { BitSet }
import ./breaks { are_breaking, steps_that_break }
import ./elimination { Elimination, Removal, eliminate, is_inductive, is_justified }
import ./lemmas {
  inductive_sets_survive, replays_are_runs, routes_skip_none, supports_are_enough,
  surviving_sets_are_inductive, survivors_are_always_true,
}
import ./machine { Machine, Statement, Trace, ask }
import ./meaning {
  describes, fails_in, has_distinct_names, has_true_arrivals, holds_at_start, is_all_logged,
  is_minimal_proof, is_named, is_proof, is_true, is_truthful, survives,
}
import ./problem { Problem }
import ./promises {
  are_all_needed, are_supported, are_supports, has_largest_survivors, has_minimal_proof,
  has_real_counterexamples, has_right_supports, is_counterexample, is_explained, is_real, lists,
  misses_no_proof,
}
import ./reach { Route }
import ./report {
  Counterexample, Coverage, Dropped, Example, Invariant, Proof, Report, Support, Survivors, Verdict,
}
import ./runs { is_always_true }
import ./support { minimal_proof, needs_of }
import ./survey { Survey, in_domain, true_in }

// The safety claim is the first of the statements.
const safety: Size = 0

type Findings<State: Owned + Copy + Key> {
  machine: read Machine<State>,
  statements: [Statement<State>],
  survey: Survey,
  elimination: Elimination,

  // The positions of the steps that break each statement.
  breaking: List<BitSet>,
}

// This isn't a claim on the type, for the reason in AGENTS.md.
spec fn Findings.is_sound(self) -> Bool {
  opaque
  is_inductive(@survey.log.effects, @elimination.survivors)
    and is_truthful(@machine, @statements, @survey.log)
    and (if @survey.is_complete { is_all_logged(@machine, @statements, @survey.log.effects) })
    and holds_at_start(@machine, @statements, @elimination.survivors)
    and has_true_arrivals(@machine, @survey.reached)
    and (every n, positions in @breaking { are_breaking(positions, @survey.log.effects, n) })
    and every removal in @elimination.removals {
      is_justified(@survey.log.effects, @elimination.survivors, removal)
    }
}

// Whether the survivors are known to be true in every reachable state.
fn Findings.is_confirmed(self) -> Bool {
  @survey.is_complete and @elimination.survivors.has(in_domain(@statements))
}

pub fn investigate<State: Owned + Copy + Key>(
  machine: Machine<State>,
  statements: [Statement<State>],
  budget: Int,
) -> Report<State> fails Problem {
  require not statements.is_empty()
  claim if succeeds and result.verdict is :proved(_) {
    result.survivors is :invariants(_) and result.survivors.has(statements[safety].name)
  }

  claim if succeeds and result.survivors is :invariants(_) and has_distinct_names(statements) {
    every statement in statements {
      if result.survivors.has(statement.name) {
        is_always_true(machine.initial, machine.step, statement)
      }
    }
  }

  // The designer's functions are never asked about a skipped state.
  claim before ask<State>(_, asked) { not machine.domain.is_skipped(asked) }
  claim before Machine<State>.ask_steps(_, asked) { not machine.domain.is_skipped(asked) }

  // promises.stet says what each of these means.
  claim if succeeds { has_largest_survivors(machine, statements, result) }
  claim if succeeds { has_real_counterexamples(machine, statements, result) }
  claim if succeeds { misses_no_proof(machine, statements, result) }
  claim if succeeds { has_minimal_proof(machine, statements, result.verdict) }
  claim if succeeds and has_distinct_names(statements) {
    has_right_supports(machine, statements, result)
  }

  examined = survey.run(machine, statements, budget)
  elimination = eliminate(examined.log.effects, true_at_start(machine, statements))
  spec survivors = elimination.survivors
  proof if examined.is_complete {
    inductive_sets_survive(machine, statements, examined.log.effects, survivors)
  }

  prove every n in 0..statements.size {
    if examined.is_complete and survivors.has(in_domain(statements)) and survivors.has(n) {
      is_always_true(machine.initial, machine.step, statements[n])
    }
  } by {
    survivors_are_always_true(machine, statements, survivors, n)
  }

  prove every set: BitSet {
    if survives(machine, statements, set) { survivors.has_all(set) }
  } by {
    surviving_sets_are_inductive(machine, statements, examined.log, set)
  }

  breaking = steps_that_break(examined.log.effects, in_domain(statements) + 1)

  // Without these steps, the next one takes a long search.
  prove is_truthful(machine, statements, examined.log)
  prove holds_at_start(machine, statements, survivors)
  findings = Findings { machine, statements, survey: examined, elimination, breaking }

  // The claims of `report` depend on this.
  prove findings.is_sound()
  findings.report()
}

fn true_at_start<State: Owned + Copy + Key>(
  machine: Machine<State>,
  statements: [Statement<State>],
) -> BitSet {
  claim every n: Int {
    result.has(n)
      == (0 <= n <= in_domain(statements)
        and every state in machine.initial { is_true(statements, n, state) })
  }

  var numbers = BitSet.new().complement(in_domain(statements) + 1)
  for state in machine.initial { numbers.retain_all(true_in(statements, state)) }

  numbers
}
