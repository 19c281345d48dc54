// What's proved of a whole report, in terms of the designer's system and its domain.
import bitset { BitSet }
import ./machine { Machine, Statement, Trace }
import ./meaning {
  fails_in, in_domain, is_minimal_proof, is_named, is_proof, is_true, safety_claim, survives,
}
import ./report { Counterexample, Dropped, Example, Invariant, Report, Support, Survivors, Verdict }
import ./runs { is_run, state_after }

// No statement that could survive is dropped, and what a complete check leaves does survive.
pub spec fn has_largest_survivors<State: Owned + Copy + Key>(
  machine: Machine<State>,
  statements: [Statement<State>],
  report: Report<State>,
) -> Bool {
  (every set: BitSet {
    if survives(machine, statements, set) {
      every n, statement in statements {
        if set.has(n) { report.survivors.has(statement.name) }
      }
    }
  })
    and if report.coverage.is_complete {
      any set: BitSet {
        survives(machine, statements, set) and lists(statements, report.survivors, set)
      }
    }
}

pub spec fn lists<State: Owned>(
  statements: [Statement<State>],
  survivors: Survivors<State>,
  set: BitSet,
) -> Bool {
  every name: Text { survivors.has(name) == is_named(statements, set, name) }
}

// A complete check finds a proof if the statements have one.
pub spec fn misses_no_proof<State: Owned + Copy + Key>(
  machine: Machine<State>,
  statements: [Statement<State>],
  report: Report<State>,
) -> Bool {
  every set: BitSet {
    if report.coverage.is_complete and is_proof(machine, statements, set) {
      report.verdict is :proved(_)
    }
  }
}

// The statements of a proof are enough, and none of them can be left out.
pub spec fn has_minimal_proof<State: Owned + Copy + Key>(
  machine: Machine<State>,
  statements: [Statement<State>],
  verdict: Verdict<State>,
) -> Bool {
  if verdict is :proved(found) {
    any set: BitSet {
      is_minimal_proof(machine, statements, set)
        and every name: Text { found.has(name) == is_named(statements, set, name) }
    }
  }
}

// Each failure in the report comes with a real step or run that shows it.
pub spec fn has_real_counterexamples<State: Owned + Copy + Key>(
  machine: Machine<State>,
  statements: [Statement<State>],
  report: Report<State>,
) -> Bool {
  is_backed(machine, statements, report.verdict)
    and (if report.escape is some(escape) {
      is_counterexample(machine, statements, escape, in_domain(statements))
    })
    and every each in report.dropped { is_explained(machine, statements, each) }
}

pub spec fn is_backed<State: Owned + Copy + Key>(
  machine: Machine<State>,
  statements: [Statement<State>],
  verdict: Verdict<State>,
) -> Bool {
  match verdict {
    :refuted(path) => ends_in_failure(machine, statements, path, safety_claim())
    :too_weak(example) => shows_break(machine, statements, example, safety_claim())
    :leaves_domain(escape) => is_counterexample(machine, statements, escape, in_domain(statements))
    :proved(_) | :out_of_budget => true
  }
}

pub spec fn is_explained<State: Owned + Copy + Key>(
  machine: Machine<State>,
  statements: [Statement<State>],
  dropped: Dropped<State>,
) -> Bool {
  opaque
  any n, statement in statements {
    statement.name == dropped.name
      and is_counterexample(machine, statements, dropped.counterexample, n)
  }
}

pub spec fn is_counterexample<State: Owned + Copy + Key>(
  machine: Machine<State>,
  statements: [Statement<State>],
  found: Counterexample<State>,
  goal: Int,
) -> Bool {
  match found {
    :reachable(path) => ends_in_failure(machine, statements, path, goal)
    :unreachable(example) | :unknown(example) => shows_break(machine, statements, example, goal)
  }
}

// The path can be replayed from an initial state, and this statement is false where it ends.
pub spec fn ends_in_failure<State: Owned + Copy + Key>(
  machine: Machine<State>,
  statements: [Statement<State>],
  path: Trace<State>,
  goal: Int,
) -> Bool {
  opaque
  fails_in(machine, statements, goal, state_after(path, path.steps.size))
    and is_run(machine.initial, machine.step, path)
}

// The example is a step that the system really takes, and it breaks this statement.
pub spec fn shows_break<State: Owned + Copy + Key>(
  machine: Machine<State>,
  statements: [Statement<State>],
  example: Example<State>,
  goal: Int,
) -> Bool {
  is_real(machine, example)
    and is_true(statements, goal, example.before)
    and fails_in(machine, statements, goal, example.after)
}

pub spec fn is_real<State: Owned + Copy + Key>(
  machine: Machine<State>,
  example: Example<State>,
) -> Bool {
  opaque
  (any number in 0..machine.domain.size { identical(machine.domain.state(number), example.before) })
    and any step in machine.steps(example.before) {
      step.action == example.action and identical(step.after, example.after)
    }
}

// Each invariant has the right supports, and so does staying in the domain.
pub spec fn has_right_supports<State: Owned + Copy + Key>(
  machine: Machine<State>,
  statements: [Statement<State>],
  report: Report<State>,
) -> Bool {
  (if report.verdict is :proved(found) {
    are_supports(machine, statements, found.domain_supports, in_domain(statements))
  })
    and if report.survivors is :invariants(all) {
      are_supported(machine, statements, all)
        and are_supports(machine, statements, report.domain_supports, in_domain(statements))
    }
}

pub spec fn are_supported<State: Owned + Copy + Key>(
  machine: Machine<State>,
  statements: [Statement<State>],
  all: [Invariant<State>],
) -> Bool {
  opaque
  every each in all {
    every n, statement in statements {
      if statement.name == each.name { are_supports(machine, statements, each.supports, n) }
    }
  }
}

pub spec fn are_supports<State: Owned + Copy + Key>(
  machine: Machine<State>,
  statements: [Statement<State>],
  supports: [Support<State>],
  goal: Int,
) -> Bool {
  opaque
  are_enough(machine, statements, supports, goal)
    and are_all_needed(machine, statements, supports, goal)
}

// Each step that breaks the goal starts in a state that some support rules out.
pub spec fn are_enough<State: Owned + Copy + Key>(
  machine: Machine<State>,
  statements: [Statement<State>],
  supports: [Support<State>],
  goal: Int,
) -> Bool {
  every number in 0..machine.domain.size {
    state = machine.domain.state(number)
    every step in machine.steps(state) {
      if is_true(statements, goal, state) and fails_in(machine, statements, goal, step.after) {
        any support in supports { rules_out(statements, support.name, state) }
      }
    }
  }
}

// Each support's example breaks the goal, and only that support rules it out.
pub spec fn are_all_needed<State: Owned + Copy + Key>(
  machine: Machine<State>,
  statements: [Statement<State>],
  supports: [Support<State>],
  goal: Int,
) -> Bool {
  every support in supports {
    shows_break(machine, statements, support.example, goal) and every other in supports {
      rules_out(statements, other.name, support.example.before) == (other.name == support.name)
    }
  }
}

pub spec fn rules_out<State: Owned>(
  statements: [Statement<State>],
  name: Str,
  state: State,
) -> Bool {
  any statement in statements { statement.name == name and not statement.is_true_in(state) }
}
