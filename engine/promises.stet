// What's proved of a whole report, in terms of the designer's system and its domain.
import bitset { BitSet }
import ./machine { Machine, Statement }
import ./meaning { is_minimal_proof, is_named, is_proof, survives }
import ./report { Report, Survivors, Verdict }

// No statement that could survive is dropped, and what a complete check leaves does survive.
pub spec fn has_largest_survivors<State: Owned + Copy + Equal>(
  machine: Machine<State>,
  statements: [Statement<State>],
  report: Report<State>,
) -> Bool {
  (every set: BitSet {
    if survives(machine, statements, set) {
      every n, statement in statements {
        if set.has(n) { report.survivors.has(statement.name) }
      }
    }
  })
    and if report.coverage.is_complete {
      any set: BitSet {
        survives(machine, statements, set) and lists(statements, report.survivors, set)
      }
    }
}

pub spec fn lists<State: Owned>(
  statements: [Statement<State>],
  survivors: Survivors<State>,
  set: BitSet,
) -> Bool {
  every name: Text { survivors.has(name) == is_named(statements, set, name) }
}

// A complete check finds a proof if the statements have one.
pub spec fn misses_no_proof<State: Owned + Copy + Equal>(
  machine: Machine<State>,
  statements: [Statement<State>],
  report: Report<State>,
) -> Bool {
  every set: BitSet {
    if report.coverage.is_complete and is_proof(machine, statements, set) {
      report.verdict is :proved(_)
    }
  }
}

// The statements of a proof are enough, and none of them can be left out.
pub spec fn has_minimal_proof<State: Owned + Copy + Equal>(
  machine: Machine<State>,
  statements: [Statement<State>],
  verdict: Verdict<State>,
) -> Bool {
  if verdict is :proved(found) {
    any set: BitSet {
      is_minimal_proof(machine, statements, set)
        and every name: Text { found.has(name) == is_named(statements, set, name) }
    }
  }
}
