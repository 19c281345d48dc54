// What a check found.
import ./machine { Trace }
import ./wording

pub data Report<State> {
  verdict: Verdict<State>,
  survivors: Survivors<State>,

  // Earliest round first. A later one may only have failed for lack of an earlier one.
  dropped: List<Dropped<State>>,

  // A step out of the domain, from a state that the survivors allow. It ends in a state that the
  // fields don't declare, or in a skipped one.
  escape: Counterexample<State>?,
  coverage: Coverage,

  // Whether `escape` ends in a skipped state, and so has every field in range.
  enters_skipped_state: Bool = false,

  // The invariants that keep every step inside the domain, none of which can be left out. They're
  // the proof's if there is one, and there are none if the survivors are unconfirmed.
  domain_supports: List<Support<State>> = [],
}

Report<State: Shown + Copy> is Shown {
  fn text(self) -> Text { wording.describe(self) }
}

// What's known about the safety claim.
pub type Verdict<State> =
  // It's true in every reachable state.
  | proved(Proof<State>)
  // It's false where this path ends.
  | refuted(Trace<State>)
  // A stronger statement is needed, to rule out this example's unreachable first state.
  | too_weak(Example<State>)
  // Nothing was checked beyond this step, so the domain has to grow or the step be ruled out. It's
  // the report's `escape`, and `enters_skipped_state` says whether it ends in a skipped state.
  | leaves_domain(Counterexample<State>)
  // It hasn't failed so far, but some states or steps weren't examined.
  | out_of_budget

pub data Proof<State> {
  // The safety claim, and then the survivors that it needs. No smaller part of these would do.
  statements: List<Text>,

  // Those of them that keep every step inside the domain.
  domain_supports: List<Support<State>>,
}

pub spec fn Proof.has(self, name: Str) -> Bool {
  any each in @statements { each == name }
}

// The statements that weren't dropped. The safety claim comes first if it's one of them, and the
// rest are sorted by name.
pub type Survivors<State> =
  // They're true in every reachable state.
  | invariants(List<Invariant<State>>)
  // They may yet be false, since the budget ran out or a step leaves the domain.
  | unconfirmed(List<Text>)

pub fn Survivors.names(self) -> List<Text> {
  match self {
    :invariants(invariants) => invariants.map(each => each.name)
    :unconfirmed(names) => names
  }
}

pub spec fn Survivors.has(self, name: Str) -> Bool {
  match self {
    :invariants(invariants) => any each in invariants { each.name == name }
    :unconfirmed(names) => any each in names { each == name }
  }
}

// No step breaks this statement from a state where it and its supports are true. None of them can
// be left out, though another choice might do as well. A proof's members only use each other.
pub data Invariant<State> { name: Text, supports: List<Support<State>> }

// `example` is a step that breaks the supported statement, and that no other support rules out.
pub data Support<State> { name: Text, example: Example<State> }

// Round 0 drops what's false in an initial state. Each later round drops what some step breaks,
// from a state in which all that the earlier rounds left is true.
pub data Dropped<State> { name: Text, round: Int, counterexample: Counterexample<State> }

pub type Counterexample<State> =
  // A shortest path from an initial state to a failure. It has no steps if that state is one.
  | reachable(Trace<State>)
  // No run makes the statement false, so a stronger one could rule out this example's first state.
  | unreachable(Example<State>)
  // No path was found, but some runs leave the domain and weren't followed.
  | unknown(Example<State>)

// One step of the system.
pub data Example<State> { before: State, action: Text, after: State }

// How many states and steps were examined, and how many combinations the fields have. `skipped` is
// how many of the examined states made no sense.
pub data Coverage { states: Int, steps: Int, domain_size: Int, is_complete: Bool, skipped: Int = 0 }
