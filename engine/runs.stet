// The words in which `check` makes its claims about a system's runs. They know nothing of the
// domain or of how a check works.
import ./machine { Statement, Step, Trace, steps_from }

// The state after this many of the path's steps.
pub spec fn state_after<State: Owned>(path: Trace<State>, count: Int) -> State {
  if 1 <= count <= path.steps.size { path.steps[count - 1].after } else { path.start }
}

// The path starts in an initial state, and each of its steps is one that the system can take there.
pub spec fn is_run<State: Owned + Key>(
  initial: [State],
  step: fn(State) -> List<Step<State>>,
  path: Trace<State>,
) -> Bool {
  initial.has(path.start)
    and every at, next in path.steps { steps_from(step, state_after(path, at)).has(next) }
}

// No run breaks the statement.
pub spec fn is_always_true<State: Owned + Key>(
  initial: [State],
  step: fn(State) -> List<Step<State>>,
  statement: Statement<State>,
) -> Bool {
  opaque
  every path: Trace<State> {
    if is_run(initial, step, path) { statement.is_true_in(state_after(path, path.steps.size)) }
  }
}

// A statement is always true if its copy is.
pub proof fn copies_agree<State: Owned + Key>(
  initial: [State],
  step: fn(State) -> List<Step<State>>,
  given: Statement<State>,
  copied: Statement<State>,
) {
  claim if identical(given, copied) and is_always_true(initial, step, copied) {
    is_always_true(initial, step, given)
  }

  // A copy gives the same answer in every state.
  prove every state: State {
    if identical(given, copied) { given.is_true_in(state) == copied.is_true_in(state) }
  }
}
