// What the engine's numbers and effects mean in the designer's system. Only claims use these words.
import bitset { BitSet }
import ./effect_log { EffectLog, StepId }
import ./elimination { Effect }
import ./machine { Machine, Statement }
import ./reach { Reached }

// The number of the safety claim, which is the first statement.
pub spec fn safety_claim() -> Int { 0 }

// The number of "the state is in the domain", which comes after all the designer's statements.
pub spec fn in_domain<State: Owned>(statements: [Statement<State>]) -> Int { statements.size }

// Whether a statement is true in a state of the domain.
pub spec fn is_true<State: Owned>(statements: [Statement<State>], n: Int, state: State) -> Bool {
  n == in_domain(statements) or (0 <= n < statements.size and statements[n].is_true_in(state))
}

// Whether a statement is false where a step ends. Outside the domain, only `in_domain` is.
pub spec fn fails_in<State: Owned + Copy + Key>(
  machine: Machine<State>,
  statements: [Statement<State>],
  n: Int,
  state: State,
) -> Bool {
  if machine.domain.has(state) {
    not is_true(statements, n, state)
  } else {
    n == in_domain(statements)
  }
}

// The effect says just what's true before a step between these states, and which of that is left.
pub spec fn describes<State: Owned + Copy + Key>(
  machine: Machine<State>,
  statements: [Statement<State>],
  effect: Effect,
  before: State,
  after: State,
) -> Bool {
  every n: Int {
    effect.before.has(n) == is_true(statements, n, before)
      and effect.after.has(n)
        == (effect.before.has(n) and not fails_in(machine, statements, n, after))
  }
}

// The step exists, and the effect describes it.
pub spec fn is_effect_of_step<State: Owned + Copy + Key>(
  machine: Machine<State>,
  statements: [Statement<State>],
  effect: Effect,
  id: StepId,
) -> Bool {
  opaque
  state = machine.domain.state(id.state)
  0 <= id.state < machine.domain.size
    and id.position < machine.steps(state).size
    and describes(machine, statements, effect, state, machine.steps(state)[id.position].after)
}

pub spec fn is_truthful<State: Owned + Copy + Key>(
  machine: Machine<State>,
  statements: [Statement<State>],
  log: EffectLog,
) -> Bool {
  every at, effect in log.effects {
    is_effect_of_step(machine, statements, effect, log.steps[at])
  }
}

// For each statement that this step breaks, some effect breaks it too, from a state that's no
// easier to rule out.
pub spec fn is_step_logged<State: Owned + Copy + Key>(
  machine: Machine<State>,
  statements: [Statement<State>],
  effects: [Effect],
  before: State,
  after: State,
) -> Bool {
  every n: Int {
    if is_true(statements, n, before) and fails_in(machine, statements, n, after) {
      any effect in effects {
        not effect.after.has(n) and every m: Int {
          if is_true(statements, m, before) { effect.before.has(m) }
        }
      }
    }
  }
}

pub spec fn is_state_logged<State: Owned + Copy + Key>(
  machine: Machine<State>,
  statements: [Statement<State>],
  effects: [Effect],
  number: Int,
) -> Bool {
  state = machine.domain.state(number)
  every step in machine.steps(state) {
    is_step_logged(machine, statements, effects, state, step.after)
  }
}

pub spec fn is_all_logged<State: Owned + Copy + Key>(
  machine: Machine<State>,
  statements: [Statement<State>],
  effects: [Effect],
) -> Bool {
  every number in 0..machine.domain.size { is_state_logged(machine, statements, effects, number) }
}

pub spec fn allows<State: Owned>(
  statements: [Statement<State>],
  set: BitSet,
  state: State,
) -> Bool {
  every n: Int {
    if set.has(n) { is_true(statements, n, state) }
  }
}

pub spec fn holds_at_start<State: Owned + Copy + Key>(
  machine: Machine<State>,
  statements: [Statement<State>],
  set: BitSet,
) -> Bool {
  every state in machine.initial { allows(statements, set, state) }
}

// No step breaks the goal, from a state of the domain that the assumed statements allow.
pub spec fn keeps<State: Owned + Copy + Key>(
  machine: Machine<State>,
  statements: [Statement<State>],
  assumed: BitSet,
  goal: Int,
) -> Bool {
  every number in 0..machine.domain.size {
    state = machine.domain.state(number)
    if allows(statements, assumed, state) and is_true(statements, goal, state) {
      every step in machine.steps(state) { not fails_in(machine, statements, goal, step.after) }
    }
  }
}

// The statements hold at the start, and survive every step together.
pub spec fn survives<State: Owned + Copy + Key>(
  machine: Machine<State>,
  statements: [Statement<State>],
  set: BitSet,
) -> Bool {
  holds_at_start(machine, statements, set) and every n: Int {
    if set.has(n) { keeps(machine, statements, set, n) }
  }
}

pub spec fn has_distinct_names<State: Owned>(statements: [Statement<State>]) -> Bool {
  every i, a in statements {
    every j, b in statements {
      if a.name == b.name { i == j }
    }
  }
}

// One of the statements in the set has this name.
pub spec fn is_named<State: Owned>(statements: [Statement<State>], set: BitSet, name: Str) -> Bool {
  any n, statement in statements { set.has(n) and statement.name == name }
}

// The set has the safety claim, keeps the system in its domain, and survives.
pub spec fn is_proof<State: Owned + Copy + Key>(
  machine: Machine<State>,
  statements: [Statement<State>],
  set: BitSet,
) -> Bool {
  set.has(safety_claim()) and set.has(in_domain(statements)) and survives(machine, statements, set)
}

pub spec fn is_minimal_proof<State: Owned + Copy + Key>(
  machine: Machine<State>,
  statements: [Statement<State>],
  set: BitSet,
) -> Bool {
  is_proof(machine, statements, set) and every part: BitSet {
    if set.has_all(part) and is_proof(machine, statements, part) { part.has_all(set) }
  }
}

// The step exists and ends in the state with this number. With no step, that's an initial state.
pub spec fn leads_to<State: Owned + Copy + Key>(
  machine: Machine<State>,
  arrival: StepId?,
  number: Int,
) -> Bool {
  opaque
  if arrival is some(id) {
    steps = machine.steps(machine.domain.state(id.state))
    id.position < steps.size and machine.domain.number(steps[id.position].after) == number
  } else {
    any state in machine.initial { machine.domain.number(state) == number }
  }
}

pub spec fn has_true_arrivals<State: Owned + Copy + Key>(
  machine: Machine<State>,
  reached: Reached,
) -> Bool {
  every number: Int {
    if reached.arrivals.get(number) is some(arrival) { leads_to(machine, arrival, number) }
  }
}
