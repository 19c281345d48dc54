// Carries what's proved of the effects over to the designer's system.
import bitset { BitSet }
import ./effect_log { EffectLog, StepId }
import ./elimination { Effect, is_inductive }
import ./machine { Machine, Statement, Step, Trace }
import ./meaning {
  allows, has_true_arrivals, holds_at_start, in_domain, is_all_logged, is_truthful, leads_to,
  survives,
}
import ./promises { are_enough }
import ./reach { Reached }
import ./report { Support }
import ./runs { is_always_true, is_run, state_after }

pub proof fn inductive_sets_survive<State: Owned + Copy + Key>(
  machine: Machine<State>,
  statements: [Statement<State>],
  effects: [Effect],
  set: BitSet,
) {
  require is_all_logged(machine, statements, effects),
    is_inductive(effects, set),
    holds_at_start(machine, statements, set)
  claim survives(machine, statements, set)
}

pub proof fn surviving_sets_are_inductive<State: Owned + Copy + Key>(
  machine: Machine<State>,
  statements: [Statement<State>],
  log: EffectLog,
  set: BitSet,
) {
  require is_truthful(machine, statements, log), survives(machine, statements, set)
  claim is_inductive(log.effects, set)
}

// Statements that survive, and keep the system in its domain, are true on every run.
pub proof fn survivors_are_always_true<State: Owned + Copy + Key>(
  machine: Machine<State>,
  statements: [Statement<State>],
  set: BitSet,
  n: Size,
) {
  require survives(machine, statements, set), set.has(in_domain(statements))
  require set.has(n), n < statements.size
  claim is_always_true(machine.initial, machine.step, statements[n])

  prove every path: Trace<State> {
    if is_run(machine.initial, machine.step, path) {
      statements[n].is_true_in(state_after(path, path.steps.size))
    }
  } by {
    runs_stay_allowed(machine, statements, set, path, path.steps.size)
  }
}

// The set allows the state, which makes sense and is equal to one of the domain's.
spec fn is_allowed_inside<State: Owned + Copy + Key>(
  machine: Machine<State>,
  statements: [Statement<State>],
  set: BitSet,
  state: State,
) -> Bool {
  allows(statements, set, state)
    and not machine.domain.is_skipped(state)
    and any number in 0..machine.domain.size { machine.domain.state(number) == state }
}

proof fn runs_stay_allowed<State: Owned + Copy + Key>(
  machine: Machine<State>,
  statements: [Statement<State>],
  set: BitSet,
  path: Trace<State>,
  count: Int,
) {
  require survives(machine, statements, set), set.has(in_domain(statements))
  require is_run(machine.initial, machine.step, path), 0 <= count <= path.steps.size
  decreases count
  claim is_allowed_inside(machine, statements, set, state_after(path, count))

  // The state before is equal to one of the domain's, so it has the same steps, and those keep the
  // set true.
  if count > 0 { runs_stay_allowed(machine, statements, set, path, count - 1) }
}

// Supports that rule out each effect that breaks the goal do so for every such step.
pub proof fn supports_are_enough<State: Owned + Copy + Key>(
  machine: Machine<State>,
  statements: [Statement<State>],
  effects: [Effect],
  supports: [Support<State>],
  goal: Size,
) {
  require is_all_logged(machine, statements, effects),
    rule_out_effects(statements, effects, supports, goal)
  claim are_enough(machine, statements, supports, goal)
}

pub spec fn rule_out_effects<State: Owned>(
  statements: [Statement<State>],
  effects: [Effect],
  supports: [Support<State>],
  goal: Size,
) -> Bool {
  every effect in effects {
    if effect.breaks(goal) {
      any support in supports {
        any n, statement in statements {
          statement.name == support.name and not effect.before.has(n)
        }
      }
    }
  }
}

// A route that the survey found goes through no skipped state.
pub proof fn routes_skip_none<State: Owned + Copy + Key>(
  machine: Machine<State>,
  reached: Reached,
  route: [StepId],
) {
  require has_true_arrivals(machine, reached), reached.is_route(route)
  claim machine.skips_none(route)
}

// A route that the survey found, once it's replayed, is a run of the system.
pub proof fn replays_are_runs<State: Owned + Copy + Key>(
  machine: Machine<State>,
  reached: Reached,
  route: [StepId],
  path: Trace<State>,
) {
  require has_true_arrivals(machine, reached),
    reached.is_route(route),
    machine.is_replay(path, route)
  claim is_run(machine.initial, machine.step, path)

  prove every at, next in path.steps { machine.steps(state_after(path, at)).has(next) } by {
    if at > 0 {
      arrives(machine, route[at - 1], path.steps[at - 1], route[at].state)
    }
  }
}

proof fn arrives<State: Owned + Copy + Key>(
  machine: Machine<State>,
  id: StepId,
  step: Step<State>,
  number: Int,
) {
  require leads_to(machine, id, number), machine.is_step(step, id)
  claim machine.domain.state(number) == step.after
}
