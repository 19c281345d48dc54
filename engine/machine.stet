// A system as its designer describes it, and the statements that are made about it.
import ./domain { Domain, Fields, any_state }
import ./effect_log { StepId }
import ./problem { Problem }
import ./reach { Route }
import ./runs { is_always_true, is_run }

// One thing that can happen next. `action` is only a label for people to read.
pub data Step<State> { action: Text, after: State }

// A path through a system: the state that it starts in, and each step from there.
pub data Trace<State> { start: State, steps: List<Step<State>> }

// Returns the state in which the path ends.
pub fn Trace.end(self) -> read State {
  if @steps.last() is some(step) { step.after } else { @start }
}

// Something that's true or false of each state. `holds` is only asked about states in the domain.
pub data Statement<State> { name: Text, holds: fn(State) -> Bool }

// The engine always asks through this. A suggestion's `holds` calls its facts' `holds`, and because
// of that recursion, a proof can't tell that two direct calls give the same answer.
pub fn ask<State>(statement: Statement<State>, state: State) -> Bool { statement.holds(state) }

// `holds`, for claims. It's false where that would panic.
pub spec fn Statement.is_true_in(self, state: State) -> Bool {
  opaque
  if ask(self, state) returns answer { return answer }
  false
}

pub type Machine<State: Owned + Copy + Key> {
  pub readonly domain: Domain<State>,
  pub readonly initial: List<State>,
  pub readonly step: fn(State) -> List<Step<State>>,
}
  claim @initial.size > 0 and every state in @initial { @domain.has(state) }

pub fn Machine.new(
  take fields: fn(edit State, edit Fields),
  take initial: List<State>,
  take step: fn(State) -> List<Step<State>>,
  take makes_sense: fn(State) -> Bool = any_state,
) -> Machine<State> fails Problem {
  claim if succeeds {
    identical(result.initial, initial)
      and identical(result.step, step)
      and identical(result.domain.makes_sense, makes_sense)
  }

  // That implies these, but callers would take a long search to see them.
  claim if succeeds {
    every statement: Statement<State> {
      is_always_true(result.initial, result.step, statement)
        == is_always_true(initial, step, statement)
    }
  }

  claim if succeeds {
    every path: Trace<State> {
      is_run(result.initial, result.step, path) == is_run(initial, step, path)
    }
  }

  // With nowhere to start, any claim at all could be proved.
  template = initial.first() else fail :no_initial_states
  domain = Domain<State>.new(fields, template, makes_sense)
  for index, state in initial {
    if domain.number_of(state) is none { fail :initial_outside_domain(index) }
  }

  Machine { domain, initial, step }
}

// The engine always asks for steps through this, so that claims can say which states it asks about.
pub fn Machine.ask_steps(self, state: State) -> List<Step<State>> { @step(state) }

// `step`, for claims. There are none from a skipped state, or where that would panic.
pub spec fn Machine.steps(self, state: State) -> [Step<State>] {
  if @domain.is_skipped(state) { [] } else { steps_from(@step, state) }
}

pub spec fn steps_from<State: Owned>(
  step: fn(State) -> List<Step<State>>,
  state: State,
) -> [Step<State>] {
  opaque
  if step(state) returns steps { return steps }
  []
}

// Takes a route's steps again, so that every step of the result is one that the system really
// takes.
pub fn Machine.follow(self, route: Route) -> Trace<State> fails Problem {
  claim if succeeds and @skips_none(route) { @is_replay(result, route) }

  var path = Trace<State> { start: @domain.state_at(route[0].state), steps: [] }

  for at, id in route {
    // The path so far is the route so far.
    invariant if @skips_none(route) {
      every i in 0..at { @is_step(path.steps[i], route[i]) }
    }

    state = @domain.state_at(id.state)
    path.steps.push(@ask_steps(state)[id.position])
  }

  path
}

// None of these steps starts in a skipped state.
pub spec fn Machine.skips_none(self, route: [StepId]) -> Bool {
  every id in route { not @domain.is_skipped(@domain.state(id.state)) }
}

pub spec fn Machine.is_replay(self, path: Trace<State>, route: [StepId]) -> Bool {
  route.size > 0
    and path.steps.size == route.size
    and identical(path.start, @domain.state(route[0].state))
    and every at, id in route { @is_step(path.steps[at], id) }
}

pub spec fn Machine.is_step(self, step: Step<State>, id: StepId) -> Bool {
  steps = @steps(@domain.state(id.state))
  id.position < steps.size and identical(step, steps[id.position])
}
