// Rebuilds the paths and the steps that show why statements fail.
part of findings

fn Findings.dropped(self) -> List<Dropped<State>> fails Problem {
  claim if succeeds and @is_sound() {
    every each in result { is_explained(@machine, @statements, each) }
  }

  var dropped = List<Dropped<State>>()
  for number, statement in @statements {
    // Each entry is explained as it's added.
    invariant if @is_sound() {
      every each in dropped { is_explained(@machine, @statements, each) }
    }

    counterexample = @counterexample_to(number) else continue
    round = @removal_of(number)?.round else 0
    entry = Dropped { name: statement.name, round, counterexample }

    // Without this step, the invariant takes a long search.
    prove if @is_sound() { is_explained(@machine, @statements, entry) }
    dropped.push(entry)
  }

  dropped.sorted_by(each => each.round)
}

// Returns none for a survivor, and for a statement that's false in an initial state.
fn Findings.removal_of(self, statement: Size) -> Removal? {
  @elimination.removals.first_where(removal => removal.statement == statement)
}

// Returns none if the statement survived.
fn Findings.counterexample_to(self, statement: Size) -> Counterexample<State>? fails Problem {
  claim before ask<State>(_, asked) { not @machine.domain.is_skipped(asked) }
  claim before Machine<State>.ask_steps(_, asked) {
    if @is_sound() { not @machine.domain.is_skipped(asked) }
  }

  claim if succeeds { (result is none) == @elimination.survivors.has(statement) }
  claim if succeeds and @is_sound() and result is some(found) {
    is_counterexample(@machine, @statements, found, statement)
  }

  if @elimination.survivors.has(statement) { return none }

  removal = @removal_of(statement) else {
    start = @machine.initial.first_where(state => not ask(@statements[statement], state))
      else panic("a statement that no round removed was false at the start")
    return :reachable(Trace { start, steps: [] })
  }

  if @route_that_breaks(statement) is some(route) {
    proof if @is_sound() { routes_skip_none(@machine, @survey.reached, route) }
    path = @machine.follow(route)
    proof if @is_sound() { replays_are_runs(@machine, @survey.reached, route, path) }
    return :reachable(path)
  }

  // The removal's step starts in a state that wasn't reached, so the search for paths had finished.
  example = @example(removal.effect)
  if @route_that_breaks(in_domain(@statements)) is none {
    :unreachable(example)
  } else {
    :unknown(example)
  }
}

fn Findings.route_that_breaks(self, statement: Size) -> Route? {
  claim if @is_sound() and result is some(route) {
    last = route[route.size - 1]
    steps = @machine.steps(@machine.domain.state(last.state))
    @survey.reached.is_route(route)
      and last.position < steps.size
      and fails_in(@machine, @statements, statement, steps[last.position].after)
  }

  first = try @breaking[statement].first_from(0)
  @survey.reached.route_through(@survey.log.steps[first])
}

// The example is a real step, which has this effect.
spec fn Findings.shows(self, example: Example<State>, effect: Size) -> Bool {
  effect < @survey.log.effects.size
    and is_real(@machine, example)
    and describes(@machine, @statements, @survey.log.effects[effect], example.before, example.after)
}

fn Findings.example(self, effect: Size) -> Example<State> fails Problem {
  claim if succeeds and @is_sound() { @shows(result, effect) }
  claim before Machine<State>.ask_steps(_, asked) {
    if @is_sound() { not @machine.domain.is_skipped(asked) }
  }

  id = @survey.log.steps[effect]
  before = @machine.domain.state_at(id.state)
  step = @machine.ask_steps(before)[id.position]
  Example { before, action: step.action, after: step.after }
}

// The step ends outside the domain, so if the fields declare that state, it was skipped.
fn Findings.ends_in_skipped_state(self, escape: Counterexample<State>) -> Bool fails Problem {
  end = match escape {
    :reachable(path) => path.end()
    :unreachable(example) | :unknown(example) => example.after
  }

  @machine.domain.combination_of(end) is not none
}
