// Searches for suggestions, and turns the engine's numbers back into statements and states.
import ./answer { Outcome, StickingStep }
import ./effect_log { StepId }
import ./guesses { Guess }
import ./search_meaning {
  Choice, answers_decide, are_answers, is_faithful, is_sticking, look_alike, survivors_carry_over,
}
import ./lemmas { replays_are_runs, routes_skip_none }
import ./machine { Machine, Statement, Step, Trace, ask }
import ./pool { is_unavoidable, settle }
import ./problem { Problem }
import ./report { Example }
import ./runs { is_run }
import ./selection { needed_guesses }
import ./sketch { Questions, Sketch, ask_all, draw }
import ./survey

pub const max_width = 4

// How many facts a guess may join.
pub type Width = Int where 1 <= it <= max_width

// Returns `:suggested` or `:stuck`. It's for a system in which a complete check has found neither a
// proof nor a run that fails.
pub fn search<State: Owned + Copy + Key>(
  machine: Machine<State>,
  questions: Questions<State>,
  width: Width,
) -> Outcome<State> fails Problem {
  claim if succeeds { result is :suggested(_) or result is :stuck(_) }
  claim if succeeds and result is :stuck(found) {
    is_sticking(machine, questions, width, found.step)
  }

  // The designer's functions are never asked about a skipped state.
  claim before ask<State>(_, asked) { not machine.domain.is_skipped(asked) }
  claim before Machine<State>.ask_steps(_, asked) { not machine.domain.is_skipped(asked) }

  // It never gives up if some choice of candidates and guesses is a proof.
  claim if succeeds {
    every choice: Choice {
      if choice.fits(width) and choice.is_proof(machine, questions) { result is :suggested(_) }
    }
  }

  claim if succeeds and result is :stuck(found) and found.lookalike is some(path) {
    is_run(machine.initial, machine.step, path)
      and look_alike(questions.facts, path.end(), found.step.before)
  }

  drawn = draw(machine, questions)
  var tried = 1
  loop {
    match settle(drawn, tried) {
      :proves(survivors) =>
        return :suggested(as_statements(needed_guesses(drawn, survivors), questions))
      :stuck(id) => if tried == width {
        proof is_never_ruled_out(machine, questions, drawn, width, id)
        return :stuck(sticking_step(machine, questions.facts, id, width))
      }
    }

    tried += 1
  }
}

// A fact, and the answer to it that makes a suggestion true.
data Condition<State> { fact: Statement<State>, is_plain: Bool }

fn meets_any<State: Owned>(state: State, conditions: [Condition<State>]) -> Bool {
  conditions.any(each => each.fact.holds(state) == each.is_plain)
}

fn Condition.name(self) -> Text {
  if @is_plain { "({@fact.name})" } else { "not ({@fact.name})" }
}

fn as_statements<State: Owned + Copy>(
  guesses: [Guess],
  questions: Questions<State>,
) -> List<Statement<State>> {
  var taken = Set.of([questions.safety.name] + questions.candidates.map(each => each.name))
  var statements = List<Statement<State>>()
  for guess in guesses {
    conditions =
      guess.map(term => Condition { fact: questions.facts[term.fact], is_plain: term.is_plain })

    var name = conditions.map(each => each.name()).join(" or ")
    while not taken.add(name) { name += "'" }
    statements.push(Statement { name, holds: meets_any(_, conditions) })
  }

  statements.sorted_by(each => each.name[..])
}

fn sticking_step<State: Owned + Copy + Key>(
  machine: Machine<State>,
  facts: [Statement<State>],
  id: StepId,
  width: Width,
) -> StickingStep<State> fails Problem {
  claim if succeeds and not machine.domain.is_skipped(machine.domain.state(id.state)) {
    identical(result.step.before, machine.domain.state(id.state))
      and machine.is_step(Step { action: result.step.action, after: result.step.after }, id)
  }

  claim if succeeds and result.lookalike is some(path) {
    is_run(machine.initial, machine.step, path)
      and look_alike(facts, path.end(), result.step.before)
  }

  before = machine.domain.state_at(id.state)
  step = machine.ask_steps(before)[id.position]
  StickingStep {
    step: Example { before, action: step.action, after: step.after },
    lookalike: path_to_answers(machine, facts, ask_all(facts, before)),
    can_widen: width < min(max_width, facts.size),
  }
}

// Returns a shortest path to a state in which the facts give these answers.
fn path_to_answers<State: Owned + Copy + Key>(
  machine: Machine<State>,
  facts: [Statement<State>],
  answers: [Bool],
) -> Trace<State>? fails Problem {
  claim if succeeds and result is some(path) {
    is_run(machine.initial, machine.step, path) and are_answers(facts, path.end(), answers)
  }

  if machine.initial.first_where(state => ask_all(facts, state) == answers) is some(start) {
    return Trace { start, steps: [] }
  }

  // The arrivals are in the order in which they were reached, which is nearest first.
  reached = survey.run(machine, [], Int.max_value()).reached
  for number, arrival in reached.arrivals {
    if arrival is some(last) and ask_all(facts, machine.domain.state_at(number)) == answers {
      route = reached.route_through(last) else panic("an arrival starts in a reached state")
      proof routes_skip_none(machine, reached, route)
      path = machine.follow(route)
      proof replays_are_runs(machine, reached, route, path)
      return path
    }
  }

  none
}

// What nothing can rule out in the sketch, nothing can rule out in the system.
proof fn is_never_ruled_out<State: Owned + Copy + Key>(
  machine: Machine<State>,
  questions: Questions<State>,
  drawn: Sketch,
  width: Int,
  id: StepId,
) {
  require is_faithful(machine, questions, drawn)
  require any number, kind in drawn.kinds {
    kind.failure == id and is_unavoidable(drawn, width, number)
  }

  claim every choice: Choice {
    if choice.fits(width) and choice.survives(machine, questions) {
      choice.allows(questions, machine.domain.state(id.state))
    }
  } by {
    survivors_carry_over(machine, questions, drawn, choice)

    // The choice accepts the failing kind's answers, so it allows the state that gave them.
    if drawn.kinds.first_where(kind => kind.failure == id and choice.accepts(kind.answers))
        is some(kind) {
      answers_decide(questions, choice, machine.domain.state(id.state), kind.answers)
    }
  }
}
