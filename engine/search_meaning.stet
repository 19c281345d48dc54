// The words in which the search for suggestions makes its claims. Only claims use them.
import bitset { BitSet }
import ./effect_log { StepId }
import ./guesses { Guess, is_guess, is_true_of }
import ./machine { Machine, Statement }
import ./promises { is_real }
import ./report { Example }
import ./sketch { Answers, Questions, Sketch }

// Any choice of candidates, by their positions, and of guesses.
pub data Choice { candidates: BitSet, guesses: List<Guess> }

pub spec fn Choice.fits(self, width: Int) -> Bool {
  every guess in @guesses { is_guess(guess, width) }
}

// All that's chosen is true in the state.
pub spec fn Choice.allows<State: Owned>(self, questions: Questions<State>, state: State) -> Bool {
  opaque
  (every n, candidate in questions.candidates {
    if @candidates.has(n) { candidate.is_true_in(state) }
  })
    and every guess in @guesses {
      any term in guess {
        term.fact < questions.facts.size
          and questions.facts[term.fact].is_true_in(state) == term.is_plain
      }
    }
}

// The state is in the domain, and the claim is true there.
pub spec fn is_safe<State: Owned + Copy + Key>(
  machine: Machine<State>,
  questions: Questions<State>,
  state: State,
) -> Bool {
  machine.domain.has(state) and questions.safety.is_true_in(state)
}

// It holds at the start, and survives every step between safe states. That's true of the survivors
// of any check, whether or not the claim is among them.
pub spec fn Choice.survives<State: Owned + Copy + Key>(
  self,
  machine: Machine<State>,
  questions: Questions<State>,
) -> Bool {
  (every state in machine.initial { @allows(questions, state) })
    and every number in 0..machine.domain.size {
      state = machine.domain.state(number)
      if questions.safety.is_true_in(state) and @allows(questions, state) {
        every step in machine.steps(state) {
          if is_safe(machine, questions, step.after) { @allows(questions, step.after) }
        }
      }
    }
}

// It survives, and no step that it and the claim allow breaks the claim or leaves the domain.
pub spec fn Choice.is_proof<State: Owned + Copy + Key>(
  self,
  machine: Machine<State>,
  questions: Questions<State>,
) -> Bool {
  @survives(machine, questions) and every number in 0..machine.domain.size {
    state = machine.domain.state(number)
    if questions.safety.is_true_in(state) and @allows(questions, state) {
      every step in machine.steps(state) { is_safe(machine, questions, step.after) }
    }
  }
}

// It's a real step that breaks the claim or leaves the domain, and nothing that survives rules it
// out.
pub spec fn is_sticking<State: Owned + Copy + Key>(
  machine: Machine<State>,
  questions: Questions<State>,
  width: Int,
  step: Example<State>,
) -> Bool {
  is_real(machine, step)
    and questions.safety.is_true_in(step.before)
    and not is_safe(machine, questions, step.after)
    and every choice: Choice {
      if choice.fits(width) and choice.survives(machine, questions) {
        choice.allows(questions, step.before)
      }
    }
}

// The two states agree on every fact.
pub spec fn look_alike<State: Owned>(facts: [Statement<State>], a: State, b: State) -> Bool {
  every fact in facts { fact.is_true_in(a) == fact.is_true_in(b) }
}

// The rest say what a sketch means.

pub spec fn are_answers<State: Owned>(
  statements: [Statement<State>],
  state: State,
  answers: [Bool],
) -> Bool {
  answers.size == statements.size
    and every n, statement in statements { answers[n] == statement.is_true_in(state) }
}

pub spec fn gives<State: Owned>(
  questions: Questions<State>,
  state: State,
  answers: Answers,
) -> Bool {
  opaque
  are_answers(questions.candidates, state, answers.candidates)
    and are_answers(questions.facts, state, answers.facts)
}

// All that's chosen is true in a state that gives these answers.
pub spec fn Choice.accepts(self, answers: Answers) -> Bool {
  opaque
  (every n, holds in answers.candidates {
    if @candidates.has(n) { holds }
  }) and every guess in @guesses { is_true_of(guess, answers.facts) }
}

pub spec fn Choice.accepts_kind(self, sketch: Sketch, number: Size) -> Bool {
  number < sketch.kinds.size and @accepts(sketch.kinds[number].answers)
}

pub spec fn Choice.survives_in(self, sketch: Sketch) -> Bool {
  (every start in sketch.starts { @accepts_kind(sketch, start) }) and every kind in sketch.kinds {
    every next in kind.next {
      if @accepts(kind.answers) { @accepts_kind(sketch, next) }
    }
  }
}

// All that the sketch says is true of some state or step of the system.
pub spec fn is_faithful<State: Owned + Copy + Key>(
  machine: Machine<State>,
  questions: Questions<State>,
  sketch: Sketch,
) -> Bool {
  (every start in sketch.starts {
    start < sketch.kinds.size and is_start(machine, questions, sketch.kinds[start].answers)
  })
    and (every kind in sketch.kinds {
      if kind.failure is some(id) { is_failure(machine, questions, kind.answers, id) }
    })
    and every kind in sketch.kinds {
      every next in kind.next {
        next < sketch.kinds.size
          and is_move(machine, questions, kind.answers, sketch.kinds[next].answers)
      }
    }
}

pub spec fn is_start<State: Owned + Copy + Key>(
  machine: Machine<State>,
  questions: Questions<State>,
  answers: Answers,
) -> Bool {
  opaque
  any state in machine.initial { gives(questions, state, answers) }
}

pub spec fn is_failure<State: Owned + Copy + Key>(
  machine: Machine<State>,
  questions: Questions<State>,
  answers: Answers,
  id: StepId,
) -> Bool {
  opaque
  state = machine.domain.state(id.state)
  0 <= id.state < machine.domain.size
    and questions.safety.is_true_in(state)
    and gives(questions, state, answers)
    and id.position < machine.steps(state).size
    and not is_safe(machine, questions, machine.steps(state)[id.position].after)
}

pub spec fn is_move<State: Owned + Copy + Key>(
  machine: Machine<State>,
  questions: Questions<State>,
  before: Answers,
  after: Answers,
) -> Bool {
  opaque
  any number in 0..machine.domain.size {
    state = machine.domain.state(number)
    questions.safety.is_true_in(state)
      and gives(questions, state, before)
      and any step in machine.steps(state) {
        is_safe(machine, questions, step.after) and gives(questions, step.after, after)
      }
  }
}

pub proof fn answers_decide<State: Owned>(
  questions: Questions<State>,
  choice: Choice,
  state: State,
  answers: Answers,
) {
  require gives(questions, state, answers)
  claim choice.accepts(answers) == choice.allows(questions, state)
}

// What survives in the system survives in its sketch.
pub proof fn survivors_carry_over<State: Owned + Copy + Key>(
  machine: Machine<State>,
  questions: Questions<State>,
  sketch: Sketch,
  choice: Choice,
) {
  require is_faithful(machine, questions, sketch), choice.survives(machine, questions)
  claim choice.survives_in(sketch)

  // A state's answers decide whether it's allowed, so its kind can stand in for it.
  prove every state: State {
    every answers: Answers {
      if gives(questions, state, answers) {
        choice.accepts(answers) == choice.allows(questions, state)
      }
    }
  } by {
    answers_decide(questions, choice, state, answers)
  }
}
