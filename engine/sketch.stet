// All that a search for suggestions needs to know of a system, taken in one pass over its domain.
//
// States that give the same answers are of one kind, since no candidate or guess can tell them
// apart. Every proof assumes the claim, so a state where that's false is left out.
import ./effect_log { StepId }
import ./search_meaning { are_answers, gives, is_failure, is_faithful, is_move, is_safe }
import ./machine { Machine, Statement, ask }
import ./problem { Problem }

// What's asked about each state. The candidates and the facts are known by their positions.
pub data Questions<State: Owned> {
  safety: Statement<State>,
  candidates: List<Statement<State>>,
  facts: List<Statement<State>>,
}

pub data Answers { candidates: List<Bool>, facts: List<Bool> }

pub fn Questions.answers(self, state: State) -> Answers {
  claim gives(self, state, result)

  Answers { candidates: ask_all(@candidates, state), facts: ask_all(@facts, state) }
}

pub fn ask_all<State: Owned>(statements: [Statement<State>], state: State) -> List<Bool> {
  claim are_answers(statements, state, result)
  claim before ask<State>(_, asked) { identical(asked, state) }

  statements.map(statement => ask(statement, state))
}

pub data Kind {
  answers: Answers,

  // The first step from a state of this kind that breaks the claim or leaves the domain.
  failure: StepId? = none,

  // The kinds that the other steps lead to.
  next: Set<Size> = Set(),
}

// A kind's number is its position.
pub data Sketch { kinds: List<Kind> = [], starts: Set<Size> = Set() }

// This has no budget, so it's only for a system that a check has examined completely.
pub fn draw<State: Owned + Copy + Key>(
  machine: Machine<State>,
  questions: Questions<State>,
) -> Sketch fails Problem {
  claim if succeeds { is_faithful(machine, questions, result) }
  claim before ask<State>(_, asked) { not machine.domain.is_skipped(asked) }
  claim before Machine<State>.ask_steps(_, asked) { not machine.domain.is_skipped(asked) }

  var sketch = Sketch {}, numbers = Map<Answers, Size>()
  for state in machine.initial {
    invariant is_faithful(machine, questions, sketch) and is_index(numbers, sketch)

    start = sketch.number_of(questions.answers(state), edit numbers)
    sketch.starts.add(start)
  }

  for number in 0..machine.domain.size {
    invariant is_faithful(machine, questions, sketch) and is_index(numbers, sketch)

    state = machine.domain.state_at(number)
    if machine.domain.skips(state) or not ask(questions.safety, state) { continue }
    from = sketch.number_of(questions.answers(state), edit numbers)
    prove identical(state, machine.domain.state(number))
    steps = machine.ask_steps(state)
    prove identical(steps, machine.steps(state))
    for position, step in steps {
      invariant is_faithful(machine, questions, sketch) and is_index(numbers, sketch)

      if machine.domain.number_of(step.after) is not none and ask(questions.safety, step.after) {
        to = sketch.number_of(questions.answers(step.after), edit numbers)
        prove is_safe(machine, questions, step.after) and questions.safety.is_true_in(state)
        prove gives(questions, state, sketch.kinds[from].answers)
        prove gives(questions, step.after, sketch.kinds[to].answers)
        prove is_move(machine, questions, sketch.kinds[from].answers, sketch.kinds[to].answers)
        sketch.kinds[from].next.add(to)
      } else if sketch.kinds[from].failure is none {
        id = StepId { state: number, position }
        prove is_failure(machine, questions, sketch.kinds[from].answers, id)
        sketch.kinds[from].failure = id
      }
    }
  }

  sketch
}

// Returns the number of the kind that gives these answers, and adds it if it's new.
fn Sketch.number_of(edit self, take answers: Answers, edit numbers: Map<Answers, Size>) -> Size {
  claim if is_index(old numbers, old self) {
    is_index(numbers, self) and result < @kinds.size and @kinds[result].answers == old answers
  }

  if numbers.get(answers) is some(known) { return known }
  numbers[answers] = @kinds.size
  @kinds.push(Kind { answers })
  @kinds.size - 1
}

spec fn is_index(numbers: Map<Answers, Size>, sketch: Sketch) -> Bool {
  every answers, number in numbers {
    number < sketch.kinds.size and sketch.kinds[number].answers == answers
  }
}
