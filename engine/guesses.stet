// Keeps track of the guesses that are true in every state that it has been shown.
//
// Facts are numbers here, and a state is known only by their answers. Most guesses are never made,
// since one with a part that's still standing says nothing new. A guess is only widened once a
// state breaks it.

// A fact, plain or negated.
pub data Term { fact: Size, is_plain: Bool }

// Terms for different facts, in the order of those facts. They're joined by "or".
pub type Guess = List<Term>

pub fn is_met(guess: [Term], answers: [Bool]) -> Bool {
  guess.any(term => answers[term.fact] == term.is_plain)
}

pub type Guesses {
  pub readonly width: Int,

  // Each is true in every state so far, and wouldn't be if it lost a term.
  standing: Set<Guess>,
}

// It starts with the guess that has no terms, which any state breaks.
pub fn Guesses.new(width: Int) -> Guesses { Guesses { width, standing: Set.of([Guess()]) } }

pub fn Guesses.allow(self, answers: [Bool]) -> Bool {
  @standing.all(guess => is_met(guess, answers))
}

// Returns the narrowest guess that rules this state out.
pub fn Guesses.against(self, answers: [Bool]) -> Guess? {
  @broken_by(answers).min_by(guess => guess.size)
}

fn Guesses.broken_by(self, answers: [Bool]) -> List<Guess> {
  @standing.filter(guess => not is_met(guess, answers)).into_list()
}

// Weakens the guesses just enough to allow this state.
pub fn Guesses.admit(edit self, answers: [Bool]) {
  broken = @broken_by(answers)
  for guess in broken { _ = @standing.swap_remove(guess) }
  for guess in broken {
    if guess.size < @width { @widen(guess, answers) }
  }
}

// Adds each way to make a broken guess true by one more term.
fn Guesses.widen(edit self, guess: [Term], answers: [Bool]) {
  parts = parts_of(guess)
  for fact, is_plain in answers {
    if guess.any(each => each.fact == fact) { continue }

    // No part of the broken guess is standing, so only a part with the new term could be.
    term = Term { fact, is_plain }
    if not parts.any(part => @standing.has(joined(part, term))) {
      @standing.add(joined(guess, term))
    }
  }
}

// Returns every choice of these terms, from none to all.
fn parts_of(guess: [Term]) -> List<Guess> {
  var parts: List<Guess> = [[]]
  for term in guess { parts += parts.map(part => part + [term]) }

  parts
}

fn joined(guess: [Term], term: Term) -> Guess {
  var wider = copy guess
  wider.insert(guess.count(each => each.fact < term.fact), term)
  wider
}
