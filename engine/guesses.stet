// Keeps track of the guesses that are true in every state that it has been shown.
//
// Facts are numbers here, and a state is known only by their answers. Most guesses are never made,
// since one with a part that's still standing says nothing new. A guess is only widened once a
// state breaks it.

// A fact, plain or negated.
pub data Term { fact: Size, is_plain: Bool }

// Terms for different facts, in the order of those facts. They're joined by "or".
pub type Guess = List<Term>

pub spec fn is_guess(terms: [Term], width: Int) -> Bool {
  terms.size <= width and terms.all_distinct(term => term.fact)
}

pub spec fn is_true_of(guess: [Term], answers: [Bool]) -> Bool {
  any term in guess {
    term.fact < answers.size and answers[term.fact] == term.is_plain
  }
}

spec fn is_part(part: [Term], guess: [Term]) -> Bool {
  every term in part { guess.has(term) }
}

pub fn is_met(guess: [Term], answers: [Bool]) -> Bool {
  claim result == is_true_of(guess, answers)

  guess.any(term => answers[term.fact] == term.is_plain)
}

pub type Guesses {
  pub readonly width: Int,

  // Each is true in every state so far, and wouldn't be if it lost a term.
  standing: Set<Guess>,
}
  claim every guess in @standing { guess.all_distinct(term => term.fact) }

// The guess is still in the running, since it or a part of it is standing.
pub spec fn Guesses.imply(self, guess: [Term]) -> Bool {
  any part in @standing { is_part(part, guess) }
}

// It starts with the guess that has no terms, which any state breaks.
pub fn Guesses.new(width: Int) -> Guesses {
  claim result.width == width and every guess: Guess { result.imply(guess) }

  Guesses { width, standing: Set.of([Guess()]) }
}

pub fn Guesses.allow(self, answers: [Bool]) -> Bool {
  claim every guess: Guess {
    if result and @imply(guess) { is_true_of(guess, answers) }
  }

  @standing.all(guess => is_met(guess, answers))
}

// Returns the narrowest guess that rules this state out.
pub fn Guesses.against(self, answers: [Bool]) -> Guess? {
  @broken_by(answers).min_by(guess => guess.size)
}

fn Guesses.broken_by(self, answers: [Bool]) -> List<Guess> {
  claim every guess in result { @standing.has(guess) and not is_true_of(guess, answers) }

  @standing.filter(guess => not is_met(guess, answers)).into_list()
}

// Weakens the guesses just enough to allow this state.
pub fn Guesses.admit(edit self, answers: [Bool]) {
  claim @width == old @width

  // No guess is lost unless this state breaks it.
  claim every guess: Guess {
    if is_guess(guess, @width) and (old self).imply(guess) and is_true_of(guess, answers) {
      @imply(guess)
    }
  }

  broken = @broken_by(answers)
  for guess in broken { _ = @standing.swap_remove(guess) }

  for at, guess in broken {
    // A true guess that has lost its standing part gets a new one, as that part is widened.
    invariant every kept in old @standing { @standing.has(kept) or broken.has(kept) }
    invariant every whole: Guess {
      every done in broken[..at] {
        if is_guess(whole, @width) and is_part(done, whole) and is_true_of(whole, answers) {
          @imply(whole)
        }
      }
    }

    // So there's room to widen any part that such a guess relied on.
    prove every whole: Guess {
      if is_part(guess, whole) and is_true_of(whole, answers) { guess.size < whole.size }
    } by {
      broken_parts_are_narrower(guess, whole, answers)
    }

    if guess.size < @width { @widen(guess, answers) }
  }
}

// Adds each way to make a broken guess true by one more term.
fn Guesses.widen(edit self, guess: [Term], answers: [Bool]) {
  proved require guess.all_distinct(term => term.fact)
  claim @width == old @width and every kept in old @standing { @standing.has(kept) }
  claim every whole: Guess {
    if is_guess(whole, @width)
        and is_part(guess, whole)
        and is_true_of(whole, answers)
        and not is_true_of(guess, answers) {
      @imply(whole)
    }
  }

  parts = parts_of(guess)
  for fact, is_plain in answers {
    invariant every kept in old @standing { @standing.has(kept) }
    invariant every whole: Guess {
      every term in whole {
        if is_guess(whole, @width)
            and is_part(guess, whole)
            and not is_true_of(guess, answers)
            and term.fact < fact
            and answers[term.fact] == term.is_plain {
          @imply(whole)
        }
      }
    }

    if guess.any(each => each.fact == fact) { continue }

    // No part of the broken guess is standing, so only a part with the new term could be.
    term = Term { fact, is_plain }
    if not parts.any(part => @standing.has(joined(part, term))) {
      @standing.add(joined(guess, term))
    }
  }
}

// Returns every choice of these terms, from none to all.
fn parts_of(guess: [Term]) -> List<Guess> {
  claim every part in result { is_part(part, guess) }

  var parts: List<Guess> = [[]]
  for term in guess { parts += parts.map(part => part + [term]) }

  parts
}

fn joined(guess: [Term], term: Term) -> Guess {
  claim every each in result { each == term or guess.has(each) }
  claim if guess.all_distinct(each => each.fact)
      and every each in guess { each.fact != term.fact } {
    result.all_distinct(each => each.fact)
  }

  var wider = copy guess
  wider.insert(guess.count(each => each.fact < term.fact), term)
  wider
}

proof fn broken_parts_are_narrower(part: [Term], whole: [Term], answers: [Bool]) {
  require part.all_distinct(term => term.fact), is_part(part, whole)
  require is_true_of(whole, answers), not is_true_of(part, answers)
  claim part.size < whole.size

  pigeonhole(part, term => term, whole)
}
