// Replaces the guesses that a state breaks with wider ones.
part of standing

// Weakens the guesses just enough to allow this state. Returns the places of those that it broke.
pub fn StandingGuesses.admit(edit self, answers: [Bool]) -> List<Place> {
  spec were_well_formed = (old self).are_well_formed()
  claim @width == old @width and if were_well_formed { @are_well_formed() }

  // No guess is lost unless this state breaks it.
  claim every guess: Guess {
    if were_well_formed
        and is_guess(guess, @width)
        and (old self).imply(guess)
        and is_true_of(guess, answers) {
      @imply(guess)
    }
  }

  claim every place: Place {
    every other: List<Bool> {
      if (old self).can_resume_at(place, other) { @can_resume_at(place, other) }
    }
  }

  broken = @broken_by(answers)
  for place in broken {
    invariant @only_lost(old self, broken) and if were_well_formed { @are_well_formed() }

    edit endings = @families[place.family].endings
    endings.remove(place.ending)
    if endings.is_empty() { @living.remove(place.family) }
  }

  for at, place in broken {
    // A true guess that has lost its standing part gets a new one, as that part is widened.
    invariant @width == old @width and @only_lost(old self, broken)
    invariant if were_well_formed { @are_well_formed() }
    invariant every whole: Guess {
      every done in broken[..at] {
        if were_well_formed
            and is_guess(whole, @width)
            and (old self).is_part_at(done, whole)
            and is_true_of(whole, answers) {
          @imply(whole)
        }
      }
    }

    guess = @guess_at(place)

    // So there's room to widen any part that such a guess relied on.
    prove every whole: Guess {
      if were_well_formed and is_part(guess, whole) and is_true_of(whole, answers) {
        guess.size < whole.size
      }
    } by {
      broken_parts_are_narrower(guess, whole, answers)
    }

    if guess.size < @width { @widen(guess, answers) }
  }

  broken
}

// Adds each way to make a broken guess true by one more term.
fn StandingGuesses.widen(edit self, guess: [Term], answers: [Bool]) {
  spec are_both_well_formed = (old self).are_well_formed() and guess.all_distinct(term => term.fact)
  claim @width == old @width
    and @only_lost(old self, [])
    and if are_both_well_formed { @are_well_formed() }
  claim every whole: Guess {
    if are_both_well_formed and is_cured(guess, whole, answers) { @imply(whole) }
  }

  endings = @new_endings(guess, answers)
  if endings.is_empty() { return }
  at = @families.size
  @families.push(Family { stem: guess, endings })
  @living.add(at)
  if guess.size + 1 < @width { @by_stem[guess] = at }
  proof members_imply(self, at)
}

// Returns the terms that would make a broken guess true, unless a part of that is standing already.
fn StandingGuesses.new_endings(self, guess: [Term], answers: [Bool]) -> TermSet {
  claim every ending: Term {
    every term in guess { not (result.has(ending) and term.fact == ending.fact) }
  }

  claim every whole: Guess {
    if @are_well_formed() and is_cured(guess, whole, answers) {
      @imply(whole) or any term in whole { result.has(term) }
    }
  }

  // No part of the broken guess is standing, so only a part with the new term could be. That term
  // is either its ending, or in its stem.
  parts = parts_of(guess)
  var known = TermSet.new()
  for part in parts {
    invariant every whole: Guess {
      every term in whole {
        if @are_well_formed() and is_part(guess, whole) and known.has(term) { @imply(whole) }
      }
    }

    if @endings_of(part) is some(others) { known.add_all(others) }
  }

  short_parts = parts.filter(part => part.size + 1 < guess.size)
  var endings = TermSet.new()
  for fact, is_plain in answers {
    invariant every whole: Guess {
      every term in whole {
        if @are_well_formed()
            and is_cured(guess, whole, answers)
            and term.fact < fact
            and answers[term.fact] == term.is_plain {
          endings.has(term) or @imply(whole)
        }
      }
    }

    term = Term { fact, is_plain }
    if known.has(term) or guess.any(each => each.fact == fact) { continue }
    if not @has_term_in_stem(term, short_parts, guess) { endings.add(term) }
  }

  endings
}

// Whether a standing guess has this term and one of these parts for its stem, and ends in a term of
// the guess.
fn StandingGuesses.has_term_in_stem(self, term: Term, parts: [Guess], guess: [Term]) -> Bool {
  claim every whole: Guess {
    if @are_well_formed()
        and result
        and whole.has(term)
        and is_part(guess, whole)
        and every part in parts { is_part(part, guess) } {
      @imply(whole)
    }
  }

  for part in parts {
    endings = @endings_of(joined(part, term)) else continue
    if guess.any(each => endings.has(each)) { return true }
  }

  false
}

fn StandingGuesses.endings_of(self, stem: [Term]) -> read TermSet? {
  claim every whole: Guess {
    every term in whole {
      if @are_well_formed()
          and result is some(endings)
          and is_part(stem, whole)
          and endings.has(term) {
        @imply(whole)
      }
    }
  }

  at = try @by_stem.get(stem)
  proof if @are_well_formed() { members_imply(self, at) }
  if @living.has(at) { @families[at].endings } else { none }
}

proof fn members_imply(guesses: StandingGuesses, at: Size) {
  require at < guesses.families.size
  claim every whole: Guess {
    every term in whole {
      family = guesses.families[at]
      if guesses.living.has(at) and is_part(family.stem, whole) and family.endings.has(term) {
        guesses.imply(whole)
      }
    }
  }

  prove every whole: Guess {
    every term in whole {
      family = guesses.families[at]
      if guesses.living.has(at) and is_part(family.stem, whole) and family.endings.has(term) {
        place = Place { family: at, ending: term }
        guesses.is_standing(place) and guesses.is_part_at(place, whole)
      }
    }
  }
}
