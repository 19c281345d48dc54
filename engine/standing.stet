// Keeps track of the guesses that are true in every state that it has been shown.
//
// Most guesses are never made, since one with a part that's still standing says nothing new. A
// guess is only widened once a state breaks it.
part standing/widening

import bitset { BitSet }
import ./guesses {
  Guess, Term, broken_parts_are_narrower, first_term, is_cured, is_guess, is_met, is_part,
  is_true_of, joined, parts_of,
}
import ./term_set { TermSet }

// What a broken guess was widened into. Each member is that stem and one more term, its ending.
// So a state that meets the stem meets them all.
data Family { stem: Guess, endings: TermSet }

// Where a guess is kept. It never moves, and a new guess comes after all the others.
pub data Place { family: Size = 0, ending: Term = first_term }

pub type StandingGuesses {
  pub readonly width: Int,

  // Their members are the standing guesses. Each is true in every state so far, and wouldn't be if
  // it lost a term.
  families: List<Family> = [],

  // The positions of the families that still have members.
  living: BitSet = BitSet.new(),

  // The positions of the families whose members could be part of a wider guess.
  by_stem: Map<Guess, Size> = Map(),
}

// This isn't a claim on the type, for the reason in AGENTS.md.
pub spec fn StandingGuesses.are_well_formed(self) -> Bool {
  (every family in @families { family.has_distinct_facts() })
    and every stem, at in @by_stem { at < @families.size and @families[at].stem == stem }
}

spec fn Family.has_distinct_facts(self) -> Bool {
  @stem.all_distinct(term => term.fact) and every ending: Term {
    every term in @stem { not (@endings.has(ending) and term.fact == ending.fact) }
  }
}

spec fn StandingGuesses.is_standing(self, place: Place) -> Bool {
  place.family < @families.size
    and @living.has(place.family)
    and @families[place.family].endings.has(place.ending)
}

spec fn StandingGuesses.is_part_at(self, place: Place, guess: [Term]) -> Bool {
  place.family < @families.size
    and is_part(@families[place.family].stem, guess)
    and guess.has(place.ending)
}

spec fn StandingGuesses.is_true_at(self, place: Place, answers: [Bool]) -> Bool {
  place.family < @families.size
    and (is_true_of(@families[place.family].stem, answers) or place.ending.agrees_with(answers))
}

// The guess is still in the running, since it or a part of it is standing.
pub spec fn StandingGuesses.imply(self, guess: [Term]) -> Bool {
  any place: Place { @is_standing(place) and @is_part_at(place, guess) }
}

// A search for a guess that rules this state out can go on from here, even after more states are
// admitted. It has passed over no such guess, and no new one will be put behind it.
pub spec fn StandingGuesses.can_resume_at(self, place: Place, answers: [Bool]) -> Bool {
  (place == Place {} or place.family < @families.size) and @are_true_before(place, answers)
}

// Each guess that's standing now, and is kept before this place, is true in the state.
spec fn StandingGuesses.are_true_before(self, end: Place, answers: [Bool]) -> Bool {
  every place: Place {
    if @is_standing(place)
        and (place.family < end.family
          or (place.family == end.family and place.ending.is_before(end.ending))) {
      @is_true_at(place, answers)
    }
  }
}

// The earlier families are all still there, and have lost no guesses but these, and gained none.
spec fn StandingGuesses.only_lost(self, earlier: StandingGuesses, lost: [Place]) -> Bool {
  earlier.families.size <= @families.size
    and (every at, family in earlier.families { @families[at].stem == family.stem })
    and every place: Place {
      if place.family < earlier.families.size {
        (if @is_standing(place) { earlier.is_standing(place) })
          and if earlier.is_standing(place) { @is_standing(place) or lost.has(place) }
      }
    }
}

// Starts with the guesses that are true in one state.
pub fn StandingGuesses.new(width: Int, answers: [Bool]) -> StandingGuesses {
  claim result.width == width and result.are_well_formed()
  claim every guess: Guess {
    if is_guess(guess, width) and is_true_of(guess, answers) { result.imply(guess) }
  }

  var guesses = StandingGuesses { width }
  guesses.widen([], answers)
  guesses
}

// Returns the place of the first guess that rules this state out, starting from the given one.
pub fn StandingGuesses.next_place_against(self, answers: [Bool], from: Place) -> Place? {
  claim if result is some(place) { @is_standing(place) and not @is_true_at(place, answers) }
  claim if @can_resume_at(from, answers) and result is some(place) {
    @can_resume_at(place, answers)
  }

  claim every guess: Guess {
    if @can_resume_at(from, answers) and result is none and @imply(guess) {
      is_true_of(guess, answers)
    }
  }

  var next = from
  while @living.first_from(next.family) is some(family) {
    Family { stem, endings } = @families[family]
    if family > next.family { next = Place { family } }
    if not is_met(stem, answers) and endings.first_false(answers, next.ending) is some(ending) {
      return Place { family, ending }
    }

    next = Place { family: family + 1 }
  }

  none
}

// Returns the narrowest guess that rules this state out, for a suggestion.
//
// Of several, it takes the newest. Any of them would lead to a proof, but not to the same one. This
// choice keeps the suggestions that users already get, such as those in demo/main.tests.
pub fn StandingGuesses.narrowest_against(self, answers: [Bool]) -> Guess? {
  @guess_at(try @broken_by(answers).reversed().min_by(place => @families[place.family].stem.size))
}

fn StandingGuesses.guess_at(self, place: Place) -> Guess {
  joined(@families[place.family].stem, place.ending)
}

fn StandingGuesses.broken_by(self, answers: [Bool]) -> List<Place> {
  claim every place in result { @is_standing(place) and not @is_true_at(place, answers) }

  var broken = List<Place>(), from = Place {}
  while @next_place_against(answers, from) is some(place) {
    broken.push(place)
    from = Place { ..place, ending: place.ending.next() }
  }

  broken
}
