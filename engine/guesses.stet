// Keeps track of the guesses that are true in every state that it has been shown.
//
// Facts are numbers here, and a state is known only by their answers. Most guesses are never made,
// since one with a part that's still standing says nothing new. A guess is only widened once a
// state breaks it.
import bitset { BitSet }

// A fact, plain or negated.
pub data Term { fact: Size, is_plain: Bool }

fn Term.number(self) -> Int {
  2 * @fact + if @is_plain { 1 } else { 0 }
}

fn term_numbered(number: Size) -> Term { Term { fact: number / 2, is_plain: number % 2 == 1 } }

// Terms for different facts, in the order of those facts. They're joined by "or".
pub type Guess = List<Term>

pub spec fn is_guess(terms: [Term], width: Int) -> Bool {
  terms.size <= width and terms.all_distinct(term => term.fact)
}

pub spec fn is_true_of(guess: [Term], answers: [Bool]) -> Bool {
  any term in guess {
    term.fact < answers.size and answers[term.fact] == term.is_plain
  }
}

spec fn is_part(part: [Term], guess: [Term]) -> Bool {
  every term in part { guess.has(term) }
}

pub fn is_met(guess: [Term], answers: [Bool]) -> Bool {
  claim result == is_true_of(guess, answers)

  guess.any(term => answers[term.fact] == term.is_plain)
}

// What a broken guess was widened into. Each member is that stem and one ending, which is a term's
// number. So a state that meets the stem meets them all.
data Family { stem: Guess, endings: BitSet }

// Where a guess is kept. It never moves, and a new guess comes after all the others.
pub data Place { family: Size = 0, ending: Size = 0 }

pub type Guesses {
  pub readonly width: Int,

  // Their members are the standing guesses. Each is true in every state so far, and wouldn't be if
  // it lost a term.
  families: List<Family> = [],

  // The positions of the families that still have members.
  living: BitSet = BitSet.new(),

  // The positions of the families whose members could be part of a wider guess.
  by_stem: Map<Guess, Size> = Map(),
}

// This isn't a claim on the type, since a program that imports the package would prove that again.
pub spec fn Guesses.are_well_formed(self) -> Bool {
  (every family in @families { family.has_distinct_facts() })
    and every stem, at in @by_stem { at < @families.size and @families[at].stem == stem }
}

spec fn Family.has_distinct_facts(self) -> Bool {
  @stem.all_distinct(term => term.fact) and every ending: Size {
    every term in @stem { not (@endings.has(ending) and term.fact == ending / 2) }
  }
}

spec fn Guesses.is_standing(self, place: Place) -> Bool {
  place.family < @families.size
    and @living.has(place.family)
    and @families[place.family].endings.has(place.ending)
}

spec fn Guesses.is_part_at(self, place: Place, guess: [Term]) -> Bool {
  place.family < @families.size
    and is_part(@families[place.family].stem, guess)
    and guess.has(term_numbered(place.ending))
}

spec fn Guesses.is_true_at(self, place: Place, answers: [Bool]) -> Bool {
  place.family < @families.size
    and (is_true_of(@families[place.family].stem, answers)
      or (place.ending / 2 < answers.size and answers[place.ending / 2] == (place.ending % 2 == 1)))
}

// The guess is still in the running, since it or a part of it is standing.
pub spec fn Guesses.imply(self, guess: [Term]) -> Bool {
  any place: Place { @is_standing(place) and @is_part_at(place, guess) }
}

// No guess that's kept before this place rules the state out, and none ever will.
pub spec fn Guesses.allow_before(self, end: Place, answers: [Bool]) -> Bool {
  (end == Place {} or end.family < @families.size) and @are_true_before(end, answers)
}

spec fn Guesses.are_true_before(self, end: Place, answers: [Bool]) -> Bool {
  every place: Place {
    if @is_standing(place)
        and (place.family < end.family
          or (place.family == end.family and place.ending < end.ending)) {
      @is_true_at(place, answers)
    }
  }
}

// The earlier families are all still there, and have lost no guesses but these, and gained none.
spec fn Guesses.only_lost(self, earlier: Guesses, lost: [Place]) -> Bool {
  earlier.families.size <= @families.size
    and (every at, family in earlier.families { @families[at].stem == family.stem })
    and every place: Place {
      if place.family < earlier.families.size {
        (if @is_standing(place) { earlier.is_standing(place) })
          and if earlier.is_standing(place) { @is_standing(place) or lost.has(place) }
      }
    }
}

// Starts with the guesses that are true in one state.
pub fn Guesses.new(width: Int, answers: [Bool]) -> Guesses {
  claim result.width == width and result.are_well_formed()
  claim every guess: Guess {
    if is_guess(guess, width) and is_true_of(guess, answers) { result.imply(guess) }
  }

  var guesses = Guesses { width }
  guesses.widen([], answers)
  guesses
}

// Returns the first guess that rules this state out, starting from the given place.
pub fn Guesses.first_against(self, answers: [Bool], from: Place) -> Place? {
  claim if result is some(place) { @is_standing(place) and not @is_true_at(place, answers) }
  claim if @allow_before(from, answers) and result is some(place) { @allow_before(place, answers) }
  claim every guess: Guess {
    if @allow_before(from, answers) and result is none and @imply(guess) {
      is_true_of(guess, answers)
    }
  }

  var next = from
  while @living.first_from(next.family) is some(family) {
    Family { stem, endings } = @families[family]
    if family > next.family { next = Place { family } }
    if not is_met(stem, answers) {
      while endings.first_from(next.ending) is some(ending) {
        invariant if @allow_before(from, answers) { @are_true_before(next, answers) }

        if not is_met([term_numbered(ending)], answers) { return Place { family, ending } }
        next.ending = ending + 1
      }
    }

    next = Place { family: family + 1 }
  }

  none
}

// Returns the narrowest guess that rules this state out, and of those, the newest.
pub fn Guesses.against(self, answers: [Bool]) -> Guess? {
  @guess_at(try @broken_by(answers).reversed().min_by(place => @families[place.family].stem.size))
}

fn Guesses.guess_at(self, place: Place) -> Guess {
  joined(@families[place.family].stem, term_numbered(place.ending))
}

fn Guesses.broken_by(self, answers: [Bool]) -> List<Place> {
  claim every place in result { @is_standing(place) and not @is_true_at(place, answers) }

  var broken = List<Place>(), from = Place {}
  while @first_against(answers, from) is some(place) {
    broken.push(place)
    from = Place { ..place, ending: place.ending + 1 }
  }

  broken
}

// Weakens the guesses just enough to allow this state. Returns the places of those that it broke.
pub fn Guesses.admit(edit self, answers: [Bool]) -> List<Place> {
  spec were_well_formed = (old self).are_well_formed()
  claim @width == old @width and if were_well_formed { @are_well_formed() }

  // No guess is lost unless this state breaks it.
  claim every guess: Guess {
    if were_well_formed
        and is_guess(guess, @width)
        and (old self).imply(guess)
        and is_true_of(guess, answers) {
      @imply(guess)
    }
  }

  claim every end: Place {
    every other: List<Bool> {
      if (old self).allow_before(end, other) { @allow_before(end, other) }
    }
  }

  broken = @broken_by(answers)
  for place in broken {
    invariant @only_lost(old self, broken) and if were_well_formed { @are_well_formed() }

    edit endings = @families[place.family].endings
    endings.remove(place.ending)
    if endings.is_empty() { @living.remove(place.family) }
  }

  for at, place in broken {
    // A true guess that has lost its standing part gets a new one, as that part is widened.
    invariant @width == old @width and @only_lost(old self, broken)
    invariant if were_well_formed { @are_well_formed() }
    invariant every whole: Guess {
      every done in broken[..at] {
        if were_well_formed
            and is_guess(whole, @width)
            and (old self).is_part_at(done, whole)
            and is_true_of(whole, answers) {
          @imply(whole)
        }
      }
    }

    guess = @guess_at(place)
    prove not is_true_of(guess, answers)
      and if were_well_formed { guess.all_distinct(term => term.fact) }

    // So there's room to widen any part that such a guess relied on.
    prove every whole: Guess {
      if were_well_formed and is_part(guess, whole) and is_true_of(whole, answers) {
        guess.size < whole.size
      }
    } by {
      broken_parts_are_narrower(guess, whole, answers)
    }

    if guess.size < @width { @widen(guess, answers) }
  }

  broken
}

// Adds each way to make a broken guess true by one more term.
fn Guesses.widen(edit self, guess: [Term], answers: [Bool]) {
  spec is_ready = (old self).are_well_formed() and guess.all_distinct(term => term.fact)
  claim @width == old @width and @only_lost(old self, []) and if is_ready { @are_well_formed() }
  claim every whole: Guess {
    if is_ready and is_cured(guess, whole, answers) { @imply(whole) }
  }

  endings = @new_endings(guess, answers)
  if endings.is_empty() { return }
  at = @families.size
  @families.push(Family { stem: guess, endings })
  @living.add(at)
  if guess.size + 1 < @width { @by_stem[guess] = at }
  proof members_imply(self, at)
}

// The whole guess is true, though its part is broken.
spec fn is_cured(part: [Term], whole: [Term], answers: [Bool]) -> Bool {
  whole.all_distinct(term => term.fact)
    and is_part(part, whole)
    and is_true_of(whole, answers)
    and not is_true_of(part, answers)
}

// Returns the terms that would make a broken guess true, unless a part of that is standing already.
fn Guesses.new_endings(self, guess: [Term], answers: [Bool]) -> BitSet {
  claim every ending: Size {
    every term in guess { not (result.has(ending) and term.fact == ending / 2) }
  }

  claim every whole: Guess {
    if @are_well_formed() and is_cured(guess, whole, answers) {
      @imply(whole) or any term in whole { result.has(term.number()) }
    }
  }

  // No part of the broken guess is standing, so only a part with the new term could be. That term
  // is either its ending, or in its stem.
  parts = parts_of(guess)
  var known = BitSet.new()
  for part in parts {
    invariant every whole: Guess {
      every term in whole {
        if @are_well_formed() and is_part(guess, whole) and known.has(term.number()) {
          @imply(whole)
        }
      }
    }

    if @endings_of(part) is some(others) { known.add_all(others) }
  }

  short_parts = parts.filter(part => part.size + 1 < guess.size)
  var endings = BitSet.new()
  for fact, is_plain in answers {
    invariant every whole: Guess {
      every term in whole {
        if @are_well_formed()
            and is_cured(guess, whole, answers)
            and term.fact < fact
            and answers[term.fact] == term.is_plain {
          endings.has(term.number()) or @imply(whole)
        }
      }
    }

    term = Term { fact, is_plain }
    if known.has(term.number()) or guess.any(each => each.fact == fact) { continue }
    if not @has_term_in_stem(term, short_parts, guess) { endings.add(term.number()) }
  }

  endings
}

// Whether a standing guess has this term and one of these parts for its stem, and ends in a term of
// the guess.
fn Guesses.has_term_in_stem(self, term: Term, parts: [Guess], guess: [Term]) -> Bool {
  claim every whole: Guess {
    if @are_well_formed()
        and result
        and whole.has(term)
        and is_part(guess, whole)
        and every part in parts { is_part(part, guess) } {
      @imply(whole)
    }
  }

  for part in parts {
    endings = @endings_of(joined(part, term)) else continue
    if guess.any(each => endings.has(each.number())) { return true }
  }

  false
}

fn Guesses.endings_of(self, stem: [Term]) -> read BitSet? {
  claim every whole: Guess {
    every term in whole {
      if @are_well_formed()
          and result is some(endings)
          and is_part(stem, whole)
          and endings.has(term.number()) {
        @imply(whole)
      }
    }
  }

  at = try @by_stem.get(stem)
  proof if @are_well_formed() { members_imply(self, at) }
  if @living.has(at) { @families[at].endings } else { none }
}

// Returns every choice of these terms, from none to all.
fn parts_of(guess: [Term]) -> List<Guess> {
  claim every part in result { is_part(part, guess) }

  var parts: List<Guess> = [[]]
  for term in guess { parts += parts.map(part => part + [term]) }

  parts
}

fn joined(guess: [Term], term: Term) -> Guess {
  claim every each in result { each == term or guess.has(each) }
  claim if guess.all_distinct(each => each.fact)
      and every each in guess { each.fact != term.fact } {
    result.all_distinct(each => each.fact)
  }

  var wider = copy guess
  wider.insert(guess.count(each => each.fact < term.fact), term)
  wider
}

proof fn members_imply(guesses: Guesses, at: Size) {
  require at < guesses.families.size
  claim every whole: Guess {
    every term in whole {
      family = guesses.families[at]
      if guesses.living.has(at)
          and is_part(family.stem, whole)
          and family.endings.has(term.number()) {
        guesses.imply(whole)
      }
    }
  }

  prove every whole: Guess {
    every term in whole {
      family = guesses.families[at]
      if guesses.living.has(at)
          and is_part(family.stem, whole)
          and family.endings.has(term.number()) {
        place = Place { family: at, ending: term.number() }
        guesses.is_standing(place) and guesses.is_part_at(place, whole)
      }
    }
  }
}

proof fn broken_parts_are_narrower(part: [Term], whole: [Term], answers: [Bool]) {
  require part.all_distinct(term => term.fact), is_part(part, whole)
  require is_true_of(whole, answers), not is_true_of(part, answers)
  claim part.size < whole.size

  pigeonhole(part, term => term, whole)
}
