// What a guess is. Facts are numbers here, and a state is known only by their answers.

// A fact, plain or negated.
pub data Term { fact: Size, is_plain: Bool }

pub spec fn Term.agrees_with(self, answers: [Bool]) -> Bool {
  @fact < answers.size and answers[@fact] == @is_plain
}

// Terms are in the order of their facts, and a negated one comes before the plain one.
pub spec fn Term.is_before(self, other: Term) -> Bool {
  @fact < other.fact or (@fact == other.fact and not @is_plain and other.is_plain)
}

pub const first_term = Term { fact: 0, is_plain: false }

pub fn Term.next(self) -> Term {
  Term { fact: if @is_plain { @fact + 1 } else { @fact }, is_plain: not @is_plain }
}

// Terms for different facts, in the order of those facts. They're joined by "or".
pub type Guess = List<Term>

pub spec fn is_guess(terms: [Term], width: Int) -> Bool {
  terms.size <= width and terms.all_distinct(term => term.fact)
}

pub spec fn is_true_of(guess: [Term], answers: [Bool]) -> Bool {
  any term in guess { term.agrees_with(answers) }
}

pub spec fn is_part(part: [Term], guess: [Term]) -> Bool {
  every term in part { guess.has(term) }
}

// The whole guess is true, though its part is broken.
pub spec fn is_cured(part: [Term], whole: [Term], answers: [Bool]) -> Bool {
  whole.all_distinct(term => term.fact)
    and is_part(part, whole)
    and is_true_of(whole, answers)
    and not is_true_of(part, answers)
}

pub fn is_met(guess: [Term], answers: [Bool]) -> Bool {
  claim result == is_true_of(guess, answers)

  guess.any(term => answers[term.fact] == term.is_plain)
}

// Returns every choice of these terms, from none to all.
pub fn parts_of(guess: [Term]) -> List<Guess> {
  claim every part in result { is_part(part, guess) }

  var parts: List<Guess> = [[]]
  for term in guess { parts += parts.map(part => part + [term]) }

  parts
}

pub fn joined(guess: [Term], term: Term) -> Guess {
  claim every each in result { each == term or guess.has(each) }
  claim if guess.all_distinct(each => each.fact)
      and every each in guess { each.fact != term.fact } {
    result.all_distinct(each => each.fact)
  }

  var wider = copy guess
  wider.insert(guess.count(each => each.fact < term.fact), term)
  wider
}

pub proof fn broken_parts_are_narrower(part: [Term], whole: [Term], answers: [Bool]) {
  require part.all_distinct(term => term.fact), is_part(part, whole)
  require is_true_of(whole, answers), not is_true_of(part, answers)
  claim part.size < whole.size

  pigeonhole(part, term => term, whole)
}
