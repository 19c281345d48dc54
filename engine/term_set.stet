// A set of terms, with a bit for each. No other file knows which bit that is.
import bitset { BitSet }
import ./guesses { Term, is_met }

pub type TermSet { bits: BitSet = BitSet.new() }

// Each fact has two bits, the negated term's and then the plain one's, so they're in the terms'
// order.
fn bit_of(term: Term) -> Int {
  2 * term.fact + if term.is_plain { 1 } else { 0 }
}

fn term_at(bit: Size) -> Term { Term { fact: bit / 2, is_plain: bit % 2 == 1 } }

pub fn TermSet.new() -> TermSet {
  claim every term: Term { not result.has(term) }

  TermSet {}
}

pub fn TermSet.has(self, term: Term) -> Bool { @bits.has(bit_of(term)) }

pub fn TermSet.is_empty(self) -> Bool {
  claim if result {
    every term: Term { not @has(term) }
  }

  @bits.is_empty()
}

pub fn TermSet.add(edit self, term: Term) {
  claim every each: Term { @has(each) == ((old self).has(each) or each == term) }

  @bits.add(bit_of(term))
}

pub fn TermSet.remove(edit self, term: Term) {
  claim every each: Term { @has(each) == ((old self).has(each) and each != term) }

  @bits.remove(bit_of(term))
}

pub fn TermSet.add_all(edit self, other: TermSet) {
  claim every each: Term { @has(each) == ((old self).has(each) or other.has(each)) }

  @bits.add_all(other.bits)
}

// Returns the first of these terms that the answers make false, starting from the given one.
pub fn TermSet.first_false(self, answers: [Bool], from: Term) -> Term? {
  claim if result is some(found) { @has(found) and not found.agrees_with(answers) }
  claim every term: Term {
    if @has(term)
        and not term.is_before(from)
        and (if result is some(found) { term.is_before(found) }) {
      term.agrees_with(answers)
    }
  }

  var next = bit_of(from)
  while @bits.first_from(next) is some(bit) {
    invariant every term: Term {
      if @has(term) and bit_of(from) <= bit_of(term) < next { term.agrees_with(answers) }
    }

    if not is_met([term_at(bit)], answers) { return term_at(bit) }
    next = bit + 1
  }

  none
}
