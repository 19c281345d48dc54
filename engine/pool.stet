// Finds out whether the candidates and all the guesses of some width prove the claim together.
//
// This drops what `eliminate` would, but it works from the other side. It collects the kinds of
// state that nothing can rule out, and only keeps what's true in all of them.
import bitset { BitSet }
import ./effect_log { StepId }
import ./guesses { Guesses }
import ./sketch { Answers, Sketch }

// The candidates and the guesses that are true in every state that's been admitted.
pub type Pool { pub readonly dropped: BitSet, pub readonly guesses: Guesses }

pub fn Pool.candidates_allow(self, answers: Answers) -> Bool {
  for candidate, holds in answers.candidates {
    if not holds and not @dropped.has(candidate) { return false }
  }

  true
}

fn Pool.allows(self, answers: Answers) -> Bool {
  @candidates_allow(answers) and @guesses.allow(answers.facts)
}

fn Pool.admit(edit self, answers: Answers) {
  for candidate, holds in answers.candidates {
    if not holds { @dropped.add(candidate) }
  }

  @guesses.admit(answers.facts)
}

pub type Settled =
  // What's left survives every step, and proves the claim.
  | proves(Pool)
  // This step breaks the claim or leaves the domain, and nothing that survives rules it out.
  | stuck(StepId)

pub fn settle(sketch: Sketch, width: Int) -> Settled {
  var pool = Pool { dropped: BitSet.new(), guesses: Guesses.new(width) }
  var found = sketch.starts.keys(), seen = BitSet.of(found)
  while not found.is_empty() {
    // Steps are followed first, since a failure that they lead to saves making any guesses.
    var at = 0
    while at < found.size {
      kind = sketch.kinds[found[at]]
      if kind.failure is some(step) { return :stuck(step) }
      for next in kind.next {
        if seen.add(next) { found.push(next) }
      }

      at += 1
    }

    for number in found { pool.admit(sketch.kinds[number].answers) }

    // The weaker pool may allow kinds that no step has led to.
    found.clear()
    for number, kind in sketch.kinds {
      if not seen.has(number) and pool.allows(kind.answers) {
        seen.add(number)
        found.push(number)
      }
    }
  }

  :proves(pool)
}
