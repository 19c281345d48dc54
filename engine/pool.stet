// Finds out whether the candidates and all the guesses of some width prove the claim together.
//
// This drops what `eliminate` would, but it works from the other side. It collects the kinds of
// state that nothing can rule out, and only keeps what's true in all of them.
import bitset { BitSet }
import ./effect_log { StepId }
import ./guesses { Guesses }
import ./helpers { Helpers }
import ./sketch { Answers, Sketch }

// The candidates and the guesses that are true in every state that's been admitted.
pub type Pool { pub readonly dropped: BitSet, pub readonly guesses: Guesses }

// None of these has been dropped.
spec fn Pool.has(self, helpers: Helpers) -> Bool {
  opaque
  (every n: Int { not (helpers.candidates.has(n) and @dropped.has(n)) })
    and every guess in helpers.guesses { @guesses.imply(guess) }
}

pub fn Pool.candidates_allow(self, answers: Answers) -> Bool {
  for candidate, holds in answers.candidates {
    if not holds and not @dropped.has(candidate) { return false }
  }

  true
}

fn Pool.allows(self, answers: Answers) -> Bool {
  claim every helpers: Helpers {
    if result and @has(helpers) { helpers.accept(answers) }
  }

  @candidates_allow(answers) and @guesses.allow(answers.facts)
}

fn Pool.admit(edit self, answers: Answers) {
  claim @guesses.width == old @guesses.width
  claim every helpers: Helpers {
    if helpers.fit(@guesses.width) and (old self).has(helpers) and helpers.accept(answers) {
      @has(helpers)
    }
  }

  for candidate, holds in answers.candidates {
    if not holds { @dropped.add(candidate) }
  }

  @guesses.admit(answers.facts)
}

pub type Settled =
  // What's left survives every step, and proves the claim.
  | proves(Pool)
  // This step breaks the claim or leaves the domain, and nothing that survives rules it out.
  | stuck(StepId)

// Nothing that survives rules this kind of state out.
pub spec fn is_unavoidable(sketch: Sketch, width: Int, kind: Size) -> Bool {
  opaque
  every helpers: Helpers {
    if helpers.fit(width) and helpers.survive_in(sketch) { helpers.accept_kind(sketch, kind) }
  }
}

spec fn Pool.has_all_survivors(self, sketch: Sketch, width: Int) -> Bool {
  @guesses.width == width and every helpers: Helpers {
    if helpers.fit(width) and helpers.survive_in(sketch) { @has(helpers) }
  }
}

pub fn settle(sketch: Sketch, width: Int) -> Settled {
  claim if result is :stuck(step) {
    any number, kind in sketch.kinds {
      kind.failure == step and is_unavoidable(sketch, width, number)
    }
  }

  var pool = Pool { dropped: BitSet.new(), guesses: Guesses.new(width) }
  var found = sketch.starts.keys(), seen = BitSet.of(found)
  while not found.is_empty() {
    // Only kinds that every surviving set allows are admitted, so no such set loses a member.
    invariant pool.has_all_survivors(sketch, width)
    invariant every each in found { is_unavoidable(sketch, width, each) }

    // Steps are followed first, since a failure that they lead to saves making any guesses.
    var at = 0
    while at < found.size {
      kind = sketch.kinds[found[at]]
      if kind.failure is some(step) { return :stuck(step) }
      for next in kind.next {
        if seen.add(next) { found.push(next) }
      }

      at += 1
    }

    for number in found { pool.admit(sketch.kinds[number].answers) }

    // The weaker pool may allow kinds that no step has led to.
    found.clear()
    for number, kind in sketch.kinds {
      if not seen.has(number) and pool.allows(kind.answers) {
        seen.add(number)
        found.push(number)
      }
    }
  }

  :proves(pool)
}
