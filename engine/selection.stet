// Picks the guesses to suggest, from a pool that proves the claim.
import bitset { BitSet }
import ./elimination { Effect }
import ./guesses { Guess, is_met }
import ./pool { Pool }
import ./sketch { Answers, Kind, Sketch }
import ./support { minimal_proof }

// Returns guesses that prove the claim with the candidates, and of which none can be left out.
//
// None can lose a fact either. What remained would be false in a state that the pool had to admit,
// so any check would drop it, and that's the same as leaving it out.
pub fn needed_guesses(sketch: Sketch, pool: Pool) -> List<Guess> {
  // `minimal_proof` starts by leaving out the lowest numbers, so the widest guesses get those.
  guesses = enough_guesses(sketch, pool).sorted_by(guess => -guess.size)
  truths = sketch.kinds.map(kind => true_of(kind.answers, guesses, pool))
  safety = guesses.size

  var effects = List<Effect>()
  for number, kind in sketch.kinds {
    var after = copy truths[number]
    for next in kind.next { after.retain_all(truths[next]) }
    if kind.failure is not none { after.remove(safety) }
    if not after.has_all(truths[number]) { effects.push(Effect { before: truths[number], after }) }
  }

  // Each guess is tried while the candidates are still there to stand in for it.
  all = truths[sketch.starts.key_at(0)]
  given = BitSet.of(all.list().filter(number => number > safety))
  needed = minimal_proof(effects, all, BitSet.of([safety]), given)
  needed.list().filter(number => number < safety).map(number => guesses[number])
}

// Adds one guess at a time, each to rule out a kind with a step that the proof so far doesn't
// survive. The pool may have many thousands, which would be slow to leave out one by one.
fn enough_guesses(sketch: Sketch, pool: Pool) -> List<Guess> {
  var chosen = List<Guess>(), allowed = BitSet.new()
  for number, kind in sketch.kinds {
    if pool.candidates_allow(kind.answers) { allowed.add(number) }
  }

  while allowed.iter().first_where(number => escapes(sketch.kinds[number], allowed)) is some(weak) {
    guess = pool.guesses.narrowest_against(sketch.kinds[weak].answers.facts)
      else panic("the pool survives every step from a state that it allows")
    for number in allowed.list() {
      if not is_met(guess, sketch.kinds[number].answers.facts) { allowed.remove(number) }
    }

    chosen.push(guess)
  }

  chosen
}

fn escapes(kind: Kind, allowed: BitSet) -> Bool {
  kind.failure is not none or kind.next.any(next => not allowed.has(next))
}

// Returns the numbers of what's true. The guesses come first, then the claim, and then the
// candidates that the pool still has.
fn true_of(answers: Answers, guesses: [Guess], pool: Pool) -> BitSet {
  var numbers = BitSet.of([guesses.size])
  for number, guess in guesses {
    if is_met(guess, answers.facts) { numbers.add(number) }
  }

  for candidate, holds in answers.candidates {
    if holds and not pool.dropped.has(candidate) { numbers.add(guesses.size + 1 + candidate) }
  }

  numbers
}
