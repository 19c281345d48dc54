// Finds out whether the candidates and all the guesses of some width prove the claim together.
//
// This drops what `eliminate` would, but it works from the other side. It collects the kinds of
// state that nothing can rule out, and only keeps what's true in all of them.
//
// Every other kind waits for the first candidate or guess that rules it out to fall, and its search
// then goes on from there. So none of those is tried on it twice.
import bitset { BitSet }
import ./effect_log { StepId }
import ./search_meaning { Choice }
import ./sketch { Answers, Sketch }
import ./standing { Place, StandingGuesses }

// The candidates and the guesses that are true in every state that's been admitted.
pub type Pool { pub readonly dropped: BitSet, pub readonly guesses: StandingGuesses }

// Nothing that's chosen has been dropped.
spec fn Pool.has(self, choice: Choice) -> Bool {
  opaque
  (every n: Int { not (choice.candidates.has(n) and @dropped.has(n)) })
    and every guess in choice.guesses { @guesses.imply(guess) }
}

pub fn Pool.candidates_allow(self, answers: Answers) -> Bool {
  for candidate, holds in answers.candidates {
    if not holds and not @dropped.has(candidate) { return false }
  }

  true
}

// Something that rules a state out. The candidates come before the guesses.
type Blocker = candidate(Size) | guess(Place)

// A search for the state's blockers can go on from this one, since none comes before it.
spec fn Pool.can_resume_at(self, end: Blocker, answers: Answers) -> Bool {
  opaque
  (every n, holds in answers.candidates {
    holds or @dropped.has(n) or (end is :candidate(first) and first <= n)
  }) and if end is :guess(place) { @guesses.can_resume_at(place, answers.facts) }
}

// Returns the first blocker of this state, starting from the given one.
fn Pool.next_blocker(self, answers: Answers, from: Blocker) -> Blocker? {
  claim if @can_resume_at(from, answers) and result is some(found) {
    @can_resume_at(found, answers)
  }

  claim every choice: Choice {
    if @can_resume_at(from, answers) and result is none and @has(choice) { choice.accepts(answers) }
  }

  match from {
    :guess(place) => :guess(try @guesses.next_place_against(answers.facts, place))
    :candidate(first) => {
      for candidate in first..answers.candidates.size {
        if not answers.candidates[candidate] and not @dropped.has(candidate) {
          return :candidate(candidate)
        }
      }

      :guess(try @guesses.next_place_against(answers.facts, Place {}))
    }
  }
}

// Returns what fell.
fn Pool.admit(edit self, answers: Answers) -> List<Blocker> {
  spec were_well_formed = (old @guesses).are_well_formed()
  claim @guesses.width == old @guesses.width and if were_well_formed { @guesses.are_well_formed() }
  claim every choice: Choice {
    if were_well_formed
        and choice.fits(@guesses.width)
        and (old self).has(choice)
        and choice.accepts(answers) {
      @has(choice)
    }
  }

  claim every end: Blocker {
    every other: Answers {
      if (old self).can_resume_at(end, other) { @can_resume_at(end, other) }
    }
  }

  var fallen = @guesses.admit(answers.facts).map(place => Blocker.guess(place))
  for candidate, holds in answers.candidates {
    if not holds and @dropped.add(candidate) { fallen.push(:candidate(candidate)) }
  }

  fallen
}

pub type Settled =
  // What's left survives every step, and proves the claim.
  | proves(Pool)
  // This step breaks the claim or leaves the domain, and nothing that survives rules it out.
  | stuck(StepId)

// Nothing that survives rules this kind of state out.
pub spec fn is_unavoidable(sketch: Sketch, width: Int, kind: Size) -> Bool {
  opaque
  every choice: Choice {
    if choice.fits(width) and choice.survives_in(sketch) { choice.accepts_kind(sketch, kind) }
  }
}

spec fn Pool.has_all_survivors(self, sketch: Sketch, width: Int) -> Bool {
  @guesses.width == width and @guesses.are_well_formed() and every choice: Choice {
    if choice.fits(width) and choice.survives_in(sketch) { @has(choice) }
  }
}

spec fn Pool.can_resume_all(self, blockers: [Blocker], sketch: Sketch) -> Bool {
  blockers.size == sketch.kinds.size
    and every number, kind in sketch.kinds { @can_resume_at(blockers[number], kind.answers) }
}

pub fn settle(sketch: Sketch, width: Int) -> Settled {
  claim if result is :stuck(step) {
    any number, kind in sketch.kinds {
      kind.failure == step and is_unavoidable(sketch, width, number)
    }
  }

  var found = sketch.starts.keys(), seen = BitSet.of(found)
  var pool = Pool {
    dropped: BitSet.new(),
    guesses: StandingGuesses.new(width, sketch.kinds[found[0]].answers.facts),
  }

  // Each kind's last blocker, the kinds that each blocker holds back, and those that have none.
  var blockers = List.filled(sketch.kinds.size, Blocker.candidate(0))
  var blocked = Map<Blocker, List<Size>>()
  var freed = List.filled_by(sketch.kinds.size, number => Size(number))
  while not found.is_empty() {
    // Only kinds that every surviving set allows are admitted, so no such set loses a member.
    invariant pool.has_all_survivors(sketch, width)
    invariant every each in found { is_unavoidable(sketch, width, each) }
    invariant pool.can_resume_all(blockers, sketch)

    // Steps are followed first, since a failure that they lead to saves making any guesses.
    var at = 0
    while at < found.size {
      kind = sketch.kinds[found[at]]
      if kind.failure is some(step) { return :stuck(step) }
      for next in kind.next {
        if seen.add(next) { found.push(next) }
      }

      at += 1
    }

    for number in found {
      for blocker in pool.admit(sketch.kinds[number].answers) {
        if blocked.swap_remove(blocker) is some(kinds) { freed += kinds }
      }
    }

    // The weaker pool may allow kinds that no step has led to.
    found.clear()
    while freed.pop() is some(number) {
      if seen.has(number) { continue }
      if pool.next_blocker(sketch.kinds[number].answers, blockers[number]) is some(blocker) {
        blockers[number] = blocker
        blocked.get_or_insert(blocker, []).push(number)
      } else {
        seen.add(number)
        found.push(number)
      }
    }

    found.sort()
  }

  :proves(pool)
}
