// Works out what else falls when one statement is taken out of an inductive set.
//
// `eliminate` gives the same answer, but it looks at every step in every round, and a chain of
// supports takes a round for each link. Here each step is watched by one statement that rules it
// out, and is only looked at when that one falls.
import bitset { BitSet }
import ./elimination { Effect, is_inductive }

pub type Cascade {
  pub readonly effects: [Effect],

  // For each statement, the positions of the steps that it watches.
  watched: Map<Size, List<Size>> = Map(),
}

spec fn Cascade.watches(self, statement: Size, position: Size) -> Bool {
  position < @effects.size
    and not @effects[position].before.has(statement)
    and @watched.get(statement) is some(positions)
    and positions.has(position)
}

spec fn Cascade.is_watched(self, position: Size, statements: BitSet) -> Bool {
  any statement: Size { statements.has(statement) and @watches(statement, position) }
}

// One of these statements watches each step that ends where any of them is false.
pub spec fn Cascade.covers(self, statements: BitSet) -> Bool {
  claim if result { is_inductive(@effects, statements) }

  every position, effect in @effects {
    effect.after.has_all(statements) or @is_watched(position, statements)
  }
}

pub fn Cascade.new(effects: [Effect], invariants: BitSet) -> Cascade {
  claim identical(result.effects, effects)
  claim if is_inductive(effects, invariants) { result.covers(invariants) }

  var cascade = Cascade { effects }
  for position in 0..effects.size {
    invariant every done in 0..position {
      effects[done].before.has_all(invariants) or cascade.is_watched(done, invariants)
    }

    _ = cascade.find_watcher(position, invariants)
  }

  cascade
}

// Has one of these statements watch the step. Returns false if none of them rules it out.
fn Cascade.find_watcher(edit self, position: Size, statements: BitSet) -> Bool {
  claim identical(@effects, old @effects) and position < @effects.size
  claim result != @effects[position].before.has_all(statements)
  claim if result { @is_watched(position, statements) }
  claim every n: Size {
    every step: Size {
      if (old self).watches(n, step) { @watches(n, step) }
    }
  }

  // The highest is the last that `minimal_proof` would try by its number.
  watcher = @effects[position].last_to_rule_out(statements) else return false
  @watched.get_or_insert(watcher, []).push(position)
  true
}

pub data Fall {
  survivors: BitSet,

  // The statements whose loss was followed up, in the order in which they fell.
  followed: List<Size>,
}

// Finds the largest inductive subset of an inductive set that doesn't have this statement. It stops
// short of that as soon as a vital statement falls.
pub fn Cascade.without(edit self, invariants: BitSet, statement: Size, vital: BitSet) -> Fall {
  claim identical(@effects, old @effects)
  claim invariants.has_all(result.survivors) and not result.survivors.has(statement)
  claim if (old self).covers(invariants) {
    @covers(invariants) and if result.survivors.has_all(vital) { @covers(result.survivors) }
  }

  claim every other: BitSet {
    if invariants.has_all(other) and not other.has(statement) and is_inductive(@effects, other) {
      result.survivors.has_all(other)
    }
  }

  spec was_covered = @covers(invariants)
  var assumed = copy invariants, survivors = copy invariants, followed = List<Size>()
  survivors.remove(statement)
  while survivors.has_all(vital) and not survivors.has_all(assumed) {
    invariant identical(@effects, old @effects) and invariants.has_all(survivors)
    invariant every position, effect in @effects {
      if was_covered {
        effect.after.has_all(survivors) or @is_watched(position, assumed)
      }
    }

    var lost = replace(edit assumed, survivors)
    lost.remove_all(survivors)
    statements = lost.list()
    for at, each in statements {
      invariant if was_covered { @covers(invariants) }
      invariant every position, effect in @effects {
        if was_covered {
          effect.after.has_all(survivors)
            or @is_watched(position, assumed)
            or any later in statements[at..] { @watches(later, position) }
        }
      }

      @hand_over(each, assumed, edit survivors)
    }

    followed += statements
  }

  Fall { survivors, followed }
}

// Passes a lost statement's steps on to those that are still assumed. One that none of them rules
// out brings down what it breaks, and stays with the lost statement, in case that's put back.
//
// If only the survivors could take them, none would ever go to a vital statement that has just
// fallen, and they'd be passed down the whole of a chain.
fn Cascade.hand_over(edit self, lost: Size, assumed: BitSet, edit survivors: BitSet) {
  claim identical(@effects, old @effects) and (old survivors).has_all(survivors)
  claim every other: BitSet {
    if assumed.has_all(other) and (old survivors).has_all(other) and is_inductive(@effects, other) {
      survivors.has_all(other)
    }
  }

  claim every n: Size {
    every position: Size {
      if (old self).watches(n, position) and not assumed.has(lost) {
        (@watches(n, position) and (n != lost or @effects[position].after.has_all(survivors)))
          or (n == lost and @is_watched(position, assumed))
      }
    }
  }

  positions = @watched.swap_remove(lost) else return
  var let_through = List<Size>()
  for at, position in positions {
    invariant every n: Size {
      every step: Size {
        if n != lost and (old self).watches(n, step) { @watches(n, step) }
      }
    }

    invariant every done in positions[..at] {
      done < @effects.size
        and ((let_through.has(done) and @effects[done].after.has_all(survivors))
          or @is_watched(done, assumed))
    }

    if not @find_watcher(position, assumed) {
      survivors.retain_all(@effects[position].after)
      let_through.push(position)
    }
  }

  @watched[lost] = let_through
}
