// Works out what else falls when one statement is taken out of an inductive set.
//
// `eliminate` gives the same answer, but it looks at every step in every round, and a chain of
// supports takes a round for each link. Here a round only looks at the steps that it lets through.
import bitset { BitSet }
import ./elimination { Effect, is_inductive }

pub type Cascade {
  pub readonly effects: [Effect],

  // For each statement, the positions of the steps that start where it's false.
  ruled_out: Map<Size, BitSet>,
}
  claim every statement, positions in @ruled_out { are_ruled_out(@effects, statement, positions) }

spec fn are_ruled_out(effects: [Effect], statement: Size, positions: BitSet) -> Bool {
  every position, effect in effects { positions.has(position) != effect.before.has(statement) }
}

// It can be asked about any subset of these statements.
pub fn Cascade.new(effects: [Effect], statements: [Size]) -> Cascade {
  claim identical(result.effects, effects)

  var ruled_out = Map<Size, BitSet>()
  for statement in statements { ruled_out[statement] = steps_ruled_out(effects, statement) }

  Cascade { effects, ruled_out }
}

fn steps_ruled_out(effects: [Effect], statement: Size) -> BitSet {
  claim are_ruled_out(effects, statement, result)

  var positions = BitSet.new()
  for position, effect in effects {
    if not effect.before.has(statement) { positions.add(position) }
  }

  positions
}

pub data Fall {
  survivors: BitSet,

  // The statements whose loss was followed up, in the order in which they fell.
  followed: List<Size>,
}

// Finds the largest inductive subset of an inductive set that doesn't have this statement. It stops
// short of that as soon as a vital statement falls.
pub fn Cascade.without(self, invariants: BitSet, statement: Size, vital: BitSet) -> Fall {
  claim invariants.has_all(result.survivors) and not result.survivors.has(statement)
  claim if is_inductive(@effects, invariants) and result.survivors.has_all(vital) {
    is_inductive(@effects, result.survivors)
  }

  claim every other: BitSet {
    if invariants.has_all(other) and not other.has(statement) and is_inductive(@effects, other) {
      result.survivors.has_all(other)
    }
  }

  var assumed = copy invariants, survivors = copy invariants, followed = List<Size>()
  survivors.remove(statement)
  while survivors.has_all(vital) and not survivors.has_all(assumed) {
    invariant every effect in @effects {
      if is_inductive(@effects, invariants) and effect.before.has_all(assumed) {
        effect.after.has_all(survivors)
      }
    }

    var lost = copy assumed
    lost.remove_all(survivors)
    statements = lost.list()
    followed += statements
    suspects = @let_through(statements)
    assumed = copy survivors
    for at, position in suspects {
      invariant every done in suspects[..at] {
        if @effects[done].before.has_all(assumed) { @effects[done].after.has_all(survivors) }
      }

      effect = @effects[position]
      if effect.before.has_all(assumed) { survivors.retain_all(effect.after) }
    }
  }

  Fall { survivors, followed }
}

// Returns the positions of the steps that any of these statements ruled out.
fn Cascade.let_through(self, statements: [Size]) -> List<Size> {
  claim every position, effect in @effects {
    every statement in statements { effect.before.has(statement) or result.has(position) }
  }

  var positions = BitSet.new()
  for at, statement in statements {
    invariant every position, effect in @effects {
      every done in statements[..at] { effect.before.has(done) or positions.has(position) }
    }

    positions.add_all(@ruled_out[statement])
  }

  positions.list()
}
