// Works out what else falls when one statement is taken out of an inductive set.
//
// `eliminate` gives the same answer, but it looks at every step in every round, and a chain of
// supports takes a round for each link. Here a round only looks at the steps that it lets through.
import bitset { BitSet }
import ./elimination { Effect, is_inductive }

pub type Cascade {
  pub readonly effects: [Effect],

  // For each statement, the positions of the steps that start where it's false.
  ruled_out: Map<Size, BitSet>,
}
  claim every statement, positions in @ruled_out { are_ruled_out(@effects, statement, positions) }

spec fn are_ruled_out(effects: [Effect], statement: Size, positions: BitSet) -> Bool {
  every position, effect in effects { positions.has(position) != effect.before.has(statement) }
}

// It can be asked about any subset of these statements.
pub fn Cascade.new(effects: [Effect], statements: [Size]) -> Cascade {
  claim identical(result.effects, effects)

  var ruled_out = Map<Size, BitSet>()
  for statement in statements { ruled_out[statement] = steps_ruled_out(effects, statement) }

  Cascade { effects, ruled_out }
}

fn steps_ruled_out(effects: [Effect], statement: Size) -> BitSet {
  claim are_ruled_out(effects, statement, result)

  var positions = BitSet.new()
  for position, effect in effects {
    if not effect.before.has(statement) { positions.add(position) }
  }

  positions
}

// Returns the largest inductive subset of an inductive set that doesn't have this statement.
pub fn Cascade.without(self, invariants: BitSet, statement: Size) -> BitSet {
  claim invariants.has_all(result) and not result.has(statement)
  claim if is_inductive(@effects, invariants) { is_inductive(@effects, result) }
  claim every other: BitSet {
    if invariants.has_all(other) and not other.has(statement) and is_inductive(@effects, other) {
      result.has_all(other)
    }
  }

  var assumed = copy invariants, survivors = copy invariants
  survivors.remove(statement)
  while not survivors.has_all(assumed) {
    invariant every effect in @effects {
      if is_inductive(@effects, invariants) and effect.before.has_all(assumed) {
        effect.after.has_all(survivors)
      }
    }

    suspects = @let_through(assumed, survivors)
    assumed = copy survivors
    for at, position in suspects {
      invariant every done in suspects[..at] {
        if @effects[done].before.has_all(assumed) { @effects[done].after.has_all(survivors) }
      }

      effect = @effects[position]
      if effect.before.has_all(assumed) { survivors.retain_all(effect.after) }
    }
  }

  survivors
}

// Returns the positions of the steps that were ruled out by a statement that has since been lost.
fn Cascade.let_through(self, assumed: BitSet, survivors: BitSet) -> List<Size> {
  claim every position, effect in @effects {
    if effect.before.has_all(survivors) and not effect.before.has_all(assumed) {
      result.has(position)
    }
  }

  var lost = copy assumed, positions = BitSet.new()
  lost.remove_all(survivors)
  statements = lost.list()
  for at, statement in statements {
    invariant every position, effect in @effects {
      every done in statements[..at] { effect.before.has(done) or positions.has(position) }
    }

    positions.add_all(@ruled_out[statement])
  }

  positions.list()
}
