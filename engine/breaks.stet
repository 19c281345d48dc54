// Finds the steps that break each statement.
//
// That's done in one pass over the effects. There are often too many of those for the processor's
// caches, so a pass for each statement would take longer than all the rest of a check.
import bitset { BitSet }
import ./elimination { Effect }

pub spec fn are_breaking(positions: BitSet, effects: [Effect], statement: Size) -> Bool {
  every position: Size {
    positions.has(position) == (position < effects.size and effects[position].breaks(statement))
  }
}

// Returns the steps' positions for each statement. The statements' numbers are below `count`.
pub fn steps_that_break(effects: [Effect], count: Size) -> List<BitSet> {
  claim every statement, positions in result { are_breaking(positions, effects, statement) }

  var breaking = List.filled(count, BitSet.new())
  for position, effect in effects {
    invariant every statement, positions in breaking {
      are_breaking(positions, effects[..position], statement)
    }

    var broken = copy effect.before
    broken.remove_all(effect.after)
    statements = broken.list()
    for at, statement in statements {
      invariant every n, positions in breaking {
        every step: Size {
          positions.has(step)
            == if step == position {
              statements[..at].has(n)
            } else {
              step < position and effects[step].breaks(n)
            }
        }
      }

      breaking[statement].add(position)
    }
  }

  breaking
}
