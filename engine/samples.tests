// Small sets of statements and effects, for the engine's tests.
import bitset { BitSet }
import ./elimination { Effect }

// A set of up to four statements, with a bit for each.
pub type Mask = Int where 0 <= it < 16

pub fn set_of(mask: Mask) -> BitSet { BitSet.of_words([u64(mask)]) }

pub fn effects_of(steps: [(Mask, Mask)]) -> List<Effect> {
  steps.map(((before, after)) => Effect { before: set_of(before), after: set_of(after) })
}

pub fn effect(before: [Size], after: [Size]) -> Effect {
  Effect { before: BitSet.of(before), after: BitSet.of(after) }
}

pub fn is_inductive_mask(steps: [(Mask, Mask)], mask: Mask) -> Bool {
  steps.all(((before, after)) => before & mask != mask or after & mask == mask)
}
