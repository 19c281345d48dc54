// Small sets of statements, effects, systems and kinds of state, for the engine's tests.
import bitset { BitSet }
import ./domain { Fields }
import ./effect_log { StepId }
import ./elimination { Effect }
import ./machine { Step }
import ./sketch { Answers, Kind }

// A set of up to four statements, with a bit for each.
pub type Mask = Int where 0 <= it < 16

pub fn set_of(mask: Mask) -> BitSet { BitSet.of_words([u64(mask)]) }

pub fn effects_of(steps: [(Mask, Mask)]) -> List<Effect> {
  steps.map(((before, after)) => Effect { before: set_of(before), after: set_of(after) })
}

pub fn effect(before: [Size], after: [Size]) -> Effect {
  Effect { before: BitSet.of(before), after: BitSet.of(after) }
}

pub fn is_inductive_mask(steps: [(Mask, Mask)], mask: Mask) -> Bool {
  steps.all(((before, after)) => before & mask != mask or after & mask == mask)
}

pub fn digit(edit n: Int, edit fields: Fields) { fields.number(edit n, 0, 9) }
pub fn add_two(n: Int) -> List<Step<Int>> { [Step { action: "add two", after: n + 2 }] }

// A kind of state in a search that has one candidate.
pub fn kind(candidate: Bool, facts: [Bool], next: [Size] = []) -> Kind {
  Kind { answers: Answers { candidates: [candidate], facts }, next: Set.of(next) }
}

pub const bad_step = StepId { state: 7, position: 0 }

pub fn failing(candidate: Bool, facts: [Bool]) -> Kind {
  Kind { ..kind(candidate, facts), failure: bad_step }
}
