// Collects the effects of a system's steps, so that no step has to be examined twice.
//
// Most steps break nothing, and most of the rest have the same effect as an earlier one. Neither
// kind is kept, since neither can change what survives.
import bitset { BitSet }
import splitmix
import ./elimination { Effect, is_inductive }

// A step, by the number of the state that it starts in and its position among that state's steps.
pub data StepId { state: Int, position: Size }

pub type EffectLog {
  pub readonly effects: List<Effect> = [],

  // The first step that had each effect.
  pub readonly steps: List<StepId> = [],
  by_fingerprint: Map<u64, Size> = Map(),
}
  claim @steps.size == @effects.size

pub fn EffectLog.new() -> EffectLog { EffectLog {} }

pub fn EffectLog.record(edit self, take effect: Effect, step: StepId) {
  // Whether or not the effect is kept, the log now rules out exactly the sets that it breaks.
  claim every set: BitSet {
    is_inductive(@effects, set) == (is_inductive(old @effects, set) and (old effect).preserves(set))
  }

  // It's kept along with its step, unless it adds nothing.
  claim if @steps.size > old @steps.size {
    identical(@effects, old @effects + [effect]) and @steps == old @steps + [step]
  } else {
    identical(@effects, old @effects) and @steps == old @steps and adds_nothing(@effects, effect)
  }

  if effect.after.has_all(effect.before) { return }

  // If two effects have one fingerprint, that only costs some memory.
  key = fingerprint(effect)
  if @by_fingerprint.get(key) is some(known) and implies(@effects[known], effect) { return }
  @by_fingerprint[key] = @effects.size
  @effects.push(effect)
  @steps.push(step)
}

// The effect is harmless, or a known one does all the same harm.
pub spec fn adds_nothing(effects: [Effect], effect: Effect) -> Bool {
  effect.after.has_all(effect.before) or any known in effects {
    known.before.has_all(effect.before) and effect.after.has_all(known.after)
  }
}

// Whether any set of statements that survives the known effect also survives the other.
fn implies(known: Effect, other: Effect) -> Bool {
  known.before.has_all(other.before) and other.after.has_all(known.after)
}

fn fingerprint(effect: Effect) -> u64 {
  var hash: u64 = 0
  for word in effect.before.key() { hash = splitmix.mix(hash ^ word) +% splitmix.increment }
  for word in effect.after.key() { hash = splitmix.mix(hash ^ word) +% splitmix.increment }
  hash
}
