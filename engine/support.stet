// Works out which of the surviving statements are needed, and by which others.
import bitset { BitSet }
import ./breaks { are_breaking }
import ./cascade { Cascade, Fall }
import ./elimination { Effect, is_inductive, is_last_to_rule_out }

// A statement that another needs. `effect` is the position of a step that shows why: it breaks the
// other, from a state that only this support rules out.
pub data Need { support: Size, effect: Size }

// Every inductive subset of `statements` that has the goals has this statement too.
spec fn is_essential(effects: [Effect], statements: BitSet, goals: BitSet, statement: Int) -> Bool {
  every other: BitSet {
    if statements.has_all(other) and other.has_all(goals) and is_inductive(effects, other) {
      other.has(statement)
    }
  }
}

// Shrinks an inductive set to one that still has the goals, and has no smaller such set inside it.
// A statement that's `given` isn't left out unless it falls, so it can stand in for the others.
//
// The lower numbers are tried first, except that a statement which turns out to be essential is
// followed by those that fell with it, last first. Each link of a chain then brings down one that's
// known to be essential, and the rest of the chain needn't be followed again.
pub fn minimal_proof(
  effects: [Effect],
  invariants: BitSet,
  goals: BitSet,
  given: BitSet = BitSet.new(),
) -> BitSet {
  claim invariants.has_all(result)
  claim if invariants.has_all(goals) { result.has_all(goals) }
  claim if is_inductive(effects, invariants) { is_inductive(effects, result) }
  claim every statement: Int {
    if result.has(statement) and not given.has(statement) {
      is_essential(effects, result, goals, statement)
    }
  }

  var cascade = Cascade.new(effects, invariants)
  var kept = invariants, essential = copy goals, tried = BitSet.new()
  var waiting = invariants.list().filter(statement => not given.has(statement)).reversed()
  while waiting.pop() is some(statement) {
    invariant invariants.has_all(kept) and essential.has_all(goals)
    invariant if invariants.has_all(goals) { kept.has_all(goals) }
    invariant identical(cascade.effects, effects)
    invariant if is_inductive(effects, invariants) { cascade.covers(kept) }
    invariant every n: Int {
      if essential.has(n) { is_essential(effects, kept, goals, n) }
    }

    invariant every n: Size {
      if kept.has(n) and not given.has(n) and not essential.has(n) {
        waiting.has(n) and not tried.has(n)
      }
    }

    if not kept.has(statement) or not tried.add(statement) { continue }
    Fall { survivors, followed } = cascade.without(kept, statement, essential)
    if not survivors.has_all(essential) {
      essential.add(statement)
      waiting += followed
    } else if not given.has(statement) {
      kept = survivors
    }
  }

  kept
}

// Returns the members of an inductive set that one of them needs in order to survive every step.
// They're enough, and none can be left out. `breaking` has the positions of the steps that break
// it.
pub fn needs_of(
  effects: [Effect],
  invariants: BitSet,
  statement: Size,
  breaking: BitSet,
) -> List<Need> {
  // This isn't a `proved require`, for the reason in AGENTS.md.
  spec is_member = is_inductive(effects, invariants)
    and invariants.has(statement)
    and are_breaking(breaking, effects, statement)

  claim every need in result { invariants.has(need.support) }
  claim if is_member {
    every need in result { need.support != statement }
  }

  // Each step that breaks the statement starts in a state that some support rules out.
  claim every effect in effects {
    if is_member and effect.breaks(statement) {
      any need in result { not effect.before.has(need.support) }
    }
  }

  // Each support comes with such a step, which no other support rules out.
  claim every need in result {
    if is_member {
      need.effect < effects.size
        and effects[need.effect].breaks(statement)
        and every other in result {
          effects[need.effect].before.has(other.support) == (other.support != need.support)
        }
    }
  }

  // Supports are tried in ascending order, so a step can only get through when the last one that
  // rules it out is left out. That's the one time that it has to be looked at.
  threats = threats_by_last_support(effects, invariants, breaking.list())
  statements = invariants.list()
  var supports = copy invariants, needs = List<Need>()
  for at, support in statements {
    invariant every n: Size {
      supports.has(n) == (statements[at..].has(n) or any need in needs { need.support == n })
    }

    invariant every effect in effects {
      if is_member and effect.breaks(statement) { not effect.before.has_all(supports) }
    }

    invariant every need in needs {
      statements[..at].has(need.support)
        and if is_member { is_needed(effects, statement, supports, need) }
    }

    // The list is in ascending order, so this support won't come up again.
    prove every later in at + 1..statements.size { statements[later] > support }

    supports.remove(support)
    prove every n: Int {
      if n > support and invariants.has(n) { supports.has(n) }
    }

    prove every effect in effects {
      if is_member and effect.breaks(statement) and effect.before.has_all(supports) {
        is_last_to_rule_out(effect, invariants, support)
      }
    }

    prove every position, effect in effects {
      if is_member and effect.breaks(statement) and effect.before.has_all(supports) {
        threats.get(support) is some(positions) and positions.has(position)
      }
    }

    exposed = threats.get(support) else continue
    if exposed.first_where(threat => effects[threat].before.has_all(supports)) is some(effect) {
      supports.add(support)
      needs.push(Need { support, effect })
    }
  }

  needs
}

// The need's step breaks the statement, and its support is the only one that rules that step out.
spec fn is_needed(effects: [Effect], statement: Size, supports: BitSet, need: Need) -> Bool {
  need.effect < effects.size
    and effects[need.effect].breaks(statement)
    and not effects[need.effect].before.has(need.support)
    and every n: Int {
      if supports.has(n) and n != need.support { effects[need.effect].before.has(n) }
    }
}

// Lists each of these steps under the highest of the invariants that rules it out.
fn threats_by_last_support(
  effects: [Effect],
  invariants: BitSet,
  breaking: [Size],
) -> Map<Size, List<Size>> {
  claim every _, positions in result {
    every position in positions { breaking.has(position) }
  }

  claim every position in breaking {
    position < effects.size and is_listed(result, position, effects[position], invariants)
  }

  var threats = Map<Size, List<Size>>()
  for at, position in breaking {
    invariant every done in breaking[..at] {
      done < effects.size and is_listed(threats, done, effects[done], invariants)
    }

    support = effects[position].last_to_rule_out(invariants)
      else panic("an inductive set rules out each step that breaks a member")
    threats.get_or_insert(support, []).push(position)
  }

  threats
}

spec fn is_listed(
  threats: Map<Size, List<Size>>,
  position: Size,
  effect: Effect,
  invariants: BitSet,
) -> Bool {
  any support: Size {
    is_last_to_rule_out(effect, invariants, support)
      and threats.get(support) is some(positions)
      and positions.has(position)
  }
}
