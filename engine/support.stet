// Works out which of the surviving statements are needed, and by which others.
import bitset { BitSet }
import ./breaks { are_breaking }
import ./cascade { Cascade, Fall }
import ./elimination { Effect, is_inductive, is_last_to_rule_out }

// A statement that another needs. `effect` is the position of a step that shows why: it breaks the
// other, from a state that only this helper rules out.
pub data Need { helper: Size, effect: Size }

// Every inductive subset of `statements` that has the goals has this statement too.
spec fn is_essential(effects: [Effect], statements: BitSet, goals: BitSet, statement: Int) -> Bool {
  every other: BitSet {
    if statements.has_all(other) and other.has_all(goals) and is_inductive(effects, other) {
      other.has(statement)
    }
  }
}

// Shrinks an inductive set to one that still has the goals, and has no smaller such set inside it.
// A statement that's `given` isn't left out unless it falls, so it can stand in for the others.
//
// The lower numbers are tried first, except that a statement which turns out to be essential is
// followed by those that fell with it, last first. Each link of a chain then brings down one that's
// known to be essential, and the rest of the chain needn't be followed again.
pub fn minimal_proof(
  effects: [Effect],
  invariants: BitSet,
  goals: BitSet,
  given: BitSet = BitSet.new(),
) -> BitSet {
  claim invariants.has_all(result)
  claim if invariants.has_all(goals) { result.has_all(goals) }
  claim if is_inductive(effects, invariants) { is_inductive(effects, result) }
  claim every statement: Int {
    if result.has(statement) and not given.has(statement) {
      is_essential(effects, result, goals, statement)
    }
  }

  var cascade = Cascade.new(effects, invariants)
  var kept = invariants, essential = copy goals, tried = BitSet.new()
  var waiting = invariants.list().filter(statement => not given.has(statement)).reversed()
  while waiting.pop() is some(statement) {
    invariant invariants.has_all(kept) and essential.has_all(goals)
    invariant if invariants.has_all(goals) { kept.has_all(goals) }
    invariant identical(cascade.effects, effects)
    invariant if is_inductive(effects, invariants) { cascade.covers(kept) }
    invariant every n: Int {
      if essential.has(n) { is_essential(effects, kept, goals, n) }
    }

    invariant every n: Size {
      if kept.has(n) and not given.has(n) and not essential.has(n) {
        waiting.has(n) and not tried.has(n)
      }
    }

    if not kept.has(statement) or not tried.add(statement) { continue }
    Fall { survivors, followed } = cascade.without(kept, statement, essential)
    if not survivors.has_all(essential) {
      essential.add(statement)
      waiting += followed
    } else if not given.has(statement) {
      kept = survivors
    }
  }

  kept
}

// Returns the members of an inductive set that one of them needs in order to survive every step.
// They're enough, and none can be left out. `breaking` has the positions of the steps that break
// it.
pub fn needs_of(
  effects: [Effect],
  invariants: BitSet,
  statement: Size,
  breaking: BitSet,
) -> List<Need> {
  // Not a `proved require`, since every program that imports the package would prove that again.
  spec is_member = is_inductive(effects, invariants)
    and invariants.has(statement)
    and are_breaking(breaking, effects, statement)

  claim every need in result { invariants.has(need.helper) }
  claim if is_member {
    every need in result { need.helper != statement }
  }

  // Each step that breaks the statement starts in a state that some helper rules out.
  claim every effect in effects {
    if is_member and effect.breaks(statement) {
      any need in result { not effect.before.has(need.helper) }
    }
  }

  // Each helper comes with such a step, which no other helper rules out.
  claim every need in result {
    if is_member {
      need.effect < effects.size
        and effects[need.effect].breaks(statement)
        and every other in result {
          effects[need.effect].before.has(other.helper) == (other.helper != need.helper)
        }
    }
  }

  // Helpers are tried in ascending order, so a step can only get through when the last one that
  // rules it out is left out. That's the one time that it has to be looked at.
  threats = threats_by_last_helper(effects, invariants, breaking.list())
  statements = invariants.list()
  var helpers = copy invariants, needs = List<Need>()
  for at, helper in statements {
    invariant every n: Size {
      helpers.has(n) == (statements[at..].has(n) or any need in needs { need.helper == n })
    }

    invariant every effect in effects {
      if is_member and effect.breaks(statement) { not effect.before.has_all(helpers) }
    }

    invariant every need in needs {
      statements[..at].has(need.helper)
        and if is_member { is_needed(effects, statement, helpers, need) }
    }

    // The list is in ascending order, so this helper won't come up again.
    prove every later in at + 1..statements.size { statements[later] > helper }

    helpers.remove(helper)
    prove every n: Int {
      if n > helper and invariants.has(n) { helpers.has(n) }
    }

    prove every effect in effects {
      if is_member and effect.breaks(statement) and effect.before.has_all(helpers) {
        is_last_to_rule_out(effect, invariants, helper)
      }
    }

    prove every position, effect in effects {
      if is_member and effect.breaks(statement) and effect.before.has_all(helpers) {
        threats.get(helper) is some(positions) and positions.has(position)
      }
    }

    exposed = threats.get(helper) else continue
    if exposed.first_where(threat => effects[threat].before.has_all(helpers)) is some(effect) {
      helpers.add(helper)
      needs.push(Need { helper, effect })
    }
  }

  needs
}

// The need's step breaks the statement, and its helper is the only one that rules that step out.
spec fn is_needed(effects: [Effect], statement: Size, helpers: BitSet, need: Need) -> Bool {
  need.effect < effects.size
    and effects[need.effect].breaks(statement)
    and not effects[need.effect].before.has(need.helper)
    and every n: Int {
      if helpers.has(n) and n != need.helper { effects[need.effect].before.has(n) }
    }
}

// Lists each of these steps under the highest of the invariants that rules it out.
fn threats_by_last_helper(
  effects: [Effect],
  invariants: BitSet,
  breaking: [Size],
) -> Map<Size, List<Size>> {
  claim every _, positions in result {
    every position in positions { breaking.has(position) }
  }

  claim every position in breaking {
    position < effects.size and is_listed(result, position, effects[position], invariants)
  }

  var threats = Map<Size, List<Size>>()
  for at, position in breaking {
    invariant every done in breaking[..at] {
      done < effects.size and is_listed(threats, done, effects[done], invariants)
    }

    helper = effects[position].last_to_rule_out(invariants)
      else panic("an inductive set rules out each step that breaks a member")
    threats.get_or_insert(helper, []).push(position)
  }

  threats
}

spec fn is_listed(
  threats: Map<Size, List<Size>>,
  position: Size,
  effect: Effect,
  invariants: BitSet,
) -> Bool {
  any helper: Size {
    is_last_to_rule_out(effect, invariants, helper)
      and threats.get(helper) is some(positions)
      and positions.has(position)
  }
}
