// Finds the largest set of statements that survives every step, by repeatedly removing those that
// fail. This is the Houdini algorithm.
//
// Statements are numbers here, and a step is known only by what it does to them.
import bitset { BitSet }

// The statements that are true before a step, and those that are true after it.
pub data Effect { before: BitSet, after: BitSet }

pub fn Effect.breaks(self, statement: Size) -> Bool {
  @before.has(statement) and not @after.has(statement)
}

// Returns the highest of these statements that's false before the step.
pub fn Effect.last_to_rule_out(self, statements: BitSet) -> Size? {
  claim (result is none) == @before.has_all(statements)
  claim if result is some(last) { is_last_to_rule_out(self, statements, last) }

  if @before.has_all(statements) { return none }
  var against = copy statements
  against.remove_all(@before)
  last = against.last() else panic("one of them is false")

  // Proofs don't know what `last` returns.
  if not against.has(last) or against.first_from(last + 1) is not none { panic("it isn't last") }
  last
}

pub spec fn is_last_to_rule_out(effect: Effect, statements: BitSet, last: Size) -> Bool {
  statements.has(last) and not effect.before.has(last) and every n: Int {
    if n > last and statements.has(n) { effect.before.has(n) }
  }
}

// Why a statement was removed: `effect` is the position of a step that broke it, from a state in
// which everything that was left at the start of that round was true.
pub data Removal { statement: Size, round: Int, effect: Size }

pub data Elimination { survivors: BitSet, removals: List<Removal> }

// No step leads from a state where all of these statements are true to one where any is false.
pub spec fn is_inductive(effects: [Effect], statements: BitSet) -> Bool {
  every effect in effects { effect.preserves(statements) }
}

pub spec fn Effect.preserves(self, statements: BitSet) -> Bool {
  if @before.has_all(statements) { @after.has_all(statements) }
}

// `statements` has every inductive subset of `candidates` in it.
pub spec fn loses_nothing(effects: [Effect], candidates: BitSet, statements: BitSet) -> Bool {
  every other: BitSet {
    if candidates.has_all(other) and is_inductive(effects, other) { statements.has_all(other) }
  }
}

// The removal's step breaks its statement, from a state that the survivors allow.
pub spec fn is_justified(effects: [Effect], survivors: BitSet, removal: Removal) -> Bool {
  removal.effect < effects.size
    and effects[removal.effect].before.has_all(survivors)
    and effects[removal.effect].breaks(removal.statement)
}

// Returns the largest inductive subset of the candidates, and why each of the others was removed.
pub fn eliminate(effects: [Effect], candidates: BitSet) -> Elimination {
  claim candidates.has_all(result.survivors) and is_inductive(effects, result.survivors)
  claim loses_nothing(effects, candidates, result.survivors)
  claim every removal in result.removals { is_justified(effects, result.survivors, removal) }

  var survivors = candidates, removals = List<Removal>(), round = 1
  loop {
    invariant every removal in removals { is_justified(effects, survivors, removal) }

    // A whole round assumes the same set, so a statement's round doesn't depend on any order.
    assumed = copy survivors
    for position, effect in effects {
      invariant assumed.has_all(survivors) and loses_nothing(effects, candidates, survivors)
      invariant every done in effects[..position] {
        if done.before.has_all(assumed) { done.after.has_all(survivors) }
      }

      if effect.before.has_all(assumed) and not effect.after.has_all(survivors) {
        for statement in survivors.list() {
          if not effect.after.has(statement) {
            removals.push(Removal { statement, round, effect: position })
          }
        }

        survivors.retain_all(effect.after)
      }
    }

    if survivors.has_all(assumed) { return Elimination { survivors, removals } }
    round += 1
  }
}
