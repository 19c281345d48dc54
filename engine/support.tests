import ./breaks { steps_that_break }
import ./elimination { eliminate }
import ./samples { Mask, effect, effects_of, set_of }

// Statement 0 needs 1 or 2, statement 2 needs 3, and nothing needs 4.
fn sample() -> List<Effect> { [effect([0, 3, 4], [3, 4]), effect([0, 1, 2, 4], [0, 1, 4])] }

fn all() -> BitSet { BitSet.of([0, 1, 2, 3, 4]) }

test "a proof keeps one of two alternatives, along with what that one needs" {
  expect minimal_proof(sample(), all(), BitSet.of([0])).list() == [0, 2, 3]
}

test "a proof drops a pair that only need each other" {
  pair = [effect([0, 1], [0]), effect([0, 2], [0])]
  expect minimal_proof(pair, BitSet.of([0, 1, 2]), BitSet.of([0])).list() == [0]
}

fn needs_in(effects: [Effect], invariants: BitSet, statement: Size) -> List<Need> {
  needs_of(effects, invariants, statement, steps_that_break(effects, 5)[statement])
}

test "each support comes with a step that only it rules out" {
  expect needs_in(sample(), all(), 0) == [Need { support: 2, effect: 0 }]
  expect needs_in(sample(), all(), 2) == [Need { support: 3, effect: 1 }]
  expect needs_in(sample(), all(), 4).is_empty()
}

test "a statement can need two supports at once" {
  both = [effect([0, 1], [1]), effect([0, 2], [2])]
  expect needs_in(both, BitSet.of([0, 1, 2]), 0)
    == [Need { support: 1, effect: 1 }, Need { support: 2, effect: 0 }]
}

fn less(statements: BitSet, statement: Size) -> BitSet {
  BitSet.of(statements.list().filter(n => n != statement))
}

test "those that fell with an essential statement are tried next, last first" {
  // Statement 3 needs 1 or 2, and each of those needs 0.
  chain = [effect([1, 2, 3], [3]), effect([0, 3], [0])]
  expect minimal_proof(chain, set_of(15), BitSet.of([3])).list() == [0, 1, 3]
  expect minimal_proof(chain, set_of(15), BitSet.of([3]), BitSet.of([2])).list() == [0, 2, 3]
}

test "a proof is enough, and only what's given could be left out" (
  steps: [(Mask, Mask)],
  wanted: Mask,
  given: Mask,
) {
  effects = effects_of(steps)
  invariants = eliminate(effects, set_of(15)).survivors
  goals = BitSet.of(invariants.list().filter(n => set_of(wanted).has(n)))
  kept = minimal_proof(effects, invariants, goals, set_of(given))
  expect kept.has_all(goals) and eliminate(effects, kept).removals.is_empty()

  for statement in kept.list().filter(n => not set_of(given).has(n)) {
    var rest = less(kept, statement)
    rest.add_all(set_of(given))
    expect not eliminate(effects, rest).survivors.has_all(goals)
  }
}

test "where there's a choice of supports, the lower numbers go first" (steps: [(Mask, Mask)]) {
  effects = effects_of(steps)
  invariants = eliminate(effects, set_of(15)).survivors
  for statement in invariants.list() {
    var supports = copy invariants, needs = List<Need>()
    for support in invariants.list() {
      rest = less(supports, support)
      match effects.find_where(each => each.breaks(statement) and each.before.has_all(rest)) {
        some(position) => needs.push(Need { support, effect: position })
        none => supports = rest
      }
    }

    expect needs_in(effects, invariants, statement) == needs
  }
}
