import ./samples { Mask, effect, effects_of, is_inductive_mask, set_of }

test "two statements that each need the other both survive" {
  effects = [effect([0], []), effect([1], [])]
  expect eliminate(effects, BitSet.of([0, 1])).survivors.list() == [0, 1]
  expect eliminate(effects, BitSet.of([0])).survivors.is_empty()
}

test "a statement falls in the round after the one that it needed" {
  effects = [effect([0, 1, 2], [1, 2]), effect([1, 2], [2])]
  found = eliminate(effects, BitSet.of([0, 1, 2]))
  expect found.survivors.list() == [2]
  expect found.removals == [
    Removal { statement: 0, round: 1, effect: 0 },
    Removal { statement: 1, round: 2, effect: 1 },
  ]
}

test "the survivors are the union of all inductive subsets" (steps: [(Mask, Mask)], all: Mask) {
  var union: Mask = 0
  for subset in 0..16 {
    if subset & all == subset and is_inductive_mask(steps, subset) { union |= subset }
  }

  found = eliminate(effects_of(steps), set_of(all))
  expect found.survivors.list() == set_of(union).list()
  expect found.removals.map(removal => removal.statement).sorted() == set_of(all ^ union).list()
}
