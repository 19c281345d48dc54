import ./samples { bad_step, failing, kind }

// Only the first two kinds are reachable. It takes two facts to rule out the third, which leads to
// a kind that breaks the candidate. Only the candidate can rule out the last.
fn chain() -> Sketch {
  kinds = [
    kind(true, [true, false], [1]),
    kind(true, [false, true]),
    kind(true, [false, false], [3]),
    kind(false, [false, false]),
    failing(false, [true, false]),
  ]

  Sketch { kinds, starts: Set.of([0]) }
}

test "a failure that the guesses are too narrow to prevent is a sticking step" {
  expect settle(chain(), 1) is :stuck(step) and step == bad_step
}

test "wider guesses can rescue the candidate that a proof needs" {
  :proves(pool) = settle(chain(), 2) else panic("stuck")
  expect pool.dropped.is_empty()
  expect chain().kinds.map(each => pool.next_blocker(each.answers, :candidate(0)) is none)
    == [true, true, false, false, false]
}
