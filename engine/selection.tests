import ./guesses { Term }
import ./pool { settle }
import ./samples { failing, kind }

// Every fact is false at the start, so each guess is a negated fact. This returns those facts.
fn picked(others: [Kind]) -> List<Size> {
  sketch = Sketch { kinds: [kind(true, [false, false, false])] + others, starts: Set.of([0]) }
  :proves(all) = settle(sketch, 1) else panic("stuck")
  needed_guesses(sketch, all).map(guess => {
    [Term { fact, is_plain: false }] = guess else panic("not a negated fact")
    fact
  })
}

test "a guess is left out if a later one does its job" {
  expect picked([failing(true, [true, true, false]), failing(true, [false, true, false])]) == [1]
}

test "a guess is only picked to rescue a candidate if the proof needs that candidate" {
  breaks_candidate = kind(true, [false, false, true], [2])
  expect picked([breaks_candidate, kind(false, [true, false, false])]) == []
  expect picked([breaks_candidate, failing(false, [false, false, false])]) == [2]
}
