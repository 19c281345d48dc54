fn plain(fact: Size) -> Term { Term { fact, is_plain: true } }
fn negated(fact: Size) -> Term { Term { fact, is_plain: false } }

fn shown(states: [[Bool; 4]], width: Int) -> StandingGuesses {
  var guesses = StandingGuesses.new(width, states[0])
  for answers in states[1..] { _ = guesses.admit(answers) }

  guesses
}

test "a broken guess is widened, if there's room" {
  states = [[true, false, false, false], [false, true, false, false]]
  neither = [false, false, false, false]
  expect shown(states, 1).narrowest_against(neither) is none
  expect shown(states, 2).narrowest_against(neither) == [plain(0), plain(1)]
  expect shown(states, 2).narrowest_against([false, false, false, true]) == [negated(3)]
}

test "of the narrowest guesses that rule a state out, the newest is taken" {
  states = [[true, false, false, false], [false, true, false, false]]
  expect shown(states, 2).narrowest_against([true, true, true, true]) == [negated(3)]
}

fn all_guesses(width: Int) -> List<Guess> {
  var all: List<Guess> = [[]]
  for fact in 0..4 {
    all += all.flat_map(guess => [guess + [plain(fact)], guess + [negated(fact)]])
  }

  all.filter(guess => guess.size <= width)
}

test "what stands is each guess that's always been true, and needs all its terms" (
  first: [Bool; 4],
  later: List<[Bool; 4]>,
) {
  states = [first] + later
  width = each(1..=4)
  always_true = all_guesses(width).filter(guess => states.all(answers => is_met(guess, answers)))
  expected = always_true.filter(guess => {
    always_true.count(other => other.all(term => guess.has(term))) == 1
  })

  terms = all_guesses(1).join([])
  standing = shown(states, width).families.flat_map(family => {
    terms.filter(term => family.endings.has(term)).map(ending => joined(family.stem, ending))
  })

  expect standing.size == expected.size and Set.of(standing) == Set.of(expected)
}
