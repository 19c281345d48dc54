// How reports and answers are printed.
import invariants { Fact, Statement, Width, check, suggest }
import ./counter { big, counter, even, evens, fact, never_at, odd, wrapping }

test "a proof is printed with its supports and what was dropped" {
  expect "{check(counter(0, [8]), never_at(5), [even(), never_at(2), never_at(1)], 100)}" == """
    Proved: the claim is true in every reachable state.
    Examined 10 of 10 states and 9 steps.

    The proof:
      never 5
        needs even
      even

    Staying in the domain needs:
      even

    Other invariants:
      never 1

    Dropped:
      never 2 (round 1)
        reachable in 1 step:
          0  at the start
          2  after add two
    """
}

test "a step out of the domain is printed, and nothing is called an invariant" {
  expect "{check(counter(6, [9]), never_at(5), [never_at(1)], 100)}" == """
    Not proved: a step leaves the declared domain.
    Examined 10 of 10 states and 9 steps.

    Not dropped, but not confirmed:
      never 1

    Dropped:
      never 5 (round 1)
        from a state that may or may not be reachable:
          3  before
          5  after add two

    A step leaves the domain:
      reachable in 2 steps:
        6  at the start
        8  after add two
        10  after add two
    """
}

test "a report says so whenever the budget ran out" {
  system = counter(0, [8, 9])
  expect "{check(system, even(), [], 3)}".lines().first_items(2) == [
    "Not proved: the budget ran out.",
    "Examined 2 of 10 states and 1 step, and then the budget ran out.",
  ]
  expect "{check(system, never_at(2), [], 2)}".lines().first_items(2) == [
    "Refuted: the claim is false in a reachable state.",
    "Examined 1 of 10 states and 1 step, and then the budget ran out.",
  ]
}

test "skipped states get a line of their own, once there are any" {
  expect "{check(evens(), never_at(5), [], 1_000)}" == """
    Proved: the claim is true in every reachable state.
    Examined 10 of 10 states and 5 steps.
    Skipped 5 of those states.

    The proof:
      never 5
    """

  expect "{check(evens(), never_at(5), [], 11)}".lines()[1..3] == [
    "Examined 6 of 10 states and 5 steps, and then the budget ran out.",
    "Skipped 1 of those states.",
  ]
  expect not "{check(evens(), never_at(5), [], 10)}".contains("Skipped")
}

// Returns what's printed of an answer before its report, which has to be the rest.
fn opening(safety: Statement<Int>, facts: [Fact<Int>], width: Width, budget: Int = 100) -> Text {
  answer = suggest(wrapping(), safety, [], facts, width, budget)
  "{answer}".strip_suffix("\n\n{answer.report}") else panic("the report doesn't follow")
}

test "an answer begins with the suggestions, or with why there are none" {
  expect opening(never_at(5), [fact("over 5", [7, 9]), fact("1 or 3", [1, 3])], 2) == """
    Suggestions:
      not (1 or 3)
      not (over 5)
    """
  expect opening(even(), [odd()], 2) == "No suggestions are needed."
  expect opening(never_at(6), [odd()], 2) == "No suggestion could help, because a run fails."
  expect opening(never_at(5), [odd()], 2, budget: 19) == "No suggestions: the budget ran out."
}

test "a sticking step is printed with its lookalike" {
  expect opening(never_at(5), [big()], 2) == """
    No suggestions: the search sticks at this step:
      3  before
      5  after add two
    Its first state agrees on every fact with a lookalike, reachable in 2 steps:
      0  at the start
      2  after add two
      4  after add two
    No guess can tell the two apart. Try a new fact that does.
    """
}

test "a greater width is only advised if it would make more guesses" {
  facts = [3, 0, 2, 4, 6].map(n => fact("n is {n}", [n]))
  expect opening(never_at(5), facts, 3) == """
    No suggestions: the search sticks at this step:
      3  before
      5  after add two
    No reachable state agrees with its first state on every fact.
    Try a greater width, or a new fact that helps to rule that state out.
    """

  advice = "Try a new fact that helps to rule that state out."
  expect opening(never_at(5), facts, 4).lines().last() == advice
  expect opening(never_at(5), facts[..3], 3).lines().last() == advice
}
