import invariants { check }
import ./counter { counter, even, is_not }

test "a proof is printed with its supports and what was dropped" {
  expect "{check(counter(0, [8]), is_not(5), [even(), is_not(2), is_not(1)], 100)}" == """
    Proved: the claim is true in every reachable state.
    Examined 10 of 10 states and 9 steps.

    The proof:
      not 5
        needs even
      even

    Staying in the domain needs:
      even

    Other invariants:
      not 1

    Dropped:
      not 2 (round 1)
        reachable in 1 step:
          0  at the start
          2  after add two
    """
}

test "a step out of the domain is printed, and nothing is called an invariant" {
  expect "{check(counter(6, [9]), is_not(5), [is_not(1)], 100)}" == """
    Not proved: a step leaves the declared domain.
    Examined 10 of 10 states and 9 steps.

    Not dropped, but not confirmed:
      not 1

    Dropped:
      not 5 (round 1)
        from a state that may or may not be reachable:
          3  before
          5  after add two

    A step leaves the domain:
      reachable in 2 steps:
        6  at the start
        8  after add two
        10  after add two
    """
}

test "a report says so whenever the budget ran out" {
  system = counter(0, [8, 9])
  expect "{check(system, even(), [], 3)}".lines().first_items(2) == [
    "Not proved: the budget ran out.",
    "Examined 2 of 10 states and 1 step, and then the budget ran out.",
  ]
  expect "{check(system, is_not(2), [], 2)}".lines().first_items(2) == [
    "Refuted: the claim is false in a reachable state.",
    "Examined 1 of 10 states and 1 step, and then the budget ran out.",
  ]
}
