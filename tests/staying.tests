// What keeps a system in its domain.
import invariants { Example, Step, Support, System, check, suggest }
import ./counter { below, even, fact, never_at, skipping, up_to, wrapping }
import ./shorthand { names }

fn jump(n: Int) -> List<Step<Int>> {
  match n {
    1 => [Step { action: "jump", after: 2 }]
    3 => [Step { action: "jump", after: 7 }]
    else => []
  }
}

fn jumping(high: Int) -> System<Int> {
  System { fields: up_to(_, _, high), initial: [0], step: jump }
}

fn without_seven() -> System<Int> { skipping(jumping(9), [7]) }

fn stops_jump(before: Int, after: Int) -> Support<Int> {
  Support { name: "never {before}", example: Example { before, action: "jump", after } }
}

test "invariants are printed with what rules out a step into a skipped state" {
  report = check(without_seven(), never_at(2), [below(5), never_at(3)], 1_000)
  expect report.domain_supports == [stops_jump(3, 7)]
  expect "{report}" == """
    Not proved: a stronger statement is needed.
    Examined 10 of 10 states and 2 steps.
    Skipped 1 of those states.

    Invariants:
      below 5
      never 3

    Staying in the domain needs:
      never 3

    Dropped:
      never 2 (round 1)
        from an unreachable state:
          1  before
          2  after jump
    """
}

test "there's no such list if nothing is confirmed" {
  report = check(without_seven(), never_at(2), [below(5)], 1_000)
  expect report.domain_supports.is_empty()
  expect "{report}" == """
    Not proved: a stronger statement is needed.
    Examined 10 of 10 states and 2 steps.
    Skipped 1 of those states.

    Not dropped, but not confirmed:
      below 5

    Dropped:
      never 2 (round 1)
        from an unreachable state:
          1  before
          2  after jump

    A step enters a skipped state:
      from an unreachable state:
        3  before
        7  after jump
    """
}

test "a step out of a field's range is listed too, whether the claim is too weak or false" {
  n = each(2, 0)
  report = check(jumping(6), never_at(n), [below(5), never_at(3)], 1_000)
  expect if n == 2 { report.verdict is :too_weak(_) } else { report.verdict is :refuted(_) }
  expect report.domain_supports == [stops_jump(3, 7)]
  expect "{report}".contains("  never 3\n\nStaying in the domain needs:\n  never 3\n\nDropped:")
}

test "the list is left out if no step leaves the domain" {
  expect "{check(wrapping(), never_at(6), [even()], 1_000)}" == """
    Refuted: the claim is false in a reachable state.
    Examined 10 of 10 states and 10 steps.

    Invariants:
      even

    Dropped:
      never 6 (round 1)
        reachable in 3 steps:
          0  at the start
          2  after add two
          4  after add two
          6  after add two
    """
}

fn jump_out(n: Int) -> List<Step<Int>> {
  if n == 3 or n == 5 { [Step { action: "jump", after: n + 4 }] } else { [] }
}

fn two_ways_out() -> System<Int> { System { ..jumping(6), step: jump_out } }

test "each way out of the domain has its own support, in the order of their names" {
  report = check(two_ways_out(), never_at(0), [never_at(5), never_at(3), never_at(1)], 1_000)
  expect report.verdict is :refuted(_) and report.survivors is :invariants(_)
  expect report.survivors.names() == ["never 1", "never 3", "never 5"]
  expect report.domain_supports == [stops_jump(3, 7), stops_jump(5, 9)]
}

test "a candidate and a suggestion can keep the system in its domain together" {
  facts = [fact("n is 3", [3]), fact("n is 5", [5])]
  answer = suggest(two_ways_out(), never_at(6), [never_at(5)], facts, 1, 1_000)
  expect names(answer) == ["not (n is 3)"]
  expect answer.report.domain_supports.map(each => each.name) == ["never 5", "not (n is 3)"]
}
