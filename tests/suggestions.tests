// Asks for suggestions about small systems.
import invariants { Fact, Statement, Step, System, Width, check, suggest }
import ./counter { avoiding, big, counter, even, fact, never_at, odd, up_to, wrapping }
import ./shorthand { complete, names, states, sticking }

test "the missing statement is suggested, and the ordinary check takes it" {
  budget = each(20, 1_000)
  answer = suggest(wrapping(), never_at(5), [], [odd(), big()], 2, budget)
  expect names(answer) == ["not (odd)"] and answer.report.verdict is :proved(_)
  expect answer.report.coverage == complete(10, 10)
  expect answer.report == check(wrapping(), never_at(5), answer.suggestions(), budget)
}

test "there's no suggestion or sticking step if the budget runs out" {
  budget = each(0..20)
  answer = suggest(wrapping(), never_at(5), [], [odd(), big()], 2, budget)
  expect answer.outcome is :out_of_budget and names(answer) == []
  expect answer.report == check(wrapping(), never_at(5), [], budget)
}

test "nothing is suggested if the candidates prove the claim" {
  answer = suggest(wrapping(), never_at(5), [even()], [odd(), big()], 2, 1_000)
  expect answer.outcome is :none_needed and answer.report.verdict is :proved(_)
}

test "a sticking step comes with a shortest path to a lookalike, if there is one" {
  expect sticking(suggest(wrapping(), never_at(5), [], [big()], 4, 1_000)) == (3, 5, [0, 2, 4])
  expect sticking(suggest(wrapping(), never_at(5), [], [fact("n is 3", [3])], 4, 1_000))
    == (3, 5, none)
  expect sticking(suggest(wrapping(), never_at(5), [], [], 4, 1_000)) == (3, 5, [0])
}

test "nothing can help if a run fails, even one that's found on a small budget" {
  budget = each(6, 1_000)
  refuted = suggest(wrapping(), never_at(6), [], [odd()], 4, budget)
  expect refuted.outcome is :run_fails
  expect refuted.report.verdict is :refuted(path) and states(path) == [0, 2, 4, 6]
  expect suggest(counter(6, []), never_at(5), [], [odd()], 4, budget).outcome is :run_fails
}

test "a guess can rescue a candidate" {
  candidate = avoiding("never 1, 3 or 9", [1, 3, 9])
  answer = suggest(wrapping(), never_at(5), [candidate], [fact("seven", [7])], 2, 1_000)
  expect names(answer) == ["not (seven)"] and answer.report.dropped.is_empty()
  expect answer.report.verdict is :proved(found)
    and found.statements == ["never 5", "never 1, 3 or 9", "not (seven)"]
}

test "a guess can keep the steps inside the domain" {
  safety = avoiding("n is at least 0", [])
  answer = suggest(counter(0, [8]), safety, [], [odd()], 2, 1_000)
  expect names(answer) == ["not (odd)"] and answer.report.verdict is :proved(_)
  expect answer.report.coverage.states == 10 and answer.report.coverage.steps == 9
  expect sticking(suggest(counter(0, [8]), safety, [], [big()], 2, 1_000)) == (9, 11, [0, 2, 4])
}

fn leave_odd(n: Int) -> List<Step<Int>> {
  if n % 2 == 1 { [Step { action: "add one", after: n + 1 }] } else { [] }
}

fn islands() -> System<Int> {
  System { fields: up_to(_, _, 4), initial: [0], step: leave_odd }
}

test "a wide guess is found even if a part of it is true in every reachable state" {
  safety = never_at(4)
  facts = [fact("two", [2]), fact("low", [0, 1])]
  expect names(suggest(islands(), safety, [], facts, 2, 1_000)) == ["(low) or (two)"]
  expect sticking(suggest(islands(), safety, [], facts, 1, 1_000)) == (3, 4, none)
}

test "a suggestion whose name is taken gets a mark" {
  taken = avoiding("not (odd)", [])
  expect names(suggest(wrapping(), never_at(5), [taken], [odd()], 2, 1_000)) == ["not (odd)'"]

  safety = avoiding("not (odd)'", [5])
  expect names(suggest(wrapping(), safety, [taken], [odd()], 2, 1_000)) == ["not (odd)''"]
}

fn has_bit(n: Int, bit: Int) -> Bool { n & bit != 0 }
fn has_both_halves(n: Int) -> Bool { has_bit(n, 3) and has_bit(n, 12) }

fn leave_if_half_empty(n: Int) -> List<Step<Int>> {
  if has_both_halves(n) { [] } else { [Step { action: "leave", after: 16 }] }
}

test "two guesses with one name are told apart, whatever the order of the facts" {
  initial = List.filled_by(16, n => n).filter(has_both_halves)
  system = System<Int> { fields: up_to(_, _, 15), initial, step: leave_if_half_empty }
  safety = Statement<Int> { name: "not zero", holds: has_bit(_, 15) }
  facts = [("a", 1), ("b) or (c", 2), ("a) or (b", 4), ("c", 8)].map(((name, bit)) => Fact<Int> {
    name,
    holds: has_bit(_, bit),
  })

  answer = suggest(system, safety, [], facts, 2, 1_000)
  expect names(answer) == ["(a) or (b) or (c)", "(a) or (b) or (c)'"]
  expect answer == suggest(system, safety, [], facts.reversed(), 2, 1_000)
}

test "a fact may share a statement's name, but not another fact's" {
  shared_name = Fact { ..odd(), name: "never 5" }
  expect names(suggest(wrapping(), never_at(5), [], [shared_name], 2, 1_000)) == ["not (never 5)"]

  // That goes even where the facts aren't needed.
  candidates = [even()][..each(0, 1)]
  expect suggest(
    wrapping(),
    never_at(5),
    candidates,
    [odd(), big(), odd()],
    2,
    each(0, 1_000),
  ) fails :duplicate_name("odd")
}

test "a wrongly described system fails as it does in the ordinary check" {
  facts = [odd(), odd()]
  expect suggest(counter(10, []), never_at(5), [], facts, 2, 9) fails :initial_outside_domain(0)
  expect suggest(wrapping(), even(), [even()], facts, 2, 9) fails :duplicate_name("even")
}

test "a width is from 1 to 4" {
  width = each(-1..=6)
  expect (Width.of(width) is not none) == (1 <= width <= 4)
}
