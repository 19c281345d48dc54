// The verdicts of the ordinary check on small systems.
import invariants { Example, Fields, Report, Statement, Step, System, check, suggest }
import ./counter { counter, even, never_at, up_to }
import ./shorthand { complete }

test "a true claim is too weak alone, and a stronger statement proves it" {
  system = counter(0, [8, 9])
  alone = check(system, never_at(5), [], 100)
  expect alone.verdict == :too_weak(Example { before: 3, action: "add two", after: 5 })
  expect alone.survivors == :invariants([])

  helped = check(system, never_at(5), [even()], 100)
  expect helped.verdict is :proved(_)
  expect helped.survivors.names() == ["never 5", "even"] and helped.dropped.is_empty()
}

test "a false claim is refuted by a path, and the other statements are still checked" {
  report = check(counter(0, [8, 9]), never_at(4), [even()], 100)
  :refuted(path) = report.verdict else panic("not refuted")
  expect path.start == 0 and path.steps.map(step => step.after) == [2, 4]
  expect report.survivors.names() == ["even"]
}

test "a claim that's false at the start is refuted with no budget at all" {
  report = check(counter(1, [8, 9]), even(), [], 0)
  expect report.verdict is :refuted(path) and path.end() == 1 and path.steps.is_empty()
  expect report.dropped.map(each => (each.name, each.round)) == [("even", 0)]
}

test "a statement is dropped after the one that it relied on" {
  report = check(counter(0, [8, 9]), never_at(7), [never_at(5), never_at(3)], 100)
  expect report.dropped.map(each => (each.name, each.round))
    == [("never 3", 1), ("never 5", 2), ("never 7", 3)]
  expect report.dropped.all(each => each.counterexample is :unreachable(_))
}

test "nothing is proved with a budget that's one short" {
  short = check(counter(0, [8, 9]), even(), [], 17)
  expect short.verdict == :out_of_budget and short.survivors == :unconfirmed(["even"])

  enough = check(counter(0, [8, 9]), even(), [], each(18, Int.max_value()))
  expect enough.verdict is :proved(_)
  expect enough.coverage == complete(10, 8)
}

test "nothing is proved of a system that runs out of its domain" {
  report = check(counter(0, [9]), never_at(12), [even(), never_at(5), never_at(8)], 100)
  expect report.verdict is :leaves_domain(:reachable(path)) and path.end() == 10
  expect report.survivors == :unconfirmed(["never 12", "even", "never 5"])
}

test "no state is called unreachable if a run leaves the domain" {
  report = check(counter(0, [9]), never_at(5), [], 100)
  expect report.verdict is :leaves_domain(:reachable(_))
  expect report.dropped[0].counterexample
    == :unknown(Example { before: 3, action: "add two", after: 5 })
}

test "a step out of the domain only matters if the survivors allow its state" {
  system = counter(0, [8])
  expect check(system, never_at(1), [], 100).verdict
    == :leaves_domain(:unreachable(Example { before: 9, action: "add two", after: 11 }))
  expect check(system, never_at(1), [even()], 100).verdict is :proved(_)
}

test "two statements can't share a name" {
  system = counter(0, [8, 9])
  expect check(system, even(), [never_at(1), even()], 9) fails :duplicate_name("even")
  expect check(system, even(), [never_at(1), never_at(1)], 9) fails :duplicate_name("never 1")
}

// This and `is_asked_within` panic if they're asked about a state beyond the last.
fn count_up(n: Int, last: Int) -> List<Step<Int>> {
  require n <= last

  [Step { action: "count", after: n + 1 }]
}

fn is_asked_within(n: Int, last: Int) -> Bool {
  require n <= last

  true
}

test "the designer's functions aren't asked about a state that the budget doesn't reach" {
  // Each state and its one step take two, and only a step's end is looked at before its turn.
  budget = each(0..8)
  system = System<Int> {
    fields: up_to(_, _, 99),
    initial: [0],
    step: count_up(_, (budget + 1) / 2 - 1),
  }

  safety = Statement<Int> { name: "true", holds: is_asked_within(_, budget / 2) }
  expect check(system, safety, [], budget).verdict == :out_of_budget
  expect suggest(system, safety, [], [safety], 4, budget).outcome is :out_of_budget
}

fn declare_listed(edit n: Int, edit fields: Fields, values: [Int]) { fields.one_of(edit n, values) }

test "a value that's listed twice only changes the counts" {
  digits = List.filled_by(10, n => n)
  once = System { ..counter(0, [8, 9]), fields: declare_listed(_, _, digits) }
  twice = System { ..once, fields: declare_listed(_, _, digits + [each(0..8)]) }
  safety = never_at(each(0..10))
  candidates = [even()][..each(0, 1)]
  expected = check(once, safety, candidates, 100)
  expect check(twice, safety, candidates, 100) == Report { ..expected, coverage: complete(11, 9) }
}
