// Which statements a proof and each invariant are said to need.
import invariants { Example, Report, Support, check }
import ./counter { counter, even, never_at }

fn supports_in(report: Report<Int>) -> List<Text> {
  :invariants(invariants) = report.survivors else panic("the survivors aren't confirmed")
  invariants.map(each => "{each.name}: {each.supports.map(support => support.name).join(", ")}")
}

test "a proof has the chain that the claim needs, and nothing else" {
  report = check(counter(0, [8, 9]), never_at(5), [never_at(1), never_at(3), never_at(7)], 100)
  expect report.verdict is :proved(found) and found.statements == ["never 5", "never 1", "never 3"]
  expect supports_in(report)
    == ["never 5: never 3", "never 1: ", "never 3: never 1", "never 7: never 5"]
}

test "a support shows the step that it rules out" {
  report = check(counter(0, [8, 9]), never_at(5), [even()], 100)
  :invariants(invariants) = report.survivors else panic("the survivors aren't confirmed")
  expect invariants[0].supports
    == [Support { name: "even", example: Example { before: 3, action: "add two", after: 5 } }]
}

test "a proof includes what keeps the system in its domain" {
  report = check(counter(0, [8]), never_at(1), [even()], 100)
  :proved(found) = report.verdict else panic("not proved")
  expect found.statements == ["never 1", "even"]
  expect supports_in(report) == ["never 1: ", "even: "]
  expect found.domain_supports
    == [Support { name: "even", example: Example { before: 9, action: "add two", after: 11 } }]
}

test "supports are reported even if the claim is false" {
  report = check(counter(0, [8, 9]), never_at(2), [even(), never_at(7)], 100)
  expect supports_in(report) == ["even: ", "never 7: even"]
}
