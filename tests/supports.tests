import invariants { Example, Report, Support, check }
import ./counter { counter, even, is_not }

fn supports_in(report: Report<Int>) -> List<Text> {
  :invariants(invariants) = report.survivors else panic("the survivors aren't confirmed")
  invariants.map(each => "{each.name}: {each.supports.map(support => support.name).join(", ")}")
}

test "a proof has the chain that the claim needs, and nothing else" {
  report = check(counter(0, [8, 9]), is_not(5), [is_not(1), is_not(3), is_not(7)], 100)
  expect report.verdict is :proved(found) and found.statements == ["not 5", "not 1", "not 3"]
  expect supports_in(report) == ["not 5: not 3", "not 1: ", "not 3: not 1", "not 7: not 5"]
}

test "a support shows the step that it rules out" {
  report = check(counter(0, [8, 9]), is_not(5), [even()], 100)
  :invariants(invariants) = report.survivors else panic("the survivors aren't confirmed")
  expect invariants[0].supports
    == [Support { name: "even", example: Example { before: 3, action: "add two", after: 5 } }]
}

test "a proof includes what keeps the system in its domain" {
  report = check(counter(0, [8]), is_not(1), [even()], 100)
  :proved(found) = report.verdict else panic("not proved")
  expect found.statements == ["not 1", "even"]
  expect supports_in(report) == ["not 1: ", "even: "]
  expect found.domain_supports
    == [Support { name: "even", example: Example { before: 9, action: "add two", after: 11 } }]
}

test "supports are reported even if the claim is false" {
  report = check(counter(0, [8, 9]), is_not(2), [even(), is_not(7)], 100)
  expect supports_in(report) == ["even: ", "not 7: even"]
}
