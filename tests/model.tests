// Compares whole reports with the plain answers in world.tests.
import invariants { Counterexample, Example, Report, Support, check }
import random
import ./world { Inside, Target, World, names, state_count, subsets }

fn report_of(world: World, order: [Text], budget: Int) -> Report<Int> {
  check(world.system(), world.statement("safe"), order.map(name => world.statement(name)), budget)
}

fn expect_right_report(world: World, budget: Int, shuffled: [Text]) -> Report<Int> {
  report = report_of(world, names[1..], budget)
  expect report_of(world, shuffled, budget) == report

  work = state_count + world.steps().size
  expect report.coverage.states + report.coverage.steps == min(budget, work)
  expect report.coverage.is_complete == (budget >= work)

  // The skipped states wait for the reachable ones, which all make sense.
  skipped = Set.of(world.skipped).size
  expect report.coverage.skipped <= min(skipped, report.coverage.states)
  if report.coverage.is_complete { expect report.coverage.skipped == skipped }
  if report.coverage.skipped > 0 {
    reached = List
      .filled_by(state_count, n => n)
      .count(n => world.is_inside(n) and world.distance_to(other => other == n) is not none)
    expect report.coverage.states - report.coverage.skipped >= reached
  }

  expect_right_survivors(world, report)
  expect_right_failures(world, report)
  expect_right_verdict(world, report)
  expect_right_domain_supports(world, report)
  expect_right_blame(world, report)
  report
}

// Any report that lists invariants also prints just enough of them to stay in the domain.
fn expect_right_domain_supports(world: World, report: Report<Int>) {
  printed = "{report}".cut_text("\nStaying in the domain needs:\n").1 else ""
  supporting = printed.cut_text("\n\n").0.lines().map(line => "{line.trim()}")
  expect supporting == report.domain_supports.map(support => support.name)
  if report.survivors is :unconfirmed(_) {
    expect supporting.is_empty()
    return
  }

  expect supporting.all(name => report.survivors.names().has(name))
  expect subsets(supporting).filter(subset => world.stays_inside(subset)) == [supporting]
  expect_each_needed(world, report.domain_supports, n => world.is_inside(n))
}

// The fields are blamed just when the step that's shown ends out of their range.
fn expect_right_blame(world: World, report: Report<Int>) {
  end = report.escape.map(escape => match escape {
    :reachable(path) => path.end()
    :unreachable(example) | :unknown(example) => example.after
  })

  is_skipped = world.skipped.any(n => end == Int(n))
  is_out_of_range = end == state_count
  is_verdict = report.verdict is :leaves_domain(_)
  expect report.enters_skipped_state == is_skipped

  lines = "{report}".lines()
  expect lines.has("A step enters a skipped state:") == is_skipped
  expect lines.has("A step leaves the domain:") == is_out_of_range
  expect (lines[0] == "Not proved: a step enters a skipped state.") == (is_verdict and is_skipped)
  expect (lines[0] == "Not proved: a step leaves the declared domain.")
    == (is_verdict and is_out_of_range)
}

fn expect_right_survivors(world: World, report: Report<Int>) {
  survivors = report.survivors.names()
  largest = world.largest_inductive()
  expect largest.all(name => survivors.has(name))
  expect (survivors + report.dropped.map(each => each.name)).sorted() == names.sorted()
  if report.coverage.is_complete {
    expect survivors == largest
    expect (report.escape is none) == world.stays_inside(largest)
  }

  expect (report.survivors is :invariants(_))
    == (report.coverage.is_complete and world.stays_inside(largest))
  :invariants(invariants) = report.survivors else return
  expect world.distance_to(n => not world.is_inside(n) or not world.allows(survivors, n)) is none
  for each in invariants {
    supporting = each.supports.map(support => support.name)
    expect supporting.all(name => survivors.has(name) and name != each.name)
    expect world.preserves(supporting + [each.name], [each.name])
    expect_each_needed(world, each.supports, n => world.allows([each.name], n))
    if report.verdict is :proved(found) and found.statements.has(each.name) {
      expect supporting.all(name => found.statements.has(name))
    }
  }
}

fn expect_each_needed(world: World, supports: [Support<Int>], holds: fn(Int) -> Bool) {
  for support in supports {
    expect_breaks(world, support.example, holds)
    for other in supports {
      expect world.allows([other.name], support.example.before) == (other.name != support.name)
    }
  }
}

fn expect_breaks(world: World, example: Example<Int>, holds: fn(Int) -> Bool) {
  expect world.has_step(example.before, example.action, example.after)
  expect holds(example.before) and not holds(example.after)
}

fn expect_right_failures(world: World, report: Report<Int>) {
  expect report.dropped.map(each => each.round).is_sorted()
  for dropped in report.dropped {
    earlier = report.dropped.filter(each => each.round < dropped.round).map(each => each.name)
    assumed = names.filter(name => not earlier.has(name))
    expect (dropped.round == 0) == world.initial.any(n => not world.allows([dropped.name], n))
    if dropped.round > 0 { expect not world.preserves(assumed, [dropped.name]) }
    expect_right_counterexample(
      world,
      dropped.counterexample,
      assumed,
      n => world.allows([dropped.name], n),
    )
  }

  if report.escape is some(escape) {
    expect_right_counterexample(world, escape, report.survivors.names(), n => world.is_inside(n))
  }
}

fn expect_right_counterexample(
  world: World,
  counterexample: Counterexample<Int>,
  assumed: [Text],
  holds: fn(Int) -> Bool,
) {
  distance = world.distance_to(n => not holds(n))
  match counterexample {
    :reachable(path) => {
      expect world.has_path(path) and not holds(path.end())
      expect distance == path.steps.size
    }
    :unreachable(example) | :unknown(example) => {
      expect_breaks(world, example, holds)
      expect distance is none and world.allows(assumed, example.before)
      expect (counterexample is :unknown(_))
        == (world.distance_to(n => not world.is_inside(n)) is not none)
    }
  }
}

fn expect_right_verdict(world: World, report: Report<Int>) {
  has_proof = subsets(names).any(subset => world.is_proof(subset))
  expect (report.verdict is :proved(_)) == (has_proof and report.coverage.is_complete)

  failure = report.dropped.first_where(each => each.name == "safe")?.counterexample
  match report.verdict {
    :proved(found) => {
      expect world.distance_to(n => not world.is_inside(n) or not world.allows(["safe"], n)) is none
      expect subsets(found.statements).filter(subset => world.is_proof(subset))
        == [found.statements]
      expect found.domain_supports == report.domain_supports
      supporting = found.domain_supports.map(support => support.name)
      expect world.stays_inside(supporting) and supporting.all(name => found.statements.has(name))
      expect_each_needed(world, found.domain_supports, n => world.is_inside(n))
    }
    :refuted(path) => expect failure == :reachable(path)
    :too_weak(example) => expect failure == :unreachable(example)
    :leaves_domain(escape) => {
      expect report.escape == escape
      expect failure is none or failure is some(:unknown(_))
    }
    :out_of_budget =>
      expect failure is none and report.escape is none and not report.coverage.is_complete
  }
}

test "any small system gets the right report" (world: World, start: Inside, budget: u8) {
  initial = world.initial + [start]
  skipped: List<Inside> = each([], world.skipped.filter(n => not initial.has(n)))
  _ = expect_right_report(World { ..world, initial, skipped }, budget, ["d", "b", "a", "c"])
}

// Few steps, and statements that are mostly true, make for long chains of support.
fn sparse_world(edit rng: random.Rng) -> World {
  var world = World { initial: [], edges: [], false_in: [[], [], [], [], []] }
  for _ in 0..1 + rng.below(2) { world.initial.push(Inside(rng.below(2))) }
  for _ in 0..rng.below(9) {
    world.edges.push((Inside(rng.below(6)), Target(rng.below(7))))
  }

  for edit states in world.false_in {
    for _ in 0..1 + rng.below(2) { states.push(Inside(1 + rng.below(5))) }
  }

  world
}

test "sparse systems get the right report, and between them give every verdict" {
  skips = each(0, 2)
  var rng = random.new(1), kinds = Set<Text>(), order = copy names[1..]
  for _ in 0..2000 {
    var world = sparse_world(edit rng)
    for _ in 0..skips { world.skipped.push(Inside(2 + rng.below(4))) }
    rng.shuffle(edit order)
    kinds.add(match expect_right_report(world, rng.below(40), order).verdict {
      :proved(found) => "proved by {min(found.statements.size, 3)}"
      :refuted(_) => "refuted"
      :too_weak(_) => "too weak"
      :leaves_domain(:reachable(_)) => "really leaves"
      :leaves_domain(_) => "may leave"
      :out_of_budget => "out of budget"
    })
  }

  expect kinds.size == 8
}
