// Systems that have a test of whether a state makes sense.
import invariants { Coverage, Example, Fields, Statement, Step, System, check, suggest }
import ./counter { below, counter, even, evens, fact, never_at, skipping, wrapping }
import ./shorthand { complete, names, states, sticking }

test "a skipped state takes one from the budget, after the reachable ones" {
  report = check(evens(), never_at(5), [], each(15, 1_000))
  expect report.verdict is :proved(found) and found.statements == ["never 5"]
  expect report.coverage == complete(10, 5, 5)

  short = check(evens(), never_at(5), [], 14)
  expect short.verdict == :out_of_budget
  expect short.coverage
    == Coverage { states: 9, steps: 5, skipped: 4, domain_size: 10, is_complete: false }
}

// This and `holds_if_even` panic on an odd number.
fn add_two_to_even(n: Int) -> List<Step<Int>> {
  require n % 2 == 0

  wrapping().step(n)
}

fn holds_if_even(n: Int, statement: Statement<Int>) -> Bool {
  require n % 2 == 0

  statement.holds(n)
}

fn only_if_even(statement: Statement<Int>) -> Statement<Int> {
  Statement { ..statement, holds: holds_if_even(_, statement) }
}

test "the step, the statements and the facts needn't cope with a skipped state" {
  system = System { ..evens(), step: add_two_to_even }
  safety = only_if_even(never_at(5))
  budget = each(14, 15, 1_000)
  expect check(system, safety, [], budget) == check(evens(), never_at(5), [], budget)

  expect suggest(system, safety, [], [only_if_even(never_at(2))], 2, 1_000).outcome is :none_needed
  expect check(system, only_if_even(never_at(6)), [], 1_000).verdict is :refuted(path)
    and states(path) == [0, 2, 4, 6]
}

fn without_one() -> System<Int> { skipping(counter(0, [8, 9]), [1]) }

test "a statement needs no support against a step from a skipped state" {
  alone = check(without_one(), never_at(7), [], 1_000)
  expect alone.verdict == :too_weak(Example { before: 5, action: "add two", after: 7 })
  expect alone.coverage == complete(10, 7, 1)

  helped = check(without_one(), never_at(7), [never_at(3), never_at(5)], 1_000)
  expect helped.verdict is :proved(found) and found.statements == ["never 7", "never 3", "never 5"]
  expect helped.survivors is :invariants([_, three, _])
    and three.name == "never 3"
    and three.supports.is_empty()

  unskipped = check(counter(0, [8, 9]), never_at(7), [never_at(3), never_at(5)], 1_000)
  expect unskipped.dropped.map(each => (each.name, each.round))
    == [("never 3", 1), ("never 5", 2), ("never 7", 3)]
  expect unskipped.coverage == complete(10, 8, 0)
}

test "a guess needn't survive a step from a skipped state" {
  facts = [fact("three", [3]), fact("five", [5])]
  expect names(suggest(without_one(), never_at(7), [], facts, 2, 1_000))
    == ["not (five)", "not (three)"]
  expect sticking(suggest(counter(0, [8, 9]), never_at(7), [], facts, 2, 1_000)) == (5, 7, none)
}

data Queue { slots: [Int; 3] = [0; 3], count: Int = 0 }

fn declare_queue(edit queue: Queue, edit fields: Fields) {
  for edit slot in queue.slots { fields.number(edit slot, 0, 2) }
  fields.number(edit queue.count, 0, 3)
}

fn put_or_take(queue: Queue) -> List<Step<Queue>> {
  var steps = List<Step<Queue>>()
  if queue.count < 3 {
    for item in [1, 2] {
      var after = Queue { ..queue, count: queue.count + 1 }
      after.slots[queue.count] = item
      steps.push(Step { action: "put {item}", after })
    }
  }

  if queue.count > 0 {
    after = Queue { slots: [queue.slots[1], queue.slots[2], 0], count: queue.count - 1 }
    steps.push(Step { action: "take", after })
  }

  steps
}

fn is_packed(queue: Queue) -> Bool {
  not queue.slots[..queue.count].has(0) and queue.slots[queue.count..].all(slot => slot == 0)
}

fn is_counted(queue: Queue) -> Bool { queue.count == queue.slots.count(slot => slot != 0) }

test "a queue is proved on a budget that only pays for the steps that make sense" {
  system = System<Queue> {
    fields: declare_queue,
    initial: [Queue {}],
    step: put_or_take,
    makes_sense: is_packed,
  }

  report = check(system, Statement<Queue> { name: "counted", holds: is_counted }, [], 136)
  expect report.verdict is :proved(_) and report.coverage == complete(108, 28, 93)
}

test "nothing is proved if a run enters a skipped state" {
  // 6 is false for the first claim, and leads to where the second is.
  system = skipping(wrapping(), [6])
  safety = never_at(each(6, 8))
  report = check(system, safety, [even()], 1_000)
  expect report.verdict is :leaves_domain(:reachable(path)) and states(path) == [0, 2, 4, 6]
  expect report.survivors == :unconfirmed([safety.name, "even"])
  expect suggest(system, safety, [], [even()], 2, 1_000).outcome is :run_fails
}

test "no state is called unreachable if a run enters a skipped state" {
  expect check(skipping(wrapping(), [2]), never_at(8), [], 1_000).dropped[0].counterexample
    == :unknown(Example { before: 6, action: "add two", after: 8 })
}

test "a step into a skipped state has to be ruled out, even if it's unreachable" {
  system = skipping(wrapping(), [5])
  expect check(system, never_at(5), [], 1_000).verdict
    == :leaves_domain(:unreachable(Example { before: 3, action: "add two", after: 5 }))
  expect check(system, never_at(5), [even()], 1_000).verdict is :proved(found)
    and found.domain_supports.map(each => each.name) == ["even"]

  expect names(suggest(system, never_at(5), [], [even()], 2, 1_000)) == ["(even)"]
  expect sticking(suggest(system, never_at(5), [], [], 2, 1_000)) == (3, 5, [0])
}

test "an initial state can't be skipped" {
  system = System { ..evens(), initial: [0, 5], step: add_two_to_even }
  safety = only_if_even(never_at(5))
  budget = each(0, 1_000)
  expect check(system, safety, [], budget) fails :initial_outside_domain(1)
  expect suggest(system, safety, [], [], 2, budget) fails :initial_outside_domain(1)
}

test "the test isn't asked about a state that the fields don't declare" {
  expect check(skipping(counter(0, []), [1]), even(), [], 1_000).verdict
      is :leaves_domain(:reachable(path))
    and path.end() == 10
  expect check(skipping(counter(10, []), [1]), even(), [], 1_000) fails :initial_outside_domain(0)
}

test "a step into a skipped state is called that" {
  expect "{check(skipping(wrapping(), [3]), below(10), [], 1_000)}" == """
    Not proved: a step enters a skipped state.
    Examined 10 of 10 states and 9 steps.
    Skipped 1 of those states.

    Not dropped, but not confirmed:
      below 10

    A step enters a skipped state:
      from an unreachable state:
        1  before
        3  after add two
    """

  lines = "{check(skipping(wrapping(), [4]), never_at(6), [], 1_000)}".lines()
  expect lines[0] == "Not proved: a step enters a skipped state."
  expect lines.last_items(5) == [
    "A step enters a skipped state:",
    "  reachable in 2 steps:",
    "    0  at the start",
    "    2  after add two",
    "    4  after add two",
  ]
}

test "a step out of a field's range isn't blamed on a state that's skipped elsewhere" {
  report = check(skipping(counter(0, []), [1]), below(20), [], 1_000)
  lines = "{report}".lines()
  expect report.coverage.skipped == 1 and not report.enters_skipped_state
  expect lines[0] == "Not proved: a step leaves the declared domain."
  expect lines.last_items(8)[..2] == ["A step leaves the domain:", "  reachable in 5 steps:"]
  expect lines.last() == "    10  after add two"
}

test "a sticking step that ends in a skipped state has the usual heading" {
  expect "{suggest(skipping(wrapping(), [5]), below(10), [], [], 1, 1_000)}" == """
    No suggestions: the search sticks at this step:
      3  before
      5  after add two
    Its first state agrees on every fact with a lookalike, reachable in 0 steps:
      0  at the start
    No guess can tell the two apart. Try a new fact that does.

    Not proved: a step enters a skipped state.
    Examined 10 of 10 states and 9 steps.
    Skipped 1 of those states.

    Not dropped, but not confirmed:
      below 10

    A step enters a skipped state:
      from an unreachable state:
        3  before
        5  after add two
    """
}

test "a run can enter a skipped state before that state is counted" {
  system = skipping(wrapping(), [4])
  report = check(system, below(10), [], 4)
  expect "{report}".lines().first_items(2) == [
    "Not proved: a step enters a skipped state.",
    "Examined 2 of 10 states and 2 steps, and then the budget ran out.",
  ]
  expect report.verdict is :leaves_domain(:reachable(path)) and states(path) == [0, 2, 4]
  expect report.enters_skipped_state
  expect report.coverage.skipped == 0 and not "{report}".contains("Skipped")

  short = check(system, below(10), [], 3)
  expect "{short}".lines()[0] == "Not proved: the budget ran out."
    and not short.enters_skipped_state
}

data Lapping { n: Int = 0, laps: Int = 0 }

fn declare_without_laps(edit state: Lapping, edit fields: Fields) {
  fields.number(edit state.n, 0, 9)
}

fn add_two_and_lap(state: Lapping) -> List<Step<Lapping>> {
  after = Lapping { n: (state.n + 2) % 10, laps: state.laps + (state.n + 2) / 10 }
  [Step { action: "add two", after }]
}

fn has_no_laps(state: Lapping) -> Bool { state.laps == 0 }
fn is_at_even(state: Lapping) -> Bool { state.n % 2 == 0 }

test "a state whose undeclared field has changed isn't called skipped, though it makes no sense" {
  system = System<Lapping> {
    fields: declare_without_laps,
    initial: [Lapping {}],
    step: add_two_and_lap,
    makes_sense: has_no_laps,
  }

  report = check(system, Statement<Lapping> { name: "even", holds: is_at_even }, [], 1_000)
  expect "{report}".lines()[0] == "Not proved: a step leaves the declared domain."
  expect report.coverage == complete(10, 10, 0) and not report.enters_skipped_state
  expect report.verdict is :leaves_domain(:reachable(path))
    and path.steps.size == 5
    and path.end() == Lapping { laps: 1 }
}
