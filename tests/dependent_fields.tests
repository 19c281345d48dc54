// Systems in which one field's values depend on another's.
import invariants { Fields, Statement, Step, System, check }
import ./shorthand { complete }

data Window { low: Int = 0, high: Int = 0 }

fn is_ordered(window: Window) -> Bool { window.low <= window.high }
fn ordered() -> Statement<Window> { Statement { name: "ordered", holds: is_ordered } }

// These are ten states, but only four while `high` has its first value.
fn low_up_to_high(edit window: Window, edit fields: Fields) {
  fields.number(edit window.low, 0, window.high)
  fields.number(edit window.high, 0, 3)
}

// This breaks the claim from six of the ten.
fn reset_high(window: Window) -> List<Step<Window>> {
  [Step { action: "reset", after: Window { ..window, high: 0 } }]
}

test "nothing is proved of a part of the domain, when a later field widens an earlier one" {
  system = System<Window> { fields: low_up_to_high, initial: [Window {}], step: reset_high }
  expect check(system, ordered(), [], 100) fails :varying_fields
}

fn high_near_low(edit window: Window, edit fields: Fields) {
  fields.number(edit window.high, window.low, window.low + 2)
  fields.number(edit window.low, 0, 3)
}

fn slide(window: Window) -> List<Step<Window>> {
  if window.low == 3 { return [] }
  [Step { action: "slide", after: Window { low: window.low + 1, high: window.high + 1 } }]
}

test "a step isn't said to leave the domain, when a later field shifts an earlier one" {
  system = System<Window> { fields: high_near_low, initial: [Window {}], step: slide }
  expect check(system, ordered(), [], each(2, 100)) fails :varying_fields
}

fn low_then_high_near_it(edit window: Window, edit fields: Fields) {
  fields.number(edit window.low, 0, 3)
  fields.number(edit window.high, window.low, window.low + 2)
}

test "a range may shift with an earlier field" {
  system = System<Window> { fields: low_then_high_near_it, initial: [Window {}], step: slide }
  report = check(system, ordered(), [], 1_000)
  expect report.verdict is :proved(_) and report.coverage == complete(12, 9)
}

// A dial's range may start at the value of the dial to its left, or be wider by that much.
type Width = Int where 0 <= it <= 2
data Dial { width: Width, is_shifted: Bool, is_widened: Bool }

fn range_of(dials: [Dial], state: [Int], at: Size) -> (Int, Int) {
  left = if at == 0 { 0 } else { state[at - 1] }
  low = if dials[at].is_shifted { left } else { 0 }
  (low, low + dials[at].width + if dials[at].is_widened { left } else { 0 })
}

fn declare_dials(edit state: List<Int>, edit fields: Fields, dials: [Dial], order: [Size]) {
  for at in order {
    (low, high) = range_of(dials, state, at)
    fields.number(edit state[at], low, high)
  }
}

fn all_settings(dials: [Dial]) -> List<List<Int>> {
  var states: List<List<Int>> = [[]]
  for at in 0..dials.size {
    states = states.flat_map(state => {
      (low, high) = range_of(dials, state, at)
      List.filled_by(high - low + 1, n => state + [low + n])
    })
  }

  states
}

fn go_to(_state: List<Int>, targets: [List<Int>]) -> List<Step<List<Int>>> {
  targets.map(after => Step { action: "turn", after })
}

fn is_declared(state: List<Int>, states: [List<Int>]) -> Bool {
  require states.has(state)

  true
}

test "a report is about just the states that the fields declare, or they're refused" (
  dials: [Dial; 3],
  start: u8,
  budget: u8,
  is_still: Bool,
) {
  order: List<Size> = each([0, 1, 2], [0, 2, 1], [1, 0, 2], [1, 2, 0], [2, 0, 1], [2, 1, 0])
  states = all_settings(dials)
  system = System<List<Int>> {
    fields: declare_dials(_, _, dials, order),
    initial: [states[start % states.size]],
    step: go_to(_, if is_still { [] } else { states }),
  }

  safety = Statement<List<Int>> { name: "declared", holds: is_declared(_, states) }
  report = check(system, safety, [], each(Int(budget), Int.max_value())) catch problem {
    expect problem == :varying_fields and dials[1..].any(dial => dial.is_shifted or dial.is_widened)
    return
  }

  expect report.escape is none
  if report.coverage.is_complete {
    expect report.verdict is :proved(_) and report.coverage.states == states.size
  }
}

fn declare_items(edit items: List<Int>, edit fields: Fields) {
  for edit item in items { fields.number(edit item, 0, 1) }
}

test "a step that changes how many fields there are is refused" {
  after: List<Int> = each([0], [0, 0, 0])
  system = System<List<Int>> { fields: declare_items, initial: [[0, 0]], step: go_to(_, [after]) }
  safety = Statement<List<Int>> { name: "at the start", holds: is_declared(_, [[0, 0]]) }
  expect check(system, safety, [], 100) fails :varying_fields
}
