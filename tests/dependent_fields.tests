// Systems in which one field's values depend on another's.
import invariants { Fields, Statement, Step, System, check }

data Window { low: Int = 0, high: Int = 0 }

fn is_ordered(window: Window) -> Bool { window.low <= window.high }
fn ordered() -> Statement<Window> { Statement { name: "ordered", holds: is_ordered } }

// These are ten states, but only four while `high` has its first value.
fn low_up_to_high(edit window: Window, edit fields: Fields) {
  fields.number(edit window.low, 0, window.high)
  fields.number(edit window.high, 0, 3)
}

// This breaks the claim from six of the ten.
fn reset_high(window: Window) -> List<Step<Window>> {
  [Step { action: "reset", after: Window { ..window, high: 0 } }]
}

test "nothing is proved of a part of the domain, when a later field widens an earlier one" {
  system = System<Window> { fields: low_up_to_high, initial: [Window {}], step: reset_high }
  expect check(system, ordered(), [], 100) fails :varying_fields
}

fn high_near_low(edit window: Window, edit fields: Fields) {
  fields.number(edit window.high, window.low, window.low + 2)
  fields.number(edit window.low, 0, 3)
}

fn slide(window: Window) -> List<Step<Window>> {
  if window.low == 3 { return [] }
  [Step { action: "slide", after: Window { low: window.low + 1, high: window.high + 1 } }]
}

test "a step isn't said to leave the domain, when a later field shifts an earlier one" {
  system = System<Window> { fields: high_near_low, initial: [Window {}], step: slide }
  expect check(system, ordered(), [], each(2, 100)) fails :varying_fields
}
