// What's printed when a system is described wrongly.
import invariants { Fields, Statement, Step, System, check }
import ./counter { below, even, skipping, up_to, wrapping }

fn failure_of<State: Owned + Copy + Key>(
  system: System<State>,
  safety: Statement<State>,
  candidates: [Statement<State>] = [],
) -> Text {
  _ = check(system, safety, candidates, 1_000) catch problem { return "{problem}" }
  panic("the check didn't fail")
}

fn nine_to_zero(edit n: Int, edit fields: Fields) { fields.number(edit n, 9, 0) }

test "each way to describe the counter wrongly has its own message" {
  expect failure_of(System { ..wrapping(), initial: [] }, below(10))
    == "the system has no initial states"
  expect failure_of(System { ..wrapping(), fields: nine_to_zero }, below(10))
    == "a field is declared with no values"
  expect failure_of(System { ..wrapping(), fields: up_to(_, _, Int.max_value()) }, below(10))
    == "the fields declare more states than an Int can count"
  expect failure_of(wrapping(), below(10), [even(), even()]) == "two statements are named \"even\""
}

test "the failure for a bad initial state says that it may be skipped" {
  (system, index) =
    each((skipping(wrapping(), [0]), 0), (System { ..wrapping(), initial: [0, 10] }, 1))

  expect failure_of(system, below(10))
    == "the initial state at index {index} is outside the declared domain or is skipped"
}

data Rack { slots: List<Bool> = [false, false], is_broken: Bool = false }

fn declare_rack(edit rack: Rack, edit fields: Fields) {
  for edit slot in rack.slots { fields.flag(edit slot) }
  fields.flag(edit rack.is_broken)
}

fn drop_slot(rack: Rack) -> List<Step<Rack>> {
  if not rack.is_broken { return [] }
  [Step { action: "drop", after: Rack { ..rack, slots: rack.slots[..rack.slots.size - 1] } }]
}

fn is_whole(rack: Rack) -> Bool { not rack.is_broken }

test "a step that shortens a declared list is refused, even if the claim rules it out" {
  system = System<Rack> { fields: declare_rack, initial: [Rack {}], step: drop_slot }
  expect failure_of(system, Statement<Rack> { name: "not broken", holds: is_whole })
    == "the fields don't declare the same values in every state"
}

fn no_fields(edit _n: Int, edit _fields: Fields) {}
fn stay(n: Int) -> List<Step<Int>> { [Step { action: "stay", after: n }] }

test "with no fields, the domain is just the first initial state" {
  system = System<Int> { fields: no_fields, initial: [4], step: stay }
  report = check(system, below(10), [], 1_000)
  expect report.verdict is :proved(_)
  expect "{report}".lines()[1] == "Examined 1 of 1 state and 1 step."
  expect failure_of(System { ..system, initial: [4, 6] }, below(10))
    == "the initial state at index 1 is outside the declared domain or is skipped"
}
