type Color = red | green | blue

data Lamp { is_on: Bool = false, level: Int = 0, color: Color = :red, label: Text = "desk" }

fn lamp_fields(edit lamp: Lamp, edit fields: Fields, low: Int, high: Int) {
  fields.flag(edit lamp.is_on)
  fields.number(edit lamp.level, low, high)
  fields.one_of(edit lamp.color, Color.all)
}

fn lamps(low: Int, high: Int) -> Domain<Lamp> {
  Domain<Lamp>.new(lamp_fields(_, _, low, high), Lamp {})
}

test "every combination of values has one number" {
  domain = lamps(-2, 2)
  expect domain.size == 30

  var numbers = List<Int>()
  for is_on in [false, true] {
    for level in -2..=2 {
      for color in Color.all {
        lamp = Lamp { is_on, level, color }
        number = domain.number_of(lamp) else panic("{lamp} has no number")
        expect domain.state_at(number) == lamp
        numbers.push(number)
      }
    }
  }

  expect numbers.sorted() == List.filled_by(30, n => n)
}

test "a value that's out of range is outside the domain" {
  level = each(-3, 3, Int.min_value(), Int.max_value())
  expect lamps(-2, 2).number_of(Lamp { level }) is none
}

test "a state whose undeclared part has changed is outside the domain" {
  expect lamps(0, 1).number_of(Lamp { label: "floor" }) is none
}

// It panics if it's asked about anything but a combination of the fields' values.
fn is_dark_if_off(lamp: Lamp) -> Bool {
  require 0 <= lamp.level <= 1 and lamp.label == "desk"

  lamp.is_on or lamp.level == 0
}

test "a combination that makes no sense takes up a number, but is outside the domain" {
  domain = Domain<Lamp>.new(lamp_fields(_, _, 0, 1), Lamp {}, is_dark_if_off)
  expect domain.size == 12
  expect domain.state_at(2) == Lamp { level: 1 } and domain.skips(Lamp { level: 1 })
  expect domain.number_of(Lamp { level: 1 }) is none
  expect domain.number_of(Lamp { is_on: true, level: 1 }) == 3
  expect domain.combination_of(Lamp { level: 1 }) == 2

  undeclared = each(Lamp { level: 2 }, Lamp { label: "floor" })
  expect domain.number_of(undeclared) is none and domain.combination_of(undeclared) is none
}

test "a range can reach either end of Int" {
  low = each(Int.min_value(), Int.max_value() - 1)
  domain = lamps(low, low + 1)
  expect domain.number_of(Lamp { is_on: true, level: low + 1, color: :blue }) == 11
  expect domain.state_at(11).level == low + 1
}

test "a domain can have as many states as an Int can count" {
  high = Int.max_value() / 6
  domain = lamps(1, high)
  expect domain.number_of(Lamp { is_on: true, level: high, color: :blue }) == domain.size - 1
  expect lamps(0, high) fails :too_many_states
  expect lamps(each(0, Int.min_value()), Int.max_value()) fails :too_many_states
}

fn colorless_fields(edit lamp: Lamp, edit fields: Fields) { fields.one_of(edit lamp.color, []) }

test "a field with no values is refused" {
  expect lamps(1, 0) fails :empty_field
  expect Domain<Lamp>.new(colorless_fields, Lamp {}) fails :empty_field
}

fn dimmer_fields(edit lamp: Lamp, edit fields: Fields) {
  fields.flag(edit lamp.is_on)
  if lamp.is_on { fields.number(edit lamp.level, 0, 3) }
}

test "fields that vary from state to state are refused" {
  domain = Domain<Lamp>.new(dimmer_fields, Lamp {})
  expect domain.state_at(1) fails :varying_fields
  expect domain.number_of(Lamp { is_on: true }) fails :varying_fields
}

type Count = Int where 1 <= it <= 4
type Ranges = List<(i32, Count)> where it.size <= 4

fn dial_fields(edit dials: List<Int>, edit fields: Fields, ranges: [(i32, Count)]) {
  for at, (low, count) in ranges { fields.number(edit dials[at], low, Int(low) + count - 1) }
}

test "the states of any fields are just the combinations of their values" (ranges: Ranges) {
  var combinations: List<List<Int>> = [[]]
  for (low, count) in ranges {
    combinations = combinations.flat_map(dials => List.filled_by(count, n => dials + [low + n]))
  }

  domain = Domain<List<Int>>.new(dial_fields(_, _, ranges), combinations[0])
  states = List.filled_by(domain.size, number => domain.state_at(number))
  expect states.sorted() == combinations.sorted()
  for number, state in states { expect domain.number_of(state) == number }
}
