// The declared domain, which is every combination of the fields' values that makes sense.
//
// The combinations are numbered from 0, and a number has one digit for each field. The designer's
// one declaration serves both to write a number's digits into a state and to read them out of one.
// A combination that makes no sense is skipped. It takes up a number, but it's outside the domain.
import ./problem { Problem }

// What a system's `fields` function is given. Call one method for each field of the state.
pub type Fields {
  is_writing: Bool,
  state_number: Int,

  // What the next field's digit is worth. After the last field, that's the number of states.
  place_value: Int = 1,

  // Why no more fields are being read or written.
  stop: Stop? = none,
}

type Stop = outside | empty_field | too_many_states

// Declares a field that's true or false.
pub fn Fields.flag(edit self, edit field: Bool) { @one_of(edit field, [false, true]) }

// Declares a field that's a number from `low` to `high`, including both.
pub fn Fields.number(edit self, edit field: Int, low: Int, high: Int) {
  if high < low { return @stop_for(:empty_field) }
  count = high.checked_sub(low)?.checked_add(1) else return @stop_for(:too_many_states)
  current = if low <= field <= high { some(field - low) } else { none }
  if @visit(count, current) is some(digit) { field = low + digit }
}

// Declares a field that has one of these values, such as a variant's `all`.
pub fn Fields.one_of<T: Equal + Copy + Owned>(edit self, edit field: T, values: [T]) {
  if values.is_empty() { return @stop_for(:empty_field) }
  current = if @is_writing { none } else { values.find(field) }
  if @visit(values.size, current) is some(digit) { field = values[digit] }
}

// Passes over a field that has `count` values, and returns the digit to write there, if any.
// `current` is the digit of the value that it has now.
fn Fields.visit(edit self, count: Int, current: Int?) -> Int? {
  if @stop is not none { return none }
  place_value = @place_value
  @place_value = place_value.checked_mul(count) else {
    @stop_for(:too_many_states)
    return none
  }

  if @is_writing { return @state_number / place_value % count }
  if current is some(digit) { @state_number += digit * place_value } else { @stop_for(:outside) }
  none
}

fn Fields.stop_for(edit self, reason: Stop) {
  if @stop is none { @stop = reason }
}

pub type Domain<State: Owned + Copy + Key> {
  declare: fn(edit State, edit Fields),

  // Gives its value to any part of a state that isn't declared.
  template: State,
  pub readonly makes_sense: fn(State) -> Bool,

  // How many combinations there are, including those that are skipped.
  pub readonly size: Int,
}

// The test that skips nothing.
pub fn any_state<State>(_state: State) -> Bool { true }

pub fn Domain.new(
  take declare: fn(edit State, edit Fields),
  take template: State,
  take makes_sense: fn(State) -> Bool = any_state,
) -> Domain<State> fails Problem {
  claim if succeeds { identical(result.makes_sense, makes_sense) }

  var state = copy template, fields = Fields { is_writing: true, state_number: 0 }
  declare(edit state, edit fields)
  if fields.stop == :empty_field { fail :empty_field }
  if fields.stop == :too_many_states { fail :too_many_states }
  Domain { declare, template, makes_sense, size: fields.place_value }
}

// This is only for a combination of the fields' values.
pub fn Domain.skips(self, state: State) -> Bool { not @makes_sense(state) }

// `skips`, for claims. It's true where the test would panic.
pub spec fn Domain.is_skipped(self, state: State) -> Bool {
  opaque
  if @skips(state) returns answer { return answer }
  true
}

pub fn Domain.state_at(self, number: Int) -> State fails Problem {
  claim if succeeds { identical(result, @state(number)) }

  state = @with_digits(@template, number)

  // Each field was declared while the later ones still had the template's values. If it depends on
  // one of those, it comes out differently now.
  if @with_digits(state, number) != state { fail :varying_fields }
  state
}

fn Domain.with_digits(self, take state: State, number: Int) -> State fails Problem {
  require 0 <= number < @size

  var fields = Fields { is_writing: true, state_number: number }
  @declare(edit state, edit fields)

  // If one field's range depended on another's value, the numbers could miss some states.
  if fields.stop is not none or fields.place_value != @size { fail :varying_fields }
  state
}

// These two give claims an answer even where the designer's `fields` would panic. A check that
// returns has never met such a case.
pub spec fn Domain.number(self, state: State) -> Int? {
  opaque

  claim if result is some(n) {
    0 <= n < @size and @state(n) == state and not @is_skipped(state)
  }

  if @number_of(state) returns number { return number }
  none
}

pub spec fn Domain.state(self, number: Int) -> State {
  opaque
  if 0 <= number < @size and @with_digits(@template, number) returns state { return state }
  @template
}

pub spec fn Domain.has(self, state: State) -> Bool { @number(state) is not none }

// Returns none if the state is outside the domain, as a skipped one is.
pub fn Domain.number_of(self, state: State) -> Int? fails Problem {
  // A state only gets a number that stands for it.
  claim if succeeds and result is some(n) { 0 <= n < @size and @state(n) == state }
  claim if succeeds and result is not none { not @is_skipped(state) }

  number = try @combination_of(state)
  if @skips(state) { none } else { number }
}

// Returns none if the fields don't declare the state. A skipped state has a number here.
pub fn Domain.combination_of(self, state: State) -> Int? fails Problem {
  claim if succeeds and result is some(n) { 0 <= n < @size and @state(n) == state }

  var scratch = copy state, fields = Fields { is_writing: false, state_number: 0 }
  @declare(edit scratch, edit fields)
  if fields.stop == :outside { return none }
  if fields.stop is not none or fields.place_value != @size { fail :varying_fields }

  // The digits say nothing of a part that wasn't declared, so the whole state is compared.
  number = fields.state_number
  if @with_digits(@template, number) == state { return number }

  // This fails if the difference is the fault of the fields, and not of the state.
  _ = @state_at(number)
  none
}
