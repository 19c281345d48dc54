// Counters from 0 to 9 that go up in twos, and statements and facts about them.
import invariants { Fact, Fields, Statement, Step, System }

pub fn up_to(edit n: Int, edit fields: Fields, high: Int) { fields.number(edit n, 0, high) }

fn add_two(n: Int, stops: [Int]) -> List<Step<Int>> {
  if stops.has(n) { [] } else { [Step { action: "add two", after: n + 2 }] }
}

// It leaves the domain from 8 and from 9, unless it stops there.
pub fn counter(start: Int, stops: [Int]) -> System<Int> {
  System { fields: up_to(_, _, 9), initial: [start], step: add_two(_, stops) }
}

fn add_two_and_wrap(n: Int) -> List<Step<Int>> { [Step { action: "add two", after: (n + 2) % 10 }] }

// README.md's counter, which wraps round.
pub fn wrapping() -> System<Int> { System { ..counter(0, []), step: add_two_and_wrap } }

// README.md's counter, where only the even numbers make sense.
pub fn evens() -> System<Int> { System { ..wrapping(), makes_sense: is_even } }

pub fn skipping(system: System<Int>, numbers: [Int]) -> System<Int> {
  System { ..system, makes_sense: is_among(_, numbers, false) }
}

// It panics if it's asked about a number that isn't from 0 to 9, and so does all that's made of it.
fn is_among(n: Int, numbers: [Int], answer: Bool) -> Bool {
  require 0 <= n <= 9

  numbers.has(n) == answer
}

pub fn avoiding(name: Str, numbers: [Int]) -> Statement<Int> {
  Statement { name, holds: is_among(_, numbers, false) }
}

pub fn never_at(n: Int) -> Statement<Int> { avoiding("never {n}", [n]) }

pub fn below(limit: Int) -> Statement<Int> {
  avoiding("below {limit}", List.filled_by(10, n => n).filter(n => n >= limit))
}

fn is_even(n: Int) -> Bool { n % 2 == 0 }

pub fn even() -> Statement<Int> { Statement { name: "even", holds: is_even } }

pub fn fact(name: Str, numbers: [Int]) -> Fact<Int> {
  Fact { name, holds: is_among(_, numbers, true) }
}

pub fn odd() -> Fact<Int> { fact("odd", [1, 3, 5, 7, 9]) }
pub fn big() -> Fact<Int> { fact("big", [3, 4, 5, 6, 7, 8, 9]) }
