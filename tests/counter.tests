// A counter from 0 to 9 that goes up in twos, and statements about it.
import invariants { Fields, Statement, Step, System }

fn digit(edit n: Int, edit fields: Fields) { fields.number(edit n, 0, 9) }

fn add_two(n: Int, stops: [Int]) -> List<Step<Int>> {
  if stops.has(n) { [] } else { [Step { action: "add two", after: n + 2 }] }
}

// It leaves the domain from 8 and from 9, unless it stops there.
pub fn counter(start: Int, stops: [Int]) -> System<Int> {
  System { fields: digit, initial: [start], step: add_two(_, stops) }
}

fn differs(n: Int, other: Int) -> Bool { n != other }
fn is_even(n: Int) -> Bool { n % 2 == 0 }

pub fn is_not(n: Int) -> Statement<Int> { Statement { name: "not {n}", holds: differs(_, n) } }
pub fn even() -> Statement<Int> { Statement { name: "even", holds: is_even } }
