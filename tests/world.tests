// Any system of six states, written as a table, and plain answers about it from the spec's words.
// The answers try every subset and every path, and use none of the package's code.
import invariants { Fields, Statement, Step, System, Trace }

pub const state_count = 6

// 6 is outside the domain.
pub type Inside = Int where 0 <= it < 6
pub type Target = Int where 0 <= it <= 6

// The first statement is the safety claim. Each is given by the states in which it's false.
pub data World {
  initial: List<Inside>,
  edges: List<(Inside, Target)>,
  false_in: [List<Inside>; 5],
  skipped: List<Inside> = [],
}

pub const names: List<Text> = ["safe", "a", "b", "c", "d"]

fn declare(edit n: Int, edit fields: Fields) { fields.number(edit n, 0, state_count - 1) }

// It panics if the package asks about a state that the field doesn't declare.
fn makes_sense(n: Int, skipped: [Inside]) -> Bool { not skipped.has(Inside(n)) }

// This and `is_true` also panic if it asks about a skipped one.
fn steps_from(n: Int, edges: [(Inside, Target)], skipped: [Inside]) -> List<Step<Int>> {
  require makes_sense(n, skipped)

  edges.filter(edge => edge.0 == n).map(edge => Step<Int> { action: "to {edge.1}", after: edge.1 })
}

fn is_true(n: Int, false_in: [Inside], skipped: [Inside]) -> Bool {
  require makes_sense(n, skipped)

  not false_in.has(Inside(n))
}

pub fn World.system(self) -> System<Int> {
  System {
    fields: declare,
    initial: @initial.map(n => Int(n)),
    step: steps_from(_, @edges, @skipped),
    makes_sense: makes_sense(_, @skipped),
  }
}

pub fn World.statement(self, name: Str) -> Statement<Int> {
  Statement { name, holds: is_true(_, @false_in[number_of(name)], @skipped) }
}

fn number_of(name: Str) -> Size {
  names.find_where(each => each == name) else panic("no {name}")
}

pub fn World.is_inside(self, n: Int) -> Bool { n < state_count and makes_sense(n, @skipped) }

// A skipped state has none.
pub fn World.steps(self) -> List<(Inside, Target)> { @edges.filter(edge => @is_inside(edge.0)) }

// Statements say nothing about a state outside the domain.
pub fn World.allows(self, chosen: [Text], n: Int) -> Bool {
  not @is_inside(n) or chosen.all(name => not @false_in[number_of(name)].any(each => each == n))
}

pub fn World.has_step(self, before: Int, action: Str, after: Int) -> Bool {
  action == "to {after}" and @steps().any(edge => edge.0 == before and edge.1 == after)
}

pub fn World.has_path(self, path: Trace<Int>) -> Bool {
  var at = path.start
  for step in path.steps {
    if not @has_step(at, step.action, step.after) { return false }
    at = step.after
  }

  @initial.any(n => n == path.start)
}

// Returns the fewest steps that lead from an initial state to a goal.
pub fn World.distance_to(self, is_goal: fn(Int) -> Bool) -> Int? {
  var states = @initial.map(n => Int(n))
  for distance in 0..=state_count {
    if states.any(is_goal) { return distance }
    states = @steps().filter(edge => states.has(edge.0)).map(edge => Int(edge.1))
  }

  none
}

pub fn World.preserves(self, assumed: [Text], goals: [Text]) -> Bool {
  @steps().all(edge => not @allows(assumed, edge.0) or @allows(goals, edge.1))
}

pub fn World.stays_inside(self, assumed: [Text]) -> Bool {
  @steps().all(edge => not @allows(assumed, edge.0) or @is_inside(edge.1))
}

pub fn World.is_inductive(self, chosen: [Text]) -> Bool {
  @initial.all(n => @allows(chosen, n)) and @preserves(chosen, chosen)
}

pub fn World.is_proof(self, chosen: [Text]) -> Bool {
  chosen.has("safe") and @is_inductive(chosen) and @stays_inside(chosen)
}

pub fn subsets(all: [Text]) -> List<List<Text>> {
  var found: List<List<Text>> = [[]]
  for name in all { found += found.map(subset => subset + [name]) }

  found
}

pub fn World.largest_inductive(self) -> List<Text> {
  subsets(names).filter(subset => @is_inductive(subset)).max_by(subset => subset.size)
    else panic("the empty set is inductive")
}
