// Short ways to write what's expected of a report or an answer.
import invariants { Answer, Coverage, Trace }

// The coverage of a check that examined the whole domain.
pub fn complete(states: Int, steps: Int, skipped: Int = 0) -> Coverage {
  Coverage { states, steps, skipped, domain_size: states, is_complete: true }
}

pub fn names(answer: Answer<Int>) -> List<Text> { answer.suggestions().map(each => each.name) }
pub fn states(path: Trace<Int>) -> List<Int> { [path.start] + path.steps.map(step => step.after) }

// The sticking step's two states, and those of any path to a lookalike.
pub fn sticking(answer: Answer<Int>) -> (Int, Int, List<Int>?) {
  :stuck(found) = answer.outcome else panic("it isn't stuck")
  expect answer.suggestions().is_empty()
  (found.step.before, found.step.after, found.lookalike.map(path => states(path)))
}
