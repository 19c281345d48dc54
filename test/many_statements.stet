// Checks small systems that have many statements, where the work is in finding the proof and the
// supports. That has to stay in proportion to asking every statement about every state and step.
import invariants { Fields, Statement, Step, System, check }
import /tests/faults { ensure }
import /tests/timing { ensure_keeps_up }

// A check takes 2 to 6 times as long as the asking. The rest is room for a noisy machine.
const most_times_longer = 50

// That makes 40,401 states and 400 candidates.
const top = 200

data Pair { x: Int = 0, y: Int = 0 }

fn declare(edit pair: Pair, edit fields: Fields) {
  fields.number(edit pair.x, 0, top)
  fields.number(edit pair.y, 0, top)
}

// Nothing ever leaves (0, 0), so every candidate below survives. A step may break one candidate or
// many, and what it breaks may be near what rules it out, or far from it.
type Motion = add | count | count_down | double | scatter

fn steps(pair: Pair, motion: Motion) -> List<Step<Pair>> {
  Pair { x, y } = pair
  (next_x, next_y) = match motion {
    :add => (x + y, x + y)
    :count => (x + x.sign(), y + y.sign())
    :count_down => (max(x - 1, 0), max(y - 1, 0))
    :double => (2 * x, 2 * y)
    :scatter => ((31 * x + y) % (top + 1), (x + 17 * y) % (top + 1))
  }

  [
    Step { action: "x", after: Pair { x: min(next_x, top), y } },
    Step { action: "y", after: Pair { x, y: min(next_y, top) } },
  ]
}

// A state is ruled out by many candidates, by one, or by a few that can stand in for each other.
type Shape = below | other_than | not_just_above

fn holds(pair: Pair, is_x: Bool, shape: Shape, n: Int) -> Bool {
  value = if is_x { pair.x } else { pair.y }
  match shape {
    :below => value < n
    :other_than => value != n
    :not_just_above => not (n <= value <= n + 2)
  }
}

fn candidates_of(shape: Shape) -> List<Statement<Pair>> {
  [true, false].flat_map(is_x => List.filled_by(top, n => Statement<Pair> {
    name: "{if is_x { "x" } else { "y" }} is {shape.name} {n + 1}",
    holds: holds(_, is_x, shape, n + 1),
  }))
}

// Returns how many of the answers were true.
fn ask_everything(system: System<Pair>, statements: [Statement<Pair>]) -> Int {
  var count = 0
  for x in 0..=top {
    for y in 0..=top {
      pair = Pair { x, y }
      for state in [pair] + system.step(pair).map(step => step.after) {
        count += statements.count(each => each.holds(state))
      }
    }
  }

  count
}

fn time_against_asking(motion: Motion, shape: Shape) {
  system = System<Pair> { fields: declare, initial: [Pair {}], step: steps(_, motion) }

  // The claim is about the far end of any chain.
  goal = if motion is :count_down { 1 } else { top }
  safety = Statement<Pair> { name: "safe", holds: holds(_, true, shape, goal) }
  candidates = candidates_of(shape)

  ensure_keeps_up(
    "{motion.name}, {shape.name}",
    most_times_longer,
    () => ensure(ask_everything(system, candidates) > 0, "the candidates are never true"),
    () => {
      report = check(system, safety, candidates, Int.max_value())
      ensure(report.verdict is :proved(_), "it isn't proved")
    },
    tries: 1,
  )
}

fn main() {
  for motion in Motion.all {
    for shape in Shape.all { time_against_asking(motion, shape) }
  }
}
