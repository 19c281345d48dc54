// Checks small systems that have many statements, where the work is in finding the proof and the
// supports. That has to stay in proportion to asking every statement about every state and step.
import invariants { Fields, Report, Statement, Step, System, check }

// A check takes a few times as long as the asking. The rest is room for a noisy machine.
const most_times_longer = 50

data Pair { x: Int = 0, y: Int = 0 }

fn declare(edit pair: Pair, edit fields: Fields, top: Int) {
  fields.number(edit pair.x, 0, top)
  fields.number(edit pair.y, 0, top)
}

// Nothing ever leaves (0, 0), so every guess below survives.
type Motion = add | count

fn steps(pair: Pair, motion: Motion, top: Int) -> List<Step<Pair>> {
  Pair { x, y } = pair
  (next_x, next_y) = match motion {
    :add => (x + y, x + y)
    :count => (x + x.sign(), y + y.sign())
  }

  [
    Step { action: "x", after: Pair { x: min(next_x, top), y } },
    Step { action: "y", after: Pair { x, y: min(next_y, top) } },
  ]
}

type Guess = below | other_than

fn holds(pair: Pair, is_x: Bool, guess: Guess, n: Int) -> Bool {
  value = if is_x { pair.x } else { pair.y }
  match guess {
    :below => value < n
    :other_than => value != n
  }
}

fn guesses(guess: Guess, top: Int) -> List<Statement<Pair>> {
  [true, false].flat_map(is_x => List.filled_by(top, n => Statement<Pair> {
    name: "{if is_x { "x" } else { "y" }} is {guess.name} {n + 1}",
    holds: holds(_, is_x, guess, n + 1),
  }))
}

// Returns how many of the answers were true.
fn ask_everything(system: System<Pair>, statements: [Statement<Pair>], top: Int) -> Int {
  var count = 0
  for x in 0..=top {
    for y in 0..=top {
      pair = Pair { x, y }
      for state in [pair] + system.step(pair).map(step => step.after) {
        count += statements.count(each => each.holds(state))
      }
    }
  }

  count
}

fn is_quick(motion: Motion, guess: Guess, top: Int) -> Bool {
  system = System<Pair> {
    fields: declare(_, _, top),
    initial: [Pair {}],
    step: steps(_, motion, top),
  }

  safety = Statement<Pair> { name: "x never fills", holds: holds(_, true, guess, top) }
  candidates = guesses(guess, top)

  start = Clock.monotonic()
  if ask_everything(system, candidates, top) == 0 { panic("the guesses are never true") }
  asked = Clock.monotonic()
  report = check(system, safety, candidates, Int.max_value())
  (asking, checking) = (asked - start, Clock.monotonic() - asked)

  Console.print("{motion.name}, {guess.name}: asked in {asking}, checked in {checking}")
  if report.verdict is not :proved(_) { panic("it isn't proved") }
  checking <= asking * most_times_longer
}

fn main() -> u8 {
  results = [is_quick(:add, :below, 200), is_quick(:count, :other_than, 200)]
  if results.has(false) { 1 } else { 0 }
}
