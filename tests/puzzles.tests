// Audits the answers of `suggest` on random systems of 32 states, each of which is five bits.
import invariants { Answer, Fields, Statement, Step, System, Width, suggest }
import random
import ./guessing { Puzzle }

const outside = 32

fn declare(edit n: Int, edit fields: Fields) { fields.number(edit n, 0, outside - 1) }

// This and `is_among` panic if they're asked about a state outside the domain.
fn steps_from(n: Int, targets: [List<Int>]) -> List<Step<Int>> {
  targets[n].map(after => Step { action: "to {after}", after })
}

fn is_among(n: Int, states: [Int]) -> Bool {
  require 0 <= n < outside

  states.has(n)
}

fn states_where(is_wanted: fn(Int) -> Bool) -> List<Int> {
  List.filled_by(outside, n => n).filter(is_wanted)
}

fn among(name: Str, states: [Int]) -> Statement<Int> {
  Statement { name, holds: is_among(_, states) }
}

fn pick(edit rng: random.Rng, states: [Int]) -> Int { states[rng.below(states.size)] }

// The good states are those that avoid a few patterns of bits, so some guesses describe them. Runs
// mostly stay among those, and steps from the others can go anywhere.
fn random_puzzle(edit rng: random.Rng) -> Puzzle<Int> {
  patterns = List.filled_by(1 + rng.below(3), _ => {
    mask = 1 + rng.below(outside - 1)
    (mask, (rng.below(outside) & mask) | (mask & -mask))
  })

  good = states_where(n => patterns.all(((mask, bits)) => n & mask != bits))
  bad = states_where(n => not good.has(n))
  busyness = 2 + rng.below(4)
  targets = List.filled_by(outside, n => List.filled_by(rng.below(busyness), _ => {
    if good.has(n) and rng.below(200) > 0 { pick(edit rng, good) } else { rng.below(outside + 1) }
  }))

  var facts = List.filled_by(5 - rng.below(5) / 4, bit => {
    among("bit {bit}", states_where(n => (n >> bit) % 2 == 1))
  })

  if rng.below(3) == 0 {
    facts.push(among("any", states_where(_ => rng.below(2) == 0)))
  }

  candidates = List.filled_by(rng.below(4), at => {
    left_out = List.filled_by(1 + rng.below(6), _ => pick(edit rng, bad))
    among("candidate {at}", states_where(n => not left_out.has(n) and rng.below(100) > 0))
  })

  unsafe = pick(edit rng, bad)
  initial = List.filled_by(1 + rng.below(3), _ => pick(edit rng, good))
  Puzzle {
    system: System { fields: declare, initial, step: steps_from(_, targets) },
    safety: among("safe", states_where(n => n != unsafe)),
    candidates,
    facts,
    budget: if rng.below(10) == 0 { rng.below(80) } else { 1_000 },
  }
}

// This and `steps_if_sensible` panic if they're asked about a skipped state.
fn holds_if_sensible(n: Int, statement: Statement<Int>, sensible: [Int]) -> Bool {
  require sensible.has(n)

  statement.holds(n)
}

fn steps_if_sensible(n: Int, system: System<Int>, sensible: [Int]) -> List<Step<Int>> {
  require sensible.has(n)

  system.step(n)
}

fn only_if_sensible(statement: Statement<Int>, sensible: [Int]) -> Statement<Int> {
  Statement { ..statement, holds: holds_if_sensible(_, statement, sensible) }
}

// Any state but an initial one may be skipped, even one that a run enters.
fn with_skipping(puzzle: Puzzle<Int>, edit rng: random.Rng) -> Puzzle<Int> {
  sensible = states_where(n => puzzle.system.initial.has(n) or rng.below(8) > 0)
  Puzzle {
    ..puzzle,
    system: System {
      ..puzzle.system,
      step: steps_if_sensible(_, puzzle.system, sensible),
      makes_sense: is_among(_, sensible),
    },
    safety: only_if_sensible(puzzle.safety, sensible),
    candidates: puzzle.candidates.map(each => only_if_sensible(each, sensible)),
    facts: puzzle.facts.map(each => only_if_sensible(each, sensible)),
  }
}

fn summary(answer: Answer<Int>) -> Text {
  match answer.outcome {
    :suggested(all) => "width {all.map(each => each.name.count("(")).max() else 0}"
    :none_needed => "none needed"
    :run_fails => "a run fails"
    :out_of_budget => "out of budget"
    :stuck(found) => {
      failure = if found.step.after == outside { "leaves" } else { "breaks" }
      "{failure} {if found.lookalike is none { "without" } else { "with" }} a lookalike"
    }
  }
}

test "random systems get the right answer, and between them give every kind" {
  set_time_limit(120s)
  does_skip = each(false, true)
  var rng = random.new(1), kinds = Set<Text>()
  for _ in 0..2000 {
    var puzzle = random_puzzle(edit rng)
    if does_skip { puzzle = with_skipping(puzzle, edit rng) }
    kinds.add(summary(puzzle.audited(Width(1 + rng.below(4)))))
  }

  expect kinds.keys().sorted() == [
    "a run fails",
    "breaks with a lookalike",
    "breaks without a lookalike",
    "leaves with a lookalike",
    "leaves without a lookalike",
    "none needed",
    "out of budget",
    "width 1",
    "width 2",
    "width 3",
    "width 4",
  ]
}

test "a test that every state passes changes no answer" {
  var rng = random.new(2)
  for _ in 0..300 {
    Puzzle { system, safety, candidates, facts, budget } = random_puzzle(edit rng)
    tested = System { ..system, makes_sense: is_among(_, states_where(_ => true)) }
    expect suggest(tested, safety, candidates, facts, 3, budget)
      == suggest(system, safety, candidates, facts, 3, budget)
  }
}
