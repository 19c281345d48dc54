// Audits the answers of `suggest` on random systems of 32 states, each of which is five bits.
import invariants { Answer, Fact, Fields, Statement, Step, System, Width }
import random
import ./guessing { Puzzle }

const outside = 32

fn declare(edit n: Int, edit fields: Fields) { fields.number(edit n, 0, outside - 1) }

// This and `is_among` panic if they're asked about a state outside the domain.
fn steps_from(n: Int, targets: [List<Int>]) -> List<Step<Int>> {
  targets[n].map(after => Step { action: "to {after}", after })
}

fn is_among(n: Int, states: [Int]) -> Bool {
  require 0 <= n < outside

  states.has(n)
}

fn states_where(is_wanted: fn(Int) -> Bool) -> List<Int> {
  List.filled_by(outside, n => n).filter(is_wanted)
}

fn among(name: Str, states: [Int]) -> Statement<Int> {
  Statement { name, holds: is_among(_, states) }
}

fn pick(edit rng: random.Rng, states: [Int]) -> Int { states[rng.below(states.size)] }

// The good states are those that avoid a few patterns of bits, so some guesses describe them. Runs
// mostly stay among those, and steps from the others can go anywhere.
fn random_puzzle(edit rng: random.Rng) -> Puzzle<Int> {
  patterns = List.filled_by(1 + rng.below(3), _ => {
    mask = 1 + rng.below(outside - 1)
    (mask, (rng.below(outside) & mask) | (mask & -mask))
  })

  good = states_where(n => patterns.all(((mask, bits)) => n & mask != bits))
  bad = states_where(n => not good.has(n))
  busyness = 2 + rng.below(4)
  targets = List.filled_by(outside, n => List.filled_by(rng.below(busyness), _ => {
    if good.has(n) and rng.below(200) > 0 { pick(edit rng, good) } else { rng.below(outside + 1) }
  }))

  var facts = List.filled_by(5 - rng.below(5) / 4, bit => {
    among("bit {bit}", states_where(n => (n >> bit) % 2 == 1))
  })

  if rng.below(3) == 0 {
    facts.push(among("any", states_where(_ => rng.below(2) == 0)))
  }

  candidates = List.filled_by(rng.below(4), at => {
    left_out = List.filled_by(1 + rng.below(6), _ => pick(edit rng, bad))
    among("candidate {at}", states_where(n => not left_out.has(n) and rng.below(100) > 0))
  })

  unsafe = pick(edit rng, bad)
  initial = List.filled_by(1 + rng.below(3), _ => pick(edit rng, good))
  Puzzle {
    system: System { fields: declare, initial, step: steps_from(_, targets) },
    safety: among("safe", states_where(n => n != unsafe)),
    candidates,
    facts,
    budget: if rng.below(10) == 0 { rng.below(80) } else { 1_000 },
  }
}

fn summary(answer: Answer<Int>) -> Text {
  match answer.outcome {
    :suggested(all) => "width {all.map(each => each.name.count("(")).max() else 0}"
    :none_needed => "none needed"
    :run_fails => "a run fails"
    :out_of_budget => "out of budget"
    :stuck(found) => {
      failure = if found.step.after == outside { "leaves" } else { "breaks" }
      "{failure} {if found.lookalike is none { "without" } else { "with" }} a lookalike"
    }
  }
}

test "random systems get the right answer, and between them give every kind" {
  set_time_limit(120s)
  var rng = random.new(1), kinds = Set<Text>()
  for _ in 0..2000 {
    kinds.add(summary(random_puzzle(edit rng).audited(Width(1 + rng.below(4)))))
  }

  expect kinds.keys().sorted() == [
    "a run fails",
    "breaks with a lookalike",
    "breaks without a lookalike",
    "leaves with a lookalike",
    "leaves without a lookalike",
    "none needed",
    "out of budget",
    "width 1",
    "width 2",
    "width 3",
    "width 4",
  ]
}
