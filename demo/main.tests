import invariants { Fact, Width }
import system { FakeLog, FakeStdout }
import /tests/guessing { Puzzle }

test "Peterson's lock is proved once the stronger statements are added" {
  var stdout = FakeStdout.new()
  code = with Console = edit stdout, Log = FakeLog.new() { main() }
  expect code == 0

  expect stdout.out.utf8_lossy() == """
    Not proved: a stronger statement is needed.
    Examined 128 of 128 states and 240 steps.

    Invariants:
      P0's flag is down if idle
      P0's flag is up unless idle
      P1's flag is down if idle
      P1's flag is up unless idle

    Dropped:
      at most one is inside (round 1)
        from an unreachable state:
          Lock \{ phase: [waiting, inside], flag: [true, true], turn: 0 }  before
          Lock \{ phase: [inside, inside], flag: [true, true], turn: 0 }  after P0 enters
      P0 has the turn if inside (round 1)
        reachable in 3 steps:
          Lock \{ phase: [idle, idle], flag: [false, false], turn: 0 }  at the start
          Lock \{ phase: [asking, idle], flag: [true, false], turn: 0 }  after P0 raises its flag
          Lock \{ phase: [waiting, idle], flag: [true, false], turn: 1 }  after P0 gives up the turn
          Lock \{ phase: [inside, idle], flag: [true, false], turn: 1 }  after P0 enters

    --- With two stronger statements ---

    Proved: the claim is true in every reachable state.
    Examined 128 of 128 states and 240 steps.

    The proof:
      at most one is inside
        needs P0 has the turn if inside while the other waits
        needs P0's flag is up unless idle
        needs P1 has the turn if inside while the other waits
        needs P1's flag is up unless idle
      P0 has the turn if inside while the other waits
        needs P1's flag is up unless idle
      P0's flag is up unless idle
      P1 has the turn if inside while the other waits
        needs P0's flag is up unless idle
      P1's flag is up unless idle

    Other invariants:
      P0's flag is down if idle
      P1's flag is down if idle

    Dropped:
      P0 has the turn if inside (round 1)
        reachable in 3 steps:
          Lock \{ phase: [idle, idle], flag: [false, false], turn: 0 }  at the start
          Lock \{ phase: [asking, idle], flag: [true, false], turn: 0 }  after P0 raises its flag
          Lock \{ phase: [waiting, idle], flag: [true, false], turn: 1 }  after P0 gives up the turn
          Lock \{ phase: [inside, idle], flag: [true, false], turn: 1 }  after P0 enters

    """
}

fn is_in_phase(lock: Lock, me: Int, phase: Phase) -> Bool { lock.phase[me] == phase }
fn has_flag_up(lock: Lock, me: Int) -> Bool { lock.flag[me] }
fn is_first_turn(lock: Lock) -> Bool { lock.turn == 0 }

fn puzzle() -> Puzzle<Lock> {
  var facts: List<Fact<Lock>> = [Fact { name: "turn is 0", holds: is_first_turn }]
  for me in 0..2 {
    facts.push(Fact { name: "P{me}'s flag is up", holds: has_flag_up(_, me) })
    for phase in Phase.all {
      facts.push(Fact { name: "P{me} is {phase.name}", holds: is_in_phase(_, me, phase) })
    }
  }

  start = Lock { phase: [:idle, :idle], flag: [false, false], turn: 0 }
  Puzzle {
    system: System { fields: declare, initial: [start], step: steps },
    safety: Statement { name: "at most one is inside", holds: is_exclusive },
    facts,
  }
}

fn has_a_turn(lock: Lock) -> Bool { 0 <= lock.turn <= 1 }

test "a test that every state passes changes neither of the demo's reports" {
  var candidates: List<Statement<Lock>> = [
    Statement { name: "P0 has the turn if inside", holds: has_turn(_, 0) },
  ]
  for me in 0..2 {
    candidates.push(Statement { name: "P{me}'s flag is up unless idle", holds: is_flag_up(_, me) })
    candidates.push(Statement { name: "P{me}'s flag is down if idle", holds: is_flag_down(_, me) })
  }

  for me in 0..each(0, 2) {
    name = "P{me} has the turn if inside while the other waits"
    candidates.push(Statement { name, holds: has_contested_turn(_, me) })
  }

  plain = puzzle()
  report =
    check(System { ..plain.system, makes_sense: has_a_turn }, plain.safety, candidates, 1_000)
  expect report == check(plain.system, plain.safety, candidates, 1_000)

  var stdout = FakeStdout.new()
  _ = with Console = edit stdout, Log = FakeLog.new() { main() }
  expect stdout.out.utf8_lossy().contains("{report}\n") and not "{report}".contains("Skipped")
}

test "guesses of two facts can't prove Peterson's lock" {
  expect puzzle().audited(2).outcome is :stuck(found) and found.lookalike is none
}

test "guesses of three facts prove Peterson's lock, even if four are allowed" {
  set_time_limit(120s)
  answer = puzzle().audited(Width(each(3, 4)))
  expect answer.report.verdict is :proved(_)
  expect answer.report.coverage.states == 128 and answer.report.coverage.steps == 240
  expect answer.suggestions().map(each => each.name) == [
    "(P0 is idle) or (P0's flag is up)",
    "(P1 is idle) or (P1's flag is up)",
    "not (P0 is inside) or not (P1 is waiting) or (turn is 0)",
    "not (P0 is waiting) or not (P1 is inside) or not (turn is 0)",
  ]
}
