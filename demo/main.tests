import system { FakeLog, FakeStdout }

test "Peterson's lock is proved once the stronger statements are added" {
  var stdout = FakeStdout.new()
  code = with Console = edit stdout, Log = FakeLog.new() { main() }
  expect code == 0

  expect stdout.out.utf8_lossy() == """
    Not proved: a stronger statement is needed.
    Examined 128 of 128 states and 240 steps.

    Invariants:
      P0's flag is down if idle
      P0's flag is up unless idle
      P1's flag is down if idle
      P1's flag is up unless idle

    Dropped:
      at most one is inside (round 1)
        from an unreachable state:
          Lock \{ phase: [waiting, inside], flag: [true, true], turn: 0 }  before
          Lock \{ phase: [inside, inside], flag: [true, true], turn: 0 }  after P0 enters
      P0 has the turn if inside (round 1)
        reachable in 3 steps:
          Lock \{ phase: [idle, idle], flag: [false, false], turn: 0 }  at the start
          Lock \{ phase: [asking, idle], flag: [true, false], turn: 0 }  after P0 raises its flag
          Lock \{ phase: [waiting, idle], flag: [true, false], turn: 1 }  after P0 gives up the turn
          Lock \{ phase: [inside, idle], flag: [true, false], turn: 1 }  after P0 enters

    --- With two stronger statements ---

    Proved: the claim is true in every reachable state.
    Examined 128 of 128 states and 240 steps.

    The proof:
      at most one is inside
        needs P0 has the turn if inside while the other waits
        needs P0's flag is up unless idle
        needs P1 has the turn if inside while the other waits
        needs P1's flag is up unless idle
      P0 has the turn if inside while the other waits
        needs P1's flag is up unless idle
      P0's flag is up unless idle
      P1 has the turn if inside while the other waits
        needs P0's flag is up unless idle
      P1's flag is up unless idle

    Other invariants:
      P0's flag is down if idle
      P1's flag is down if idle

    Dropped:
      P0 has the turn if inside (round 1)
        reachable in 3 steps:
          Lock \{ phase: [idle, idle], flag: [false, false], turn: 0 }  at the start
          Lock \{ phase: [asking, idle], flag: [true, false], turn: 0 }  after P0 raises its flag
          Lock \{ phase: [waiting, idle], flag: [true, false], turn: 1 }  after P0 gives up the turn
          Lock \{ phase: [inside, idle], flag: [true, false], turn: 1 }  after P0 enters

    """
}
