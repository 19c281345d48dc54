import system { FakeLog, FakeStdout }

test "Peterson's lock is proved once the stronger statements are added" {
  var stdout = FakeStdout.new()
  code = with Console = edit stdout, Log = FakeLog.new() { main() }
  expect code == 0

  printed = stdout.out.utf8_lossy()
  expect printed.starts_with("Not proved: a stronger statement is needed.\n")
  expect printed.contains("[waiting, inside], flag: [true, true], turn: 0 }  before\n")
  expect printed.contains("""
    Proved: the claim is true in every reachable state.
    Examined 128 of 128 states and 240 steps.

    The proof:
      at most one is inside
        needs P0 has the turn if inside while the other waits
        needs P0's flag is up unless idle
        needs P1 has the turn if inside while the other waits
        needs P1's flag is up unless idle
      P0 has the turn if inside while the other waits
        needs P1's flag is up unless idle
      P0's flag is up unless idle
      P1 has the turn if inside while the other waits
        needs P0's flag is up unless idle
      P1's flag is up unless idle

    Other invariants:
      P0's flag is down if idle
      P1's flag is down if idle
    """)
}
