// Checks systems that are large in each way: many states, many statements and a long path.
import invariants { Fields, Statement, Step, System, check }

// Accounts pass coins around a ring, so their total never changes.
data Ring { coins: [Int; 6] }

fn declare_ring(edit ring: Ring, edit fields: Fields, most: Int) {
  for at in 0..6 { fields.number(edit ring.coins[at], 0, most) }
}

fn pass_coin(ring: Ring) -> List<Step<Ring>> {
  var steps = List<Step<Ring>>()
  for from in 0..6 {
    if ring.coins[from] == 0 { continue }
    var after = ring
    after.coins[from] -= 1
    after.coins[(from + 1) % 6] += 1
    steps.push(Step { action: "{from} pays", after })
  }

  steps
}

fn total_is_not(ring: Ring, total: Int) -> Bool { ring.coins.sum() != total }
fn total_is(ring: Ring, total: Int) -> Bool { ring.coins.sum() == total }
fn has_at_most(ring: Ring, at: Int, most: Int) -> Bool { ring.coins[at] <= most }

// Each account can hold `most` coins, but the ring has one fewer.
fn proves_ring(most: Int, guesses: [Statement<Ring>]) -> Bool {
  start = Ring { coins: [most - 1, 0, 0, 0, 0, 0] }
  system = System<Ring> { fields: declare_ring(_, _, most), initial: [start], step: pass_coin }
  safety = Statement<Ring> { name: "never full", holds: has_at_most(_, 0, most - 1) }
  total = Statement<Ring> { name: "total", holds: total_is(_, most - 1) }
  report = check(system, safety, guesses + [total], 10_000_000)
  report.verdict is :proved(found) and found.statements == ["never full", "total"]
}

// Nearly every step has an effect of its own on these.
fn many_guesses(most: Int) -> List<Statement<Ring>> {
  var guesses = List<Statement<Ring>>()
  for at in 0..6 {
    for limit in 0..most {
      guesses.push(Statement { name: "{at} has at most {limit}", holds: has_at_most(_, at, limit) })
    }
  }

  for total in 0..200 {
    guesses.push(Statement { name: "not {total} in all", holds: total_is_not(_, total) })
  }

  guesses
}

fn declare_count(edit n: Int, edit fields: Fields) { fields.number(edit n, 0, 1 << 60) }
fn count_up(n: Int) -> List<Step<Int>> { [Step { action: "count", after: n + 1 }] }
fn is_below(n: Int, limit: Int) -> Bool { n < limit }

// The domain is far too large to finish, but the claim can still be refuted.
fn finds_long_path() -> Bool {
  system = System<Int> { fields: declare_count, initial: [0], step: count_up }
  safety = Statement<Int> { name: "below a million", holds: is_below(_, 1_000_000) }
  report = check(system, safety, [], 3_000_000)
  report.verdict is :refuted(path) and path.steps.size == 1_000_000
}

fn timed<E>(title: Str, passes: fn() -> Bool fails E) {
  start = Clock.monotonic()
  if not passes() { panic("wrong verdict for {title}") }
  Console.print("{title}: {Clock.monotonic() - start}")
}

fn main() {
  timed("1,000,000 states", () => proves_ring(9, []))
  timed("117,649 states and 238 statements", () => proves_ring(6, many_guesses(6)))
  timed("a path of 1,000,000 steps", finds_long_path)
}
