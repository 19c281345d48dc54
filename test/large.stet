// Checks systems that are large in each way: many states, many statements and a long path. Every
// part of each report is audited.
import invariants { Coverage, Fields, Report, Statement, Step, System, check }
import /tests/faults { ensure }
import /tests/plain { Model }
import /tests/timing { timed }

const budget = 10_000_000

// Accounts pass coins around a ring, so their total never changes.
data Ring { coins: [Int; 6] }

fn declare_ring(edit ring: Ring, edit fields: Fields, most: Int) {
  for at in 0..6 { fields.number(edit ring.coins[at], 0, most) }
}

fn all_rings(most: Int) -> List<Ring> {
  var rings: List<Ring> = [Ring { coins: [0; 6] }]
  for at in 0..6 {
    rings = rings.flat_map(ring => List.filled_by(most + 1, coins => {
      var each = ring
      each.coins[at] = coins
      each
    }))
  }

  rings
}

// A faulty ring has one more step, which makes a coin out of nothing.
fn pass_coin(ring: Ring, faulty: Ring?) -> List<Step<Ring>> {
  var steps = List<Step<Ring>>()
  for from in 0..6 {
    if ring.coins[from] == 0 { continue }
    var after = ring
    after.coins[from] -= 1
    after.coins[(from + 1) % 6] += 1
    steps.push(Step { action: "{from} pays", after })
  }

  if ring == faulty {
    var after = ring
    after.coins[0] += 1
    steps.push(Step { action: "0 forges", after })
  }

  steps
}

fn total_is_not(ring: Ring, total: Int) -> Bool { ring.coins.sum() != total }
fn total_is(ring: Ring, total: Int) -> Bool { ring.coins.sum() == total }
fn has_at_most(ring: Ring, at: Int, most: Int) -> Bool { ring.coins[at] <= most }

// Each account can hold `most` coins, but the ring has one fewer.
fn check_ring(
  title: Str,
  most: Int,
  candidates: [Statement<Ring>],
  faulty: Ring? = none,
  does_skip: Bool = false,
) -> Report<Ring> {
  var system = System<Ring> {
    fields: declare_ring(_, _, most),
    initial: [Ring { coins: [most - 1, 0, 0, 0, 0, 0] }],
    step: pass_coin(_, faulty),
  }

  if does_skip { system.makes_sense = total_is(_, most - 1) }
  safety = Statement<Ring> { name: "never full", holds: has_at_most(_, 0, most - 1) }
  report = timed(title, () => check(system, safety, candidates, budget))
  Model<Ring>.new(system, safety, candidates, all_rings(most)).audit(report, budget)
  report
}

fn prove_ring(title: Str, most: Int, candidates: [Statement<Ring>]) {
  total = Statement<Ring> { name: "total", holds: total_is(_, most - 1) }
  report = check_ring(title, most, candidates + [total])
  ensure(report.verdict is :proved(found) and found.statements == ["never full", "total"], title)
}

// Only 1,287 states have eight coins.
fn prove_ring_by_skipping(title: Str) {
  report = check_ring(title, 9, [], does_skip: true)
  ensure(report.verdict is :proved(_) and report.coverage.skipped == 998_713, title)
}

// The fault is in the last state but one, far from any run. It's the only step that changes the
// total, so "not 36 in all" only needs "not 35 in all" if that one step is logged.
fn find_lone_step(title: Str) {
  faulty = Ring { coins: [5, 6, 6, 6, 6, 6] }
  report = check_ring(title, 6, many_candidates(6), faulty)
  ensure(
    report.survivors is :invariants(all)
      and all.first_where(each => each.name == "not 36 in all") is some(last)
      and last.supports.map(support => support.example.before) == [faulty],
    title,
  )
}

// Nearly every step has an effect of its own on these.
fn many_candidates(most: Int) -> List<Statement<Ring>> {
  var candidates = List<Statement<Ring>>()
  for at in 0..6 {
    for limit in 0..most {
      candidates.push(Statement {
        name: "{at} has at most {limit}",
        holds: has_at_most(_, at, limit),
      })
    }
  }

  for total in 0..200 {
    candidates.push(Statement { name: "not {total} in all", holds: total_is_not(_, total) })
  }

  candidates
}

fn declare_count(edit n: Int, edit fields: Fields) { fields.number(edit n, 0, 1 << 60) }
fn count_up(n: Int) -> List<Step<Int>> { [Step { action: "count", after: n + 1 }] }
fn is_below(n: Int, limit: Int) -> Bool { n < limit }

// The domain is far too large to finish, but the claim can still be refuted.
fn find_long_path(title: Str) {
  system = System<Int> { fields: declare_count, initial: [0], step: count_up }
  safety = Statement<Int> { name: "below a million", holds: is_below(_, 1_000_000) }
  report = timed(title, () => check(system, safety, [], 3_000_000))
  ensure(
    report.verdict is :refuted(path)
      and path.start == 0
      and path.steps == List.filled_by(1_000_000, n => Step { action: "count", after: n + 1 })
      and report.coverage == Coverage {
        states: 1_500_000,
        steps: 1_500_000,
        domain_size: (1 << 60) + 1,
        is_complete: false,
      },
    title,
  )
}

fn main() {
  prove_ring("1,000,000 states", 9, [])
  prove_ring_by_skipping("1,000,000 states, nearly all skipped")
  prove_ring("117,649 states and 238 statements", 6, many_candidates(6))
  find_lone_step("one faulty step among 600,000")
  find_long_path("a path of 1,000,000 steps")
}
