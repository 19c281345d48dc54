// A proof that needs many statements takes about as long to find as one that needs few.
import invariants { Fact, Fields, Report, Statement, Step, System, check, suggest }
import random
import /tests/faults { Fault, ensure }
import /tests/timing { ensure_keeps_up, timed }

const budget = 10_000_000

data Counters { a: Int = 0, b: Int = 0, total: Int = 0 }

fn declare_pair(edit counters: Counters, edit fields: Fields, size: Int) {
  fields.number(edit counters.a, 0, size - 1)
  fields.number(edit counters.b, 0, size - 1)
}

fn add_to_both(counters: Counters, size: Int) -> List<Step<Counters>> {
  after = Counters { a: (counters.a + 1) % size, b: (counters.b + 1) % size }
  [Step { action: "add to both", after }]
}

fn b_follows(counters: Counters, k: Int) -> Bool { counters.a < k or counters.b >= k }
fn a_follows(counters: Counters, k: Int) -> Bool { counters.b < k or counters.a >= k }
fn are_equal(counters: Counters) -> Bool { counters.a == counters.b }
fn avoids(counters: Counters, other: Counters) -> Bool { counters != other }

// Each of these needs the one before it, all the way round.
fn ladder(size: Int) -> List<Statement<Counters>> {
  List.filled_by(size - 1, at => at + 1).flat_map(k => [
    Statement<Counters> { name: "if a >= {k}, b >= {k}", holds: b_follows(_, k) },
    Statement<Counters> { name: "if b >= {k}, a >= {k}", holds: a_follows(_, k) },
  ])
}

// Statements are tried by name, so that may be with the ladder, against it or neither.
type Naming = upward | downward | shuffled

// The copies of a statement can stand in for each other, and have neighboring names unless
// shuffled.
fn renamed(
  statements: [Statement<Counters>],
  naming: Naming,
  copies: Int,
) -> List<Statement<Counters>> {
  var all = statements.flat_map(each => List.filled(copies, each)), rng = random.new(1)
  match naming {
    :upward => {}
    :downward => all.reverse()
    :shuffled => rng.shuffle(edit all)
  }

  for at, edit each in all { each.name = at.zero_pad(4) }
  all
}

fn proof_size(report: Report<Counters>) -> Int {
  :proved(found) = report.verdict else fail Fault { what: "it isn't proved" }
  found.statements.size
}

// The weak claim needs the whole ladder, and the strong one needs none of it.
fn time_ladder(title: Str, size: Int, candidates: [Statement<Counters>]) {
  system = System<Counters> {
    fields: declare_pair(_, _, size),
    initial: [Counters {}],
    step: add_to_both(_, size),
  }

  strong = Statement<Counters> { name: "equal", holds: are_equal }
  weak = Statement<Counters> { name: "never far apart", holds: avoids(_, Counters { b: size - 1 }) }
  ensure_keeps_up(
    title,
    2,
    () => {
      ensure(proof_size(check(system, strong, candidates, budget)) == 1, "the strong claim's proof")
    },
    () => {
      report = check(system, weak, candidates, budget)
      ensure(proof_size(report) == 2 * size - 1, "the weak claim's proof")
      ensure(report.coverage.states == size * size, "the states")
      ensure(report.coverage.steps == size * size, "the steps")
    },
  )
}

fn declare_sum(edit counters: Counters, edit fields: Fields, size: Int) {
  declare_pair(edit counters, edit fields, size)
  fields.number(edit counters.total, 0, size - 1)
}

fn add_to_one(counters: Counters, size: Int) -> List<Step<Counters>> {
  total = (counters.total + 1) % size
  [
    Step { action: "add to a", after: Counters { ..counters, a: (counters.a + 1) % size, total } },
    Step { action: "add to b", after: Counters { ..counters, b: (counters.b + 1) % size, total } },
  ]
}

fn a_is(counters: Counters, k: Int) -> Bool { counters.a == k }
fn b_is(counters: Counters, k: Int) -> Bool { counters.b == k }
fn total_is(counters: Counters, k: Int) -> Bool { counters.total == k }

// There has to be a suggestion for each pair of values of a and b.
fn suggest_sums(size: Int) {
  system = System<Counters> {
    fields: declare_sum(_, _, size),
    initial: [Counters {}],
    step: add_to_one(_, size),
  }

  safety = Statement<Counters> { name: "never 1 alone", holds: avoids(_, Counters { total: 1 }) }
  facts = List.filled_by(size, k => k).flat_map(k => [
    Fact<Counters> { name: "a is {k}", holds: a_is(_, k) },
    Fact<Counters> { name: "b is {k}", holds: b_is(_, k) },
    Fact<Counters> { name: "total is {k}", holds: total_is(_, k) },
  ])

  answer = timed("the sums", () => suggest(system, safety, [], facts, 3, budget), limit: 60s)
  Console.print("  {answer.suggestions().size} suggestions")
  ensure(answer.outcome is :suggested(_) and answer.report.verdict is :proved(_), "the sums' proof")
  ensure(answer.report.coverage.states == size * size * size, "the sums' states")
  ensure(answer.report.coverage.steps == 2 * size * size * size, "the sums' steps")
}

fn main() {
  for naming in Naming.all {
    for copies in 1..=2 {
      title = "{naming.name}, {copies.with_noun("copy", "copies")}"
      time_ladder(title, 200, renamed(ladder(200), naming, copies))
    }
  }

  time_ladder("600 values", 600, ladder(600))
  suggest_sums(40)
}
