// Asks for suggestions at the greatest width, where there are many facts, states or suggestions.
import invariants { Fact, Fields, Outcome, Statement, Step, System, suggest }
import splitmix
import /tests/faults { Fault, ensure }
import /tests/timing { timed }

fn declare(edit n: Int, edit fields: Fields, size: Int) { fields.number(edit n, 0, size - 1) }

// The even numbers are reachable. From the odd ones, only `first` and those above it take a step.
fn add_two(n: Int, size: Int, first: Int) -> List<Step<Int>> {
  [Step<Int> { action: "add two", after: (n + 2) % size }].filter(_ => n % 2 == 0 or n >= first)
}

fn differs(n: Int, other: Int) -> Bool { n != other }

type Test = equals | below | has_bit | noise

fn passes(n: Int, kind: Test, k: Int) -> Bool {
  match kind {
    :equals => n == k
    :below => n < k
    :has_bit => (n >> (k + 1)) % 2 == 1
    :noise => splitmix.mix(u64(n * 1_000 + k)) % 2 == 1
  }
}

// The claim is that the counter never reaches its last number.
fn outcome(size: Int, first: Int, kind: Test, count: Int) -> Outcome<Int> {
  system = System<Int> { fields: declare(_, _, size), initial: [0], step: add_two(_, size, first) }
  safety = Statement<Int> { name: "never last", holds: differs(_, size - 1) }
  facts = List.filled_by(count, k => Fact<Int> { name: "{k}", holds: passes(_, kind, k) })

  title = "{size} states, {count} facts ({kind.name})"
  timed(title, () => suggest(system, safety, [], facts, 4, 2 * size)).outcome
}

fn suggests(found: Outcome<Int>, names: [Text]) -> Bool {
  found is :suggested(all) and all.map(each => each.name) == names.sorted()
}

// Its name has the facts in the order of their names, which isn't that of their numbers.
fn below_or_above(n: Int) -> Text {
  (below, above) = ("({n})", "not ({n + 1})")
  if "{n}" < "{n + 1}" { "{below} or {above}" } else { "{above} or {below}" }
}

fn main() {
  odd = List.filled_by(499, n => 2 * n + 1)
  ensure(suggests(outcome(1_000, 0, :equals, 1_000), odd.map(n => "not ({n})")), "equals")
  ensure(suggests(outcome(400, 0, :below, 400), odd[..199].map(below_or_above)), "below")

  // No fact is about the lowest bit, so the lookalike is the number just below.
  size = 1 << 20
  :stuck(far) = outcome(size, 0, :has_bit, 19) else fail Fault { what: "the bits aren't stuck" }
  ensure(far.step.before == size - 3, "the far step")
  ensure(far.lookalike is some(path) and path.steps.size == size / 2 - 2, "the far lookalike")

  // These facts tell every state from every other, but any four of them can go any way.
  :stuck(noisy) = outcome(2_000, 1_997, :noise, 50)
    else fail Fault { what: "the noise isn't stuck" }
  ensure(noisy.step.before == 1_997 and noisy.lookalike is none, "the noisy step")
}
