// Asks for suggestions where runs reveal little, so that guesses fall one at a time.
import invariants { Answer, Fact, Fields, Statement, Step, System, suggest }
import /tests/faults { Fault, ensure }
import /tests/timing { ensure_keeps_up, timed }

const budget = 100_000

data Watch { min: Int = 0, sec: Int = 0, is_due: Bool = true }

fn declare(edit watch: Watch, edit fields: Fields, last: Watch) {
  fields.number(edit watch.min, 0, last.min)
  fields.number(edit watch.sec, 0, last.sec)
  fields.flag(edit watch.is_due)
}

fn is_due(watch: Watch) -> Bool { watch.is_due }
fn is_any(_watch: Watch) -> Bool { true }
fn is_before(watch: Watch, last: Watch) -> Bool { watch.min != last.min or watch.sec != last.sec }

fn tick(watch: Watch, size: Int) -> List<Step<Watch>> {
  if not watch.is_due { return [] }
  time = watch.min * size + watch.sec + 1
  after = Watch { min: time / size % size, sec: time % size, is_due: false }
  [Step { action: "tick", after }]
}

// A state is ruled out by one guess or candidate, or by many, which fall in either order of names.
type Shape = equal | below | below_reversed

fn has_shape(watch: Watch, is_min: Bool, shape: Shape, k: Int, size: Int) -> Bool {
  value = if is_min { watch.min } else { watch.sec }
  match shape {
    :equal => value == k
    :below => value < k
    :below_reversed => value < size - k
  }
}

fn facts_about(is_min: Bool, shape: Shape, size: Int) -> List<Fact<Watch>> {
  List.filled_by(size, k => Fact<Watch> {
    name: "{if is_min { "min" } else { "sec" }} is {shape.name} {k.zero_pad(4)}",
    holds: has_shape(_, is_min, shape, k, size),
  })
}

fn clock_facts(size: Int, shape: Shape = :equal) -> List<Fact<Watch>> {
  facts_about(true, shape, size) + facts_about(false, shape, size)
}

// No guess can rule out the last tick, whatever the candidates.
fn sticks_soon(title: Str, size: Int, candidates: [Statement<Watch>], facts: [Fact<Watch>]) {
  last = Watch { min: size - 1, sec: size - 1, is_due: false }
  system = System<Watch> { fields: declare(_, _, last), initial: [Watch {}], step: tick(_, size) }
  safety = Statement<Watch> { name: "never the last time", holds: is_before(_, last) }
  answer = timed(title, () => suggest(system, safety, candidates, facts, 2, budget), limit: 10s)
  :stuck(found) = answer.outcome else fail Fault { what: "{title} isn't stuck" }
  ensure(found.step.before == Watch { min: size - 1, sec: size - 2 }, "{title}: the step's start")
  ensure(found.step.after == last and found.lookalike is none, "{title}: the step's end")
}

// Only the seconds count here, and nothing leads to the last but one.
fn creep(watch: Watch, last: Int) -> List<Step<Watch>> {
  if watch.sec == last - 1 {
    return [Step { action: "finish", after: Watch { ..watch, sec: last } }]
  }

  if not watch.is_due or watch.sec >= last - 2 { return [] }
  [Step { action: "creep", after: Watch { sec: watch.sec + 1, is_due: false } }]
}

fn creeping(last: Int, facts: [Fact<Watch>], candidates: [Statement<Watch>] = []) -> Answer<Watch> {
  end = Watch { sec: last }
  system = System<Watch> { fields: declare(_, _, end), initial: [Watch {}], step: creep(_, last) }
  safety = Statement<Watch> { name: "never the end", holds: is_before(_, end) }
  others = [Fact<Watch> { name: "due", holds: is_due }, Fact<Watch> { name: "any", holds: is_any }]
  suggest(system, safety, candidates, others + facts, 1, budget)
}

fn suggest_one(last: Int) {
  names = creeping(last, facts_about(false, :equal, last + 1)).suggestions().map(each => each.name)
  ensure(names == ["not (sec is equal {(last - 1).zero_pad(4)})"], "the one suggestion")
}

// Returns how many of the answers were true.
fn ask_everything(last: Int, facts: [Fact<Watch>]) -> Int {
  List
    .filled_by(2 * (last + 1), n => Watch { sec: n / 2, is_due: n % 2 == 1 })
    .sum(watch => facts.count(fact => fact.holds(watch)))
}

// At width 1, asking each fact about each state is in proportion to the guesses times the states.
fn time_against_asking(shape: Shape, are_candidates: Bool) {
  last = 2_000
  facts = facts_about(false, shape, last + 1)
  candidates = facts.filter(_ => are_candidates)
  ensure_keeps_up(
    "{shape.name}, with {candidates.size} candidates",
    40,
    () => ensure(ask_everything(last, facts + candidates) > 0, "the facts are never true"),
    () => ensure(creeping(last, facts, candidates).report.verdict is :proved(_), "the proof"),
  )
}

fn main() {
  for shape in Shape.all {
    for are_candidates in [false, true] { time_against_asking(shape, are_candidates) }
  }

  due = Statement<Watch> { name: "due", holds: is_due }
  sticks_soon("no candidate", 150, [], clock_facts(150))
  sticks_soon("a wrong candidate", 150, [due], clock_facts(150))
  sticks_soon("facts about ranges", 100, [due], clock_facts(100, :below))

  // Three doublings make 64 times the guesses by states. Both sides then take about as long, so a
  // busy machine slows them alike.
  ensure_keeps_up(
    "4,000 values",
    2,
    () => {
      for _ in 0..64 { suggest_one(500) }
    },
    () => suggest_one(4_000),
  )
}
