// Audits an answer of `suggest` the slow way: it writes out every guess as a candidate, and hands
// them all to the ordinary check. It uses none of the search's code.
import invariants { Answer, Fact, Report, Statement, StickingStep, System, Width, check, suggest }
import ./faults { ensure }
import ./plain { is_run }

pub data Puzzle<State> {
  system: System<State>,
  safety: Statement<State>,
  candidates: List<Statement<State>> = [],
  facts: List<Fact<State>>,
  budget: Int = 1_000,
}

data Part<State> { fact: Fact<State>, is_negated: Bool }

fn any_holds<State: Owned>(state: State, parts: [Part<State>]) -> Bool {
  parts.any(part => part.fact.holds(state) != part.is_negated)
}

fn statement_of<State: Owned + Copy>(parts: [Part<State>]) -> Statement<State> {
  words = parts.map(part => "{if part.is_negated { "not " } else { "" }}({part.fact.name})")
  Statement { name: words.join(" or "), holds: any_holds(_, parts) }
}

fn Puzzle.guesses<State: Owned + Copy>(self, width: Int) -> List<List<Part<State>>> {
  var all: List<List<Part<State>>> = [[]]
  for fact in @facts.sorted_by(each => each.name[..]) {
    for parts in all.filter(each => each.size < width) {
      for is_negated in [false, true] { all.push(parts + [Part { fact, is_negated }]) }
    }
  }

  all[1..]
}

fn Puzzle.check_with<State: Owned + Copy + Key>(self, extra: [Statement<State>]) -> Report<State> {
  check(@system, @safety, @candidates + extra, @budget)
}

fn Puzzle.is_proved_with<State: Owned + Copy + Key>(self, extra: [Statement<State>]) -> Bool {
  @check_with(extra).verdict is :proved(_)
}

fn Puzzle.statements<State: Owned + Copy>(self, width: Int) -> List<Statement<State>> {
  @guesses(width).map(parts => statement_of(parts))
}

// Returns the fewest steps to such a state. Every run has to stay in the domain.
fn Puzzle.distance_to<State: Owned + Copy + Key>(self, is_goal: fn(State) -> Bool) -> Int? {
  var seen = Set<State>(), nearest = copy @system.initial, distance = 0
  while not nearest.is_empty() {
    if nearest.any(is_goal) { return distance }
    nearest = nearest
      .filter(state => seen.add(state))
      .flat_map(state => @system.step(state).map(step => step.after))
    distance += 1
  }

  none
}

// Asks for suggestions, and returns the answer if it's right.
pub fn Puzzle.audited<State: Owned + Copy + Key>(self, width: Width) -> Answer<State> {
  answer = suggest(@system, @safety, @candidates, @facts, width, @budget)
  backward = suggest(@system, @safety, @candidates.reversed(), @facts.reversed(), width, @budget)
  ensure(answer == backward, "the order matters")
  ensure(answer.report == @check_with(answer.suggestions()), "the report")

  verdict = answer.report.verdict
  does_run_fail = verdict is :refuted(_) or answer.report.escape is some(:reachable(_))
  ensure((answer.outcome is :run_fails) == does_run_fail, "whether a run fails")
  ensure((answer.outcome is :none_needed) == @is_proved_with([]), "whether any are needed")
  ensure(
    (answer.outcome is :out_of_budget) == not (does_run_fail or answer.report.coverage.is_complete),
    "whether the budget ran out",
  )

  ensure((verdict is :proved(_)) == @is_proved_with(@statements(width)), "whether it's proved")
  if answer.outcome is :suggested(statements) { @audit_suggestions(statements, width) }
  if answer.outcome is :stuck(found) { @audit_sticking_step(found, width) }
  answer
}

fn Puzzle.audit_suggestions<State: Owned + Copy + Key>(
  self,
  suggestions: [Statement<State>],
  width: Int,
) {
  ensure(suggestions.map(each => each.name).is_sorted(), "the suggestions aren't sorted")
  ensure(@is_proved_with(suggestions), "the suggestions aren't enough")

  all = @guesses(width)
  chosen = suggestions.map(suggestion => {
    all.first_where(parts => statement_of(parts).name == suggestion.name)
      else panic("no guess is named {suggestion.name}")
  })

  widest = chosen.map(parts => parts.size).max() else panic("there are no suggestions")
  ensure(not @is_proved_with(@statements(widest - 1)), "narrower guesses would do")

  // Each name has to say what its statement tests, or these reports would differ.
  ensure(@check_with(chosen.map(parts => statement_of(parts))) == @check_with(suggestions), "names")

  for at, parts in chosen {
    name = suggestions[at].name
    ensure(@distance_to(state => not suggestions[at].holds(state)) is none, "a run breaks {name}")
    (earlier, later) = (suggestions[..at], suggestions[at + 1..])
    ensure(not @is_proved_with(earlier + later), "{name} isn't needed")
    for lost in 0..parts.size {
      shorter = Statement { ..statement_of(parts[..lost] + parts[lost + 1..]), name }
      ensure(not @is_proved_with(earlier + [shorter] + later), "{name} has a fact to spare")
    }
  }
}

fn Puzzle.audit_sticking_step<State: Owned + Copy + Key>(
  self,
  found: StickingStep<State>,
  width: Int,
) {
  (before, after) = (found.step.before, found.step.after)
  is_real =
    @system.step(before).any(step => step.action == found.step.action and step.after == after)
  ensure(is_real and @is_inside(before) and @safety.holds(before), "the step isn't a real one")
  ensure(not @is_inside(after) or not @safety.holds(after), "the step breaks nothing")

  guesses = @statements(width)
  survivors = Set.of(@check_with(guesses).survivors.names())
  for each in @candidates + guesses {
    ensure(each.holds(before) or not survivors.has(each.name), "{each.name} rules the step out")
  }

  ensure(found.can_widen == (@guesses(4).size > guesses.size), "whether it can be widened")
  distance = @distance_to(state => @agree(state, before))
  ensure(found.lookalike.map(path => Int(path.steps.size)) == distance, "the lookalike's distance")
  if found.lookalike is some(path) {
    ensure(is_run(@system, path) and @agree(path.end(), before), "the lookalike's path")
  }
}

fn Puzzle.agree<State: Owned>(self, a: State, b: State) -> Bool {
  @facts.all(fact => fact.holds(a) == fact.holds(b))
}

fn Puzzle.is_inside<State: Owned + Copy + Key>(self, state: State) -> Bool {
  system = System { ..@system, initial: @system.initial + [state] }
  _ = check(system, @safety, [], 0) catch :initial_outside_domain(_) { return false }
  true
}
