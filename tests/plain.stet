// Audits a whole report against plain answers, for systems that are too large to try every subset
// of. It's given the fields' combinations as a list, and uses none of the package's code.
import invariants { Counterexample, Example, Proof, Report, Statement, Support, System, Trace }
import ./faults { Fault, ensure }

// A state is known by its position in the list. `to` is none for a step that leaves the domain.
data Edge { from: Size, to: Size? }

// A statement, by its position, or that the system stays in its domain.
type Goal = statement(Size) | inside

pub type Model<State: Owned + Copy + Key> {
  system: System<State>,
  names: List<Text>,
  positions: Map<State, Size>,
  edges: List<Edge> = [],

  // The combinations that make no sense. They have no position, so a step to one leaves the domain.
  skipped: List<State>,

  // Whether each statement is true in each state.
  truth: List<List<Bool>>,

  // The fewest steps to each reachable state, nearest first.
  distances: Map<Size, Int> = Map(),
}

pub fn Model.new(
  take system: System<State>,
  safety: Statement<State>,
  candidates: [Statement<State>],
  combinations: [State],
) -> Model<State> {
  states = combinations.filter(state => system.makes_sense(state))
  statements = [safety] + candidates.sorted_by(each => each.name[..])
  skipped = combinations.filter(state => not system.makes_sense(state))
  var model = Model<State> {
    system,
    names: statements.map(each => each.name),
    positions: Map(),
    skipped,
    truth: statements.map(each => states.map(state => each.holds(state))),
  }

  for position, state in states { model.positions[state] = position }
  for from, state in states {
    for step in model.system.step(state) {
      model.edges.push(Edge { from, to: model.positions.get(step.after) })
    }
  }

  var nearest = copy model.system.initial, distance = 0
  while not nearest.is_empty() {
    var next = List<State>()
    for state in nearest {
      position = model.positions.get(state) else continue
      if model.distances.has(position) { continue }
      model.distances[position] = distance
      next += model.system.step(state).map(step => step.after)
    }

    nearest = next
    distance += 1
  }

  model
}

// The budget that a complete check takes.
pub fn Model.work(self) -> Int { @positions.size + @skipped.size + @edges.size }

fn Model.number(self, name: Str) -> Size {
  @names.find_where(each => each == name) else panic("no statement is named {name}")
}

fn Model.position(self, state: State) -> Size { @positions.get(state) else panic("not a state") }
fn Model.allows(self, chosen: [Size], state: Size) -> Bool { chosen.all(n => @truth[n][state]) }

// Statements say nothing about a state outside the domain.
fn Model.fails_in(self, goal: Goal, state: Size?) -> Bool {
  match goal {
    :statement(n) => state is some(position) and not @truth[n][position]
    :inside => state is none
  }
}

fn Model.breaks(self, edge: Edge, goal: Goal) -> Bool {
  @fails_in(goal, edge.to) and not @fails_in(goal, edge.from)
}

fn Model.keeps(self, assumed: [Size], goal: Goal) -> Bool {
  not @edges.any(edge => @breaks(edge, goal) and @allows(assumed, edge.from))
}

// Returns what's left of these statements after each round, from round 0 to the last.
fn Model.rounds(self, chosen: [Size]) -> List<List<Size>> {
  var left = chosen.filter(n => @system.initial.all(state => @truth[n][@position(state)]))
  var rounds = List<List<Size>>()
  while rounds.last() != left {
    rounds.push(left)
    allowed = @edges.filter(edge => @allows(left, edge.from))
    left = left.filter(n => not allowed.any(edge => @breaks(edge, :statement(n))))
  }

  rounds
}

fn Model.largest_inductive(self, chosen: [Size]) -> List<Size> {
  @rounds(chosen).last() else panic("there's always a round 0")
}

fn Model.has_proof(self, chosen: [Size]) -> Bool {
  survivors = @largest_inductive(chosen)
  survivors.has(0) and @keeps(survivors, :inside)
}

// Returns the fewest steps from an initial state to the goal's failure.
fn Model.distance_to(self, goal: Goal) -> Int? {
  if goal is :inside {
    exits = @edges.filter(edge => edge.to is none)
    return (try exits.filter_map(edge => @distances.get(edge.from)).min()) + 1
  }

  for state, distance in @distances {
    if @fails_in(goal, state) { return distance }
  }

  none
}

pub fn Model.audit(self, report: Report<State>, budget: Int) fails Fault {
  coverage = report.coverage
  ensure(coverage.domain_size == @positions.size + @skipped.size, "the domain's size")
  ensure(coverage.states + coverage.steps == min(budget, @work()), "what was spent")
  ensure(coverage.is_complete == (budget >= @work()), "whether it's complete")
  ensure(
    coverage.states - coverage.skipped <= @positions.size and coverage.steps <= @edges.size,
    "the counts",
  )
  ensure(0 <= coverage.skipped <= @skipped.size, "the count of skipped states")

  @audit_survivors(report)
  @audit_dropped(report)
  @audit_verdict(report)
}

fn Model.audit_survivors(self, report: Report<State>) fails Fault {
  survivors = report.survivors.names().map(name => @number(name))
  largest = @largest_inductive(List.filled_by(@names.size, n => Size(n)))
  ensure(largest.all(n => survivors.has(n)), "a statement is dropped without need")
  if report.survivors is :unconfirmed(_) {
    ensure(report.domain_supports.is_empty(), "unconfirmed statements support the domain")
  }

  if not report.coverage.is_complete {
    return ensure(report.survivors is :unconfirmed(_), "confirmed, though it isn't complete")
  }

  ensure(survivors == largest, "the survivors")
  ensure((report.escape is none) == @keeps(largest, :inside), "whether a step escapes")
  ensure((report.escape is none) == (report.survivors is :invariants(_)), "whether confirmed")
  :invariants(invariants) = report.survivors else return
  @audit_supports(report.domain_supports, :inside, report.survivors.names())
  for each in invariants {
    goal = Goal.statement(@number(each.name))
    ensure(@distance_to(goal) is none, "a run breaks {each.name}")
    eligible = if report.verdict is :proved(found) and found.statements.has(each.name) {
      found.statements
    } else {
      report.survivors.names()
    }

    @audit_supports(each.supports, goal, eligible)
  }
}

fn Model.audit_supports(self, supports: [Support<State>], goal: Goal, eligible: [Text])
    fails Fault {
  supporting = supports.map(support => @number(support.name))
  ensure(@keeps(supporting, goal), "the supports of {goal} aren't enough")
  for at, support in supports {
    ensure(eligible.has(support.name), "{support.name} may not support {goal}")
    @audit_example(support.example, goal, supporting[..at] + supporting[at + 1..])
  }
}

fn Model.audit_example(self, example: Example<State>, goal: Goal, assumed: [Size]) fails Fault {
  is_real = @system.step(example.before)
    .any(step => step.action == example.action and step.after == example.after)
  edge = Edge { from: @position(example.before), to: @positions.get(example.after) }
  ensure(is_real and @breaks(edge, goal), "the example isn't a step that breaks {goal}")
  ensure(@allows(assumed, edge.from), "the example for {goal} is ruled out")
}

fn Model.audit_dropped(self, report: Report<State>) fails Fault {
  all = List.filled_by(@names.size, n => Size(n))
  listed = report.survivors.names() + report.dropped.map(each => each.name)
  ensure(listed.sorted() == @names.sorted(), "a statement isn't listed just once")
  ensure(report.dropped.map(each => (each.round, @number(each.name))).is_sorted(), "the order")

  rounds = @rounds(all)
  for dropped in report.dropped {
    n = @number(dropped.name)
    if report.coverage.is_complete or dropped.round == 0 {
      ensure(rounds.find_where(left => not left.has(n)) == dropped.round, "{n}'s round")
    }

    earlier = report.dropped.filter(each => each.round < dropped.round).map(each => each.name)
    assumed = all.filter(other => not earlier.has(@names[other]))
    @audit_counterexample(dropped.counterexample, :statement(n), assumed)
  }

  if report.escape is some(escape) {
    @audit_counterexample(escape, :inside, report.survivors.names().map(name => @number(name)))
  }

  is_skipped = match report.escape {
    some(:reachable(path)) => @skipped.has(path.end())
    some(:unreachable(example)) | some(:unknown(example)) => @skipped.has(example.after)
    none => false
  }

  ensure(report.enters_skipped_state == is_skipped, "whether a step enters a skipped state")
}

fn Model.audit_counterexample(self, found: Counterexample<State>, goal: Goal, assumed: [Size])
    fails Fault {
  match found {
    :reachable(path) => {
      ensure(is_run(@system, path), "the path for {goal} can't be replayed")
      ensure(@fails_in(goal, @positions.get(path.end())), "the path doesn't break {goal}")
      ensure(@distance_to(goal) == path.steps.size, "the path for {goal} isn't a shortest one")
    }
    :unreachable(example) | :unknown(example) => {
      @audit_example(example, goal, assumed)
      ensure(@distance_to(goal) is none, "a run breaks {goal}, but no path is given")
      ensure((found is :unknown(_)) == (@distance_to(:inside) is not none), "whether it's known")
    }
  }
}

pub fn is_run<State: Owned + Copy + Key>(system: System<State>, path: Trace<State>) -> Bool {
  var state = path.start
  for step in path.steps {
    if not system.step(state).has(step) { return false }
    state = step.after
  }

  system.initial.has(path.start)
}

fn Model.audit_verdict(self, report: Report<State>) fails Fault {
  has_proof = report.coverage.is_complete and @has_proof(List.filled_by(@names.size, n => Size(n)))
  ensure((report.verdict is :proved(_)) == has_proof, "whether it's proved")

  failure = report.dropped.first_where(each => each.name == @names[0])?.counterexample
  is_backed = match report.verdict {
    :proved(found) => return @audit_proof(found)
    :refuted(path) => failure == :reachable(path)
    :too_weak(example) => failure == :unreachable(example)
    :leaves_domain(escape) =>
      report.escape == escape and (failure is none or failure is some(:unknown(_)))
    :out_of_budget => failure is none and report.escape is none and not report.coverage.is_complete
  }

  ensure(is_backed, "the verdict disagrees with the rest of the report")
}

fn Model.audit_proof(self, found: Proof<State>) fails Fault {
  members = found.statements.map(name => @number(name))
  ensure(@has_proof(members), "the proof isn't enough")
  for member in members {
    ensure(not @has_proof(members.filter(n => n != member)), "the proof doesn't need {member}")
  }

  @audit_supports(found.domain_supports, :inside, found.statements)
}
