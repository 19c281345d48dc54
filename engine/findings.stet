// Runs a check, and turns the engine's numbers back into names and states.
import bitset { BitSet }
import ./breaks { are_breaking, steps_that_break }
import ./elimination { Elimination, Removal, eliminate, is_inductive, is_justified }
import ./lemmas {
  inductive_sets_survive, replays_are_runs, routes_skip_none, supports_are_enough,
  surviving_sets_are_inductive, survivors_are_always_true,
}
import ./machine { Machine, Statement, Trace, ask }
import ./meaning {
  describes, fails_in, has_distinct_names, has_true_arrivals, holds_at_start, is_all_logged,
  is_minimal_proof, is_named, is_proof, is_true, is_truthful, survives,
}
import ./problem { Problem }
import ./promises {
  are_all_needed, are_supported, are_supports, has_largest_survivors, has_minimal_proof,
  has_real_counterexamples, has_right_supports, is_counterexample, is_explained, is_real, lists,
  misses_no_proof,
}
import ./reach { Route }
import ./report {
  Counterexample, Coverage, Dropped, Example, Invariant, Proof, Report, Support, Survivors, Verdict,
}
import ./runs { is_always_true }
import ./support { minimal_proof, needs_of }
import ./survey { Survey, in_domain, true_in }

// The safety claim is the first of the statements.
const safety: Size = 0

type Findings<State: Owned + Copy + Key> {
  machine: read Machine<State>,
  statements: [Statement<State>],
  survey: Survey,
  elimination: Elimination,

  // The positions of the steps that break each statement.
  breaking: List<BitSet>,
}

// This isn't a claim on the type, since a program that imports the package would have to prove that
// again, for its own state and functions.
spec fn Findings.is_sound(self) -> Bool {
  opaque
  is_inductive(@survey.log.effects, @elimination.survivors)
    and is_truthful(@machine, @statements, @survey.log)
    and (if @survey.is_complete { is_all_logged(@machine, @statements, @survey.log.effects) })
    and holds_at_start(@machine, @statements, @elimination.survivors)
    and has_true_arrivals(@machine, @survey.reached)
    and (every n, positions in @breaking { are_breaking(positions, @survey.log.effects, n) })
    and every removal in @elimination.removals {
      is_justified(@survey.log.effects, @elimination.survivors, removal)
    }
}

pub fn investigate<State: Owned + Copy + Key>(
  machine: Machine<State>,
  statements: [Statement<State>],
  budget: Int,
) -> Report<State> fails Problem {
  require not statements.is_empty()
  claim if succeeds and result.verdict is :proved(_) {
    result.survivors is :invariants(_) and result.survivors.has(statements[safety].name)
  }

  claim if succeeds and result.survivors is :invariants(_) and has_distinct_names(statements) {
    every statement in statements {
      if result.survivors.has(statement.name) {
        is_always_true(machine.initial, machine.step, statement)
      }
    }
  }

  // The designer's functions are never asked about a skipped state.
  claim before ask<State>(_, asked) { not machine.domain.is_skipped(asked) }
  claim before Machine<State>.ask_steps(_, asked) { not machine.domain.is_skipped(asked) }

  // promises.stet says what each of these means.
  claim if succeeds { has_largest_survivors(machine, statements, result) }
  claim if succeeds { has_real_counterexamples(machine, statements, result) }
  claim if succeeds { misses_no_proof(machine, statements, result) }
  claim if succeeds { has_minimal_proof(machine, statements, result.verdict) }
  claim if succeeds and has_distinct_names(statements) {
    has_right_supports(machine, statements, result)
  }

  examined = survey.run(machine, statements, budget)
  elimination = eliminate(examined.log.effects, true_at_start(machine, statements))
  spec survivors = elimination.survivors
  proof if examined.is_complete {
    inductive_sets_survive(machine, statements, examined.log.effects, survivors)
  }

  prove every n in 0..statements.size {
    if examined.is_complete and survivors.has(in_domain(statements)) and survivors.has(n) {
      is_always_true(machine.initial, machine.step, statements[n])
    }
  } by {
    survivors_are_always_true(machine, statements, survivors, n)
  }

  prove every set: BitSet {
    if survives(machine, statements, set) { survivors.has_all(set) }
  } by {
    surviving_sets_are_inductive(machine, statements, examined.log, set)
  }

  breaking = steps_that_break(examined.log.effects, in_domain(statements) + 1)

  // Without these steps, the next one takes a long search.
  prove is_truthful(machine, statements, examined.log)
  prove holds_at_start(machine, statements, survivors)
  findings = Findings { machine, statements, survey: examined, elimination, breaking }
  prove findings.is_sound()
  findings.report()
}

fn true_at_start<State: Owned + Copy + Key>(
  machine: Machine<State>,
  statements: [Statement<State>],
) -> BitSet {
  claim every n: Int {
    result.has(n)
      == (0 <= n <= in_domain(statements)
        and every state in machine.initial { is_true(statements, n, state) })
  }

  var numbers = BitSet.new().complement(in_domain(statements) + 1)
  for state in machine.initial { numbers.retain_all(true_in(statements, state)) }

  numbers
}

fn Findings.report(self) -> Report<State> fails Problem {
  // This is the condition of the supports' claims. Importers don't have to prove it again, as they
  // would a `proved require`.
  claim before needs_of(effects, eligible, statement, breaking) {
    if @is_sound() {
      is_inductive(effects, eligible)
        and eligible.has(statement)
        and are_breaking(breaking, effects, statement)
    }
  }

  claim if succeeds {
    (result.verdict is :proved(_)) == (@is_confirmed() and @elimination.survivors.has(safety))
  }

  claim if succeeds {
    (result.survivors is :invariants(_)) == @is_confirmed()
      and lists(@statements, result.survivors, @elimination.survivors)
  }

  claim if succeeds and @is_sound() { has_real_counterexamples(@machine, @statements, result) }
  claim if succeeds and @is_sound() { has_minimal_proof(@machine, @statements, result.verdict) }
  claim if succeeds and @is_sound() and has_distinct_names(@statements) {
    has_right_supports(@machine, @statements, result)
  }

  escape = @counterexample_to(in_domain(@statements))
  proof_members = @proof_members()
  domain_supports = if @is_confirmed() {
    @supports(in_domain(@statements), proof_members)
  } else {
    []
  }

  verdict = @verdict(proof_members, domain_supports, escape)
  survivors = @survivors(proof_members)

  // Without this step, the claim about supports takes a long search.
  prove if @is_sound() and has_distinct_names(@statements) and survivors is :invariants(all) {
    are_supported(@machine, @statements, all)
      and are_supports(@machine, @statements, domain_supports, in_domain(@statements))
  }

  Report {
    verdict,
    survivors,
    dropped: @dropped(),
    escape,
    coverage: Coverage {
      states: @survey.states,
      steps: @survey.steps,
      domain_size: @machine.domain.size,
      is_complete: @survey.is_complete,
      skipped: @survey.skipped,
    },
    enters_skipped_state: escape is some(step) and @ends_in_skipped_state(step),
    domain_supports,
  }
}

// The step ends outside the domain, so if the fields declare that state, it was skipped.
fn Findings.ends_in_skipped_state(self, escape: Counterexample<State>) -> Bool fails Problem {
  end = match escape {
    :reachable(path) => path.end()
    :unreachable(example) | :unknown(example) => example.after
  }

  @machine.domain.combination_of(end) is not none
}

// Whether the survivors are known to be true in every reachable state.
fn Findings.is_confirmed(self) -> Bool {
  @survey.is_complete and @elimination.survivors.has(in_domain(@statements))
}

// Returns the survivors that a proof of the safety claim needs, or none if there's no proof.
fn Findings.proof_members(self) -> BitSet? {
  claim (result is not none) == (@is_confirmed() and @elimination.survivors.has(safety))
  claim if @is_sound() and result is some(numbers) {
    is_inductive(@survey.log.effects, numbers)
      and numbers.has(safety)
      and numbers.has(in_domain(@statements))
  }

  claim if @is_sound() and result is some(numbers) {
    is_minimal_proof(@machine, @statements, numbers)
  }

  if not @is_confirmed() or not @elimination.survivors.has(safety) { return none }
  goals = BitSet.of([safety, in_domain(@statements)])
  numbers = minimal_proof(@survey.log.effects, @elimination.survivors, goals)
  proof if @is_sound() {
    inductive_sets_survive(@machine, @statements, @survey.log.effects, numbers)
  }

  prove every part: BitSet {
    if @is_sound() and numbers.has_all(part) and is_proof(@machine, @statements, part) {
      part.has_all(numbers)
    }
  } by {
    surviving_sets_are_inductive(@machine, @statements, @survey.log, part)
  }

  numbers
}

fn Findings.verdict(
  self,
  proof_members: BitSet?,
  domain_supports: List<Support<State>>,
  escape: Counterexample<State>?,
) -> Verdict<State> fails Problem {
  claim if succeeds and result is :proved(found) {
    identical(found.domain_supports, domain_supports)
  }

  if proof_members is some(members) {
    return :proved(Proof { statements: @names(members), domain_supports })
  }

  match (@counterexample_to(safety), escape) {
    (some(:reachable(path)), _) => :refuted(path)
    (some(:unreachable(example)), _) => :too_weak(example)
    (_, some(step)) => :leaves_domain(step)
    (some(:unknown(_)), none) => panic("reachability is only unknown if a run leaves the domain")
    (none, none) => :out_of_budget
  }
}

// All that it takes for `supports` to be right.
spec fn Findings.can_find_supports(self, proof_members: BitSet?) -> Bool {
  @is_sound()
    and @is_confirmed()
    and has_distinct_names(@statements)
    and if proof_members is some(members) { is_inductive(@survey.log.effects, members) }
}

fn Findings.survivors(self, proof_members: BitSet?) -> Survivors<State> fails Problem {
  claim if succeeds {
    (result is :invariants(_)) == @is_confirmed()
      and lists(@statements, result, @elimination.survivors)
  }

  claim if succeeds and @can_find_supports(proof_members) and result is :invariants(all) {
    are_supported(@machine, @statements, all)
  }

  if not @is_confirmed() { return :unconfirmed(@names(@elimination.survivors)) }

  var invariants = List<Invariant<State>>()
  for number, statement in @statements {
    // Each invariant is supported as it's added.
    invariant if @can_find_supports(proof_members) {
      are_supported(@machine, @statements, invariants)
    }

    if not @elimination.survivors.has(number) { continue }
    supports = @supports(number, proof_members)

    // Without this step, the invariant takes a long search.
    prove if @can_find_supports(proof_members) {
      are_supports(@machine, @statements, supports, number)
    }

    invariants.push(Invariant { name: statement.name, supports })
  }

  :invariants(invariants)
}

// Returns the statements from which a survivor's supports are chosen. A proof's members only use
// each other, so that the proof stands by itself.
fn Findings.eligible_for(self, survivor: Size, proof_members: BitSet?) -> read BitSet {
  claim if @elimination.survivors.has(survivor) { result.has(survivor) }
  claim if @can_find_supports(proof_members) { is_inductive(@survey.log.effects, result) }

  if proof_members is some(members) and members.has(survivor) {
    members
  } else {
    @elimination.survivors
  }
}

// "In the domain" has supports like any survivor. It's true before every step, so it's never one.
fn Findings.supports(self, statement: Size, proof_members: BitSet?) -> List<Support<State>>
    fails Problem {
  spec is_supportable = @can_find_supports(proof_members) and @elimination.survivors.has(statement)
  claim if succeeds and is_supportable { are_supports(@machine, @statements, result, statement) }

  eligible = @eligible_for(statement, proof_members)
  needs = needs_of(@survey.log.effects, eligible, statement, @breaking[statement])
  supports = needs.map(need => Support {
    name: @statements[need.support].name,
    example: @example(need.effect),
  })

  prove every at, need in needs {
    need.support < @statements.size
      and supports[at].name == @statements[need.support].name
      and if @is_sound() { @shows(supports[at].example, need.effect) }
  }

  proof if is_supportable {
    supports_are_enough(@machine, @statements, @survey.log.effects, supports, statement)
  }

  prove if is_supportable { are_all_needed(@machine, @statements, supports, statement) }
  supports
}

fn Findings.names(self, numbers: BitSet) -> List<Text> {
  claim every name: Text {
    (any each in result { each == name }) == is_named(@statements, numbers, name)
  }

  numbers.list()
    .filter(number => number != in_domain(@statements))
    .map(number => @statements[number].name)
}

fn Findings.dropped(self) -> List<Dropped<State>> fails Problem {
  claim if succeeds and @is_sound() {
    every each in result { is_explained(@machine, @statements, each) }
  }

  var dropped = List<Dropped<State>>()
  for number, statement in @statements {
    // Each entry is explained as it's added.
    invariant if @is_sound() {
      every each in dropped { is_explained(@machine, @statements, each) }
    }

    counterexample = @counterexample_to(number) else continue
    round = @removal_of(number)?.round else 0
    entry = Dropped { name: statement.name, round, counterexample }

    // Without this step, the invariant takes a long search.
    prove if @is_sound() { is_explained(@machine, @statements, entry) }
    dropped.push(entry)
  }

  dropped.sorted_by(each => each.round)
}

// Returns none for a survivor, and for a statement that's false in an initial state.
fn Findings.removal_of(self, statement: Size) -> Removal? {
  @elimination.removals.first_where(removal => removal.statement == statement)
}

// Returns none if the statement survived.
fn Findings.counterexample_to(self, statement: Size) -> Counterexample<State>? fails Problem {
  claim before ask<State>(_, asked) { not @machine.domain.is_skipped(asked) }
  claim before Machine<State>.ask_steps(_, asked) {
    if @is_sound() { not @machine.domain.is_skipped(asked) }
  }

  claim if succeeds { (result is none) == @elimination.survivors.has(statement) }
  claim if succeeds and @is_sound() and result is some(found) {
    is_counterexample(@machine, @statements, found, statement)
  }

  if @elimination.survivors.has(statement) { return none }

  removal = @removal_of(statement) else {
    start = @machine.initial.first_where(state => not ask(@statements[statement], state))
      else panic("a statement that no round removed was false at the start")
    return :reachable(Trace { start, steps: [] })
  }

  if @route_that_breaks(statement) is some(route) {
    proof if @is_sound() { routes_skip_none(@machine, @survey.reached, route) }
    path = @machine.follow(route)
    proof if @is_sound() { replays_are_runs(@machine, @survey.reached, route, path) }
    return :reachable(path)
  }

  // The removal's step starts in a state that wasn't reached, so the search for paths had finished.
  example = @example(removal.effect)
  if @route_that_breaks(in_domain(@statements)) is none {
    :unreachable(example)
  } else {
    :unknown(example)
  }
}

fn Findings.route_that_breaks(self, statement: Size) -> Route? {
  claim if @is_sound() and result is some(route) {
    last = route[route.size - 1]
    steps = @machine.steps(@machine.domain.state(last.state))
    @survey.reached.is_route(route)
      and last.position < steps.size
      and fails_in(@machine, @statements, statement, steps[last.position].after)
  }

  first = try @breaking[statement].first_from(0)
  @survey.reached.route_through(@survey.log.steps[first])
}

// The example is a real step, which has this effect.
spec fn Findings.shows(self, example: Example<State>, effect: Size) -> Bool {
  effect < @survey.log.effects.size
    and is_real(@machine, example)
    and describes(@machine, @statements, @survey.log.effects[effect], example.before, example.after)
}

fn Findings.example(self, effect: Size) -> Example<State> fails Problem {
  claim if succeeds and @is_sound() { @shows(result, effect) }
  claim before Machine<State>.ask_steps(_, asked) {
    if @is_sound() { not @machine.domain.is_skipped(asked) }
  }

  id = @survey.log.steps[effect]
  before = @machine.domain.state_at(id.state)
  step = @machine.ask_steps(before)[id.position]
  Example { before, action: step.action, after: step.after }
}
