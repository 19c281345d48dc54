// Examines a system's states and steps within a budget, and logs their effects on the statements.
import bitset { BitSet }
import ./effect_log { EffectLog, StepId }
import ./elimination { Effect }
import ./machine { Machine, Statement, ask }
import ./meaning {
  describes, has_true_arrivals, is_all_logged, is_state_logged, is_step_logged, is_true,
  is_effect_of_step, is_truthful, leads_to,
}
import ./problem { Problem }
import ./reach { Reached }

// A statement's number is its position in the list, and this one stands for "the state is in the
// domain". That's true before every step that's examined, and a proof needs it to survive like any
// other statement.
pub fn in_domain<State: Owned>(statements: [Statement<State>]) -> Size {
  claim result == meaning.in_domain(statements)

  statements.size
}

pub type Survey {
  pub readonly log: EffectLog = EffectLog.new(),
  pub readonly reached: Reached = Reached.new(),

  // How many have been examined. Each takes one from the budget.
  pub readonly states: Int = 0,
  pub readonly steps: Int = 0,
  pub readonly budget: Int,

  // How many of those states made no sense, and so had no steps to examine.
  pub readonly skipped: Int = 0,

  // Whether every state of the domain, and every step from it, has been examined.
  pub readonly is_complete: Bool = false,
}

// This isn't a claim on the type, for the reason in AGENTS.md.
pub spec fn Survey.is_within_budget(self) -> Bool {
  0 <= @states and 0 <= @steps and @states + @steps <= @budget
}

pub fn run<State: Owned + Copy + Key>(
  machine: Machine<State>,
  statements: [Statement<State>],
  budget: Int,
) -> Survey fails Problem {
  require budget >= 0
  claim if succeeds { result.budget == budget and result.is_within_budget() }
  claim if succeeds and not result.is_complete { result.states + result.steps == budget }

  // The counts are of the work that's really done.
  claim if succeeds {
    true_in.calls.size <= result.states + result.steps
      and EffectLog.record.calls.size == result.steps
  }

  // Every effect is true of its step, and a complete survey has missed no step of the domain.
  claim if succeeds { is_truthful(machine, statements, result.log) }
  claim if succeeds and result.is_complete {
    is_all_logged(machine, statements, result.log.effects)
  }

  claim if succeeds { has_true_arrivals(machine, result.reached) }

  var survey = Survey { budget }
  for state in machine.initial {
    number = machine.domain.number_of(state) else panic("initial states are in the domain")
    prove leads_to(machine, none, number)
    survey.reached.add(number, none)
  }

  // Reachable states come first, nearest first. So a small budget still finds short paths, and the
  // first step in the log that breaks a statement ends a shortest path to its failure, if any does.
  while survey.reached.next_to_examine() is some(number) {
    // All that's been logged is true, and each state that's been taken is logged in full.
    invariant is_truthful(machine, statements, survey.log)
      and has_true_arrivals(machine, survey.reached)
    invariant every n: Int {
      if survey.reached.is_taken(n) { is_state_logged(machine, statements, survey.log.effects, n) }
    }

    if not survey.examine(machine, statements, number) { return survey }
  }

  for number in 0..machine.domain.size {
    invariant every n: Int {
      if 0 <= n < number or survey.reached.has(n) {
        is_state_logged(machine, statements, survey.log.effects, n)
      }
    }

    if survey.reached.has(number) { continue }
    if not survey.examine(machine, statements, number) { return survey }
  }

  survey.is_complete = true
  survey
}

// Examines a state and all its steps. Returns false if the budget runs out first.
fn Survey.examine<State: Owned + Copy + Key>(
  edit self,
  machine: Machine<State>,
  statements: [Statement<State>],
  number: Int,
) -> Bool fails Problem {
  claim before ask<State>(_, asked) { not machine.domain.is_skipped(asked) }
  claim before Machine<State>.ask_steps(_, asked) { not machine.domain.is_skipped(asked) }
  claim @budget == old @budget and @is_complete == old @is_complete
  claim if (old self).is_within_budget() { @is_within_budget() }
  claim if succeeds and not result { @states + @steps >= @budget }
  claim if succeeds {
    true_in.calls.size <= @states + @steps - old @states - old @steps
      and EffectLog.record.calls.size == @steps - old @steps
  }

  // Every effect is true of its step, and every step of this state reaches the log.
  claim if is_truthful(machine, statements, old @log) { is_truthful(machine, statements, @log) }
  claim if succeeds and result { is_state_logged(machine, statements, @log.effects, number) }
  claim every n: Int {
    if is_state_logged(machine, statements, old @log.effects, n) {
      is_state_logged(machine, statements, @log.effects, n)
    }
  }

  claim if has_true_arrivals(machine, old @reached) { has_true_arrivals(machine, @reached) }

  // No state is passed off as examined because this one was.
  claim every n: Int {
    if @reached.is_taken(n) { (old @reached).is_taken(n) }
  }

  claim (old @reached).has(number) or identical(@reached, old @reached)

  if @is_spent() { return false }
  @states += 1
  state = machine.domain.state_at(number)
  if machine.domain.skips(state) {
    @skipped += 1
    return true
  }

  before = true_in(statements, state)
  is_reached = @reached.has(number)

  steps = machine.ask_steps(state)
  prove identical(steps, machine.steps(state))
  for position, step in steps {
    invariant every done in steps[..position] {
      is_step_logged(machine, statements, @log.effects, state, done.after)
    }

    if @is_spent() { return false }
    @steps += 1

    id = StepId { state: number, position }
    var after = copy before
    if machine.domain.number_of(step.after) is some(target) {
      prove machine.domain.number(step.after) == target
      after.retain_all(true_in(statements, step.after))
      if is_reached { @reached.add(target, id) }
    } else {
      // The designer's functions may not be defined out there, so none is asked. That goes for a
      // skipped state too: a proof has to show that no run enters one.
      prove not machine.domain.has(step.after)
      after.remove(in_domain(statements))
    }

    effect = Effect { before, after }
    prove describes(machine, statements, effect, state, step.after)
    prove is_effect_of_step(machine, statements, effect, id)
    @log.record(effect, id)
  }

  true
}

fn Survey.is_spent(self) -> Bool { @states + @steps >= @budget }

// Returns the numbers of the statements that are true in a state of the domain.
pub fn true_in<State: Owned>(statements: [Statement<State>], state: State) -> BitSet {
  claim every n: Int { result.has(n) == is_true(statements, n, state) }
  claim before ask<State>(_, asked) { identical(asked, state) }

  var numbers = BitSet.new()
  numbers.add(in_domain(statements))
  for number, statement in statements {
    invariant every n: Int {
      numbers.has(n)
        == ((n < number or n == in_domain(statements)) and is_true(statements, n, state))
    }

    holds = ask(statement, state)
    if holds { numbers.add(number) }
  }

  numbers
}
