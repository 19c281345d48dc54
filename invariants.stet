// Checks which proposed invariants of a small system survive every step, and whether they prove a
// safety claim. Describe a `System`, and call `check`, or `suggest` to have the missing statements
// guessed for you.

pub module

import ./engine/answer
import ./engine/domain
import ./engine/findings
import ./engine/search_meaning { look_alike }
import ./engine/machine
import ./engine/ordering { facts_in_order, in_order }
import ./engine/problem
import ./engine/report
import ./engine/runs { copies_agree, is_always_true, is_run }
import ./engine/search
import ./engine/sketch { Questions }

pub data System<State> {
  // Declares the values that each field can have, with one call for each field. Their combinations
  // are the domain. A field that isn't declared keeps the value that it has in the initial states.
  fields: fn(edit State, edit Fields),
  initial: List<State>,

  // Lists all that can happen next. It's asked about every state in the domain, reachable or not.
  step: fn(State) -> List<Step<State>>,

  // An optional test, which is only asked about combinations of the fields' values. One that fails
  // it is skipped, and is left out of the domain: no step, statement or fact is asked about it, and
  // a step into it leaves the domain. It still takes one from the budget.
  makes_sense: fn(State) -> Bool = domain.any_state,
}

// How many states and steps a check may examine, added together.
pub type Budget = Int where it >= 0

// Drops each statement that's false at the start or that a step breaks, until the rest survive
// together. The safety claim is treated as one more candidate, and is proved if it survives a
// complete check. Every statement needs a name of its own.
//
// A state has to be a Key, because only one of any equal states is examined. Equal keys are the
// same value, but equal Sets, Maps or floats can be told apart, and so could take different steps.
pub fn check<State: Owned + Copy + Key>(
  system: System<State>,
  safety: Statement<State>,
  candidates: [Statement<State>],
  budget: Budget,
) -> Report<State> fails Problem {
  // It never goes over the budget, and never gives up before that's spent.
  claim if succeeds {
    spent = result.coverage.states + result.coverage.steps
    spent <= budget and (result.coverage.is_complete or spent == budget)
  }

  claim if succeeds and result.verdict is :proved(_) { result.coverage.is_complete }

  // No run breaks a claim that's proved, or a survivor that's called an invariant.
  spec all = [safety] + candidates
  claim if succeeds and result.verdict is :proved(_) {
    is_always_true(system.initial, system.step, safety)
  }

  claim if succeeds and result.survivors is :invariants(_) {
    every statement in all {
      if result.survivors.has(statement.name) {
        is_always_true(system.initial, system.step, statement)
      }
    }
  }

  // A claim is only refuted by a path that can be replayed, and that ends where it's false.
  claim if succeeds and result.verdict is :refuted(path) {
    is_run(system.initial, system.step, path) and not safety.is_true_in(path.end())
  }

  // The investigation never asks about a state that its test skips, and that's the given test.
  claim before findings.investigate<State>(examined, _, _) {
    identical(examined.domain.makes_sense, system.makes_sense)
  }

  statements = in_order(safety, candidates)
  checked =
    machine.Machine<State>.new(system.fields, system.initial, system.step, system.makes_sense)

  // The investigation's claims are about these copies of the statements.
  proof copies_agree(system.initial, system.step, safety, statements[0])

  // So what it shows of a copy is true of the statement that was given.
  prove every given in all {
    every copied in statements {
      if identical(given, copied) and is_always_true(system.initial, system.step, copied) {
        is_always_true(system.initial, system.step, given)
      }
    }
  }

  findings.investigate(checked, statements, budget)
}

// Checks the claim, and if the candidates don't prove it, looks for statements that would complete
// the proof. Its guesses join up to `width` of the facts by "or", each plain or negated.
//
// The budget counts each state and step once, so one that completes `check` completes this too.
pub fn suggest<State: Owned + Copy + Key>(
  system: System<State>,
  safety: Statement<State>,
  candidates: [Statement<State>],
  facts: [Fact<State>],
  width: Width,
  budget: Budget,
) -> Answer<State> fails Problem {
  // The report is the ordinary check's, so all that's claimed of that holds here too.
  claim if succeeds and result.outcome is :suggested(all) {
    if check(system, safety, candidates + all, budget) returns report {
      identical(result.report, report)
    }
  }

  claim if succeeds and result.outcome is not :suggested(_) {
    if check(system, safety, candidates, budget) returns report { identical(result.report, report) }
  }

  // Suggestions only come with a proof, and no run breaks them.
  claim if succeeds and result.outcome is :suggested(all) {
    result.report.verdict is :proved(_)
      and every statement in all { is_always_true(system.initial, system.step, statement) }
  }

  // With enough budget, the only ways to get no proof are a run that fails and a sticking step.
  claim if succeeds {
    verdict = result.report.verdict
    match result.outcome {
      :suggested(_) | :none_needed => verdict is :proved(_)
      :run_fails => verdict is :refuted(_) | :leaves_domain(:reachable(_))
      :out_of_budget => not result.report.coverage.is_complete
      :stuck(_) => result.report.coverage.is_complete and verdict is not :proved(_)
    }
  }

  claim if succeeds and result.outcome is :stuck(found) and found.lookalike is some(path) {
    is_run(system.initial, system.step, path) and look_alike(facts, path.end(), found.step.before)
  }

  // The search's claims are about what it's given, which is all that was given here.
  claim before search.search<State>(searched, asked, widest) {
    identical(searched.initial, system.initial)
      and identical(searched.step, system.step)
      and identical(searched.domain.makes_sense, system.makes_sense)
      and identical(asked.safety, safety)
      and is_permutation(asked.candidates, candidates)
      and is_permutation(asked.facts, facts)
      and widest == width
  }

  unaided = check(system, safety, candidates, budget)
  questions = Questions {
    safety,
    candidates: in_order(safety, candidates)[1..],
    facts: facts_in_order(facts),
  }

  checked =
    machine.Machine<State>.new(system.fields, system.initial, system.step, system.makes_sense)
  outcome: Outcome<State> = match unaided.verdict {
    :proved(_) => :none_needed
    :refuted(_) | :leaves_domain(:reachable(_)) => :run_fails
    _ if not unaided.coverage.is_complete => :out_of_budget
    else => search.search(checked, questions, width)
  }

  :suggested(suggestions) = outcome else return Answer { outcome, report: unaided }

  // The search only proposes them. It's the ordinary check that says that they're a proof.
  aided = check(system, safety, candidates + suggestions, budget)
  if not is_proved_with(aided, suggestions) { panic("the suggestions don't prove the claim") }
  Answer { outcome, report: aided }
}

fn is_proved_with<State: Owned>(checked: Report<State>, statements: [Statement<State>]) -> Bool {
  :invariants(all) = checked.survivors else return false
  checked.verdict is :proved(_)
    and statements.all(statement => all.any(each => each.name == statement.name))
}

// What the designer writes.
pub type Fields = domain.Fields
pub type Step<State> = machine.Step<State>
pub type Statement<State> = machine.Statement<State>
pub type Width = search.Width

// A test of a state, from which guesses are made. It needn't be an invariant.
pub type Fact<State> = machine.Statement<State>

// What comes back.
pub type Report<State> = report.Report<State>
pub type Verdict<State> = report.Verdict<State>
pub type Proof<State> = report.Proof<State>
pub type Survivors<State> = report.Survivors<State>
pub type Invariant<State> = report.Invariant<State>
pub type Support<State> = report.Support<State>
pub type Dropped<State> = report.Dropped<State>
pub type Counterexample<State> = report.Counterexample<State>
pub type Example<State> = report.Example<State>
pub type Trace<State> = machine.Trace<State>
pub type Coverage = report.Coverage
pub type Answer<State> = answer.Answer<State>
pub type Outcome<State> = answer.Outcome<State>
pub type StickingStep<State> = answer.StickingStep<State>
pub type Problem = problem.Problem
