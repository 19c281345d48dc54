// What a search for suggestions found.
import ./machine { Statement, Trace }
import ./report { Example, Report }
import ./wording

// `report` is what the ordinary check gives for the candidates and any suggestions.
pub data Answer<State> { outcome: Outcome<State>, report: Report<State> }

Answer<State: Shown + Copy> is Shown {
  fn text(self) -> Text { wording.describe_answer(self) }
}

pub type Outcome<State> =
  // These prove the claim with the candidates. They're sorted by name, and none can be left out or
  // lose a fact.
  | suggested(List<Statement<State>>)
  // The claim and the candidates are a proof already.
  | none_needed
  // A run breaks the claim or leaves the domain. The report's verdict has its path.
  | run_fails
  // No run has failed so far, but some states or steps weren't examined.
  | out_of_budget
  // No run fails, but no set of guesses gives a proof.
  | stuck(StickingStep<State>)

// It's empty unless the outcome is `:suggested`.
pub fn Answer.suggestions<State: Owned + Copy>(self) -> List<Statement<State>> {
  if @outcome is :suggested(statements) { statements } else { [] }
}

pub data StickingStep<State> {
  // It breaks the claim or leaves the domain. It starts where the claim is true, and so is every
  // survivor among the candidates and all the guesses.
  step: Example<State>,

  // A shortest path to a state that agrees with `step.before` on every fact, if any is reachable.
  lookalike: Trace<State>?,

  // Whether a greater width would make more guesses from these facts.
  can_widen: Bool,
}
