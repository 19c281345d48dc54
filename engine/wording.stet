// Writes a report or an answer for people to read.
import ./answer { Answer, StickingStep }
import ./machine { Trace }
import ./report { Counterexample, Coverage, Example, Invariant, Report }

pub fn describe<State: Shown + Copy>(report: Report<State>) -> Text {
  var lines: List<Text> = [headline(report), coverage_line(report.coverage)]
  skipped = report.coverage.skipped
  if skipped > 0 {
    lines.push("Skipped {skipped.with_commas()} of those states.")
  }

  match report.survivors {
    :invariants(all) => if report.verdict is :proved(found) {
      add_invariants(edit lines, "The proof", all.filter(each => found.statements.has(each.name)))
      add_domain_supports(edit lines, report)
      others = all.filter(each => not found.statements.has(each.name))
      add_invariants(edit lines, "Other invariants", others)
    } else {
      add_invariants(edit lines, "Invariants", all)
      add_domain_supports(edit lines, report)
    }
    :unconfirmed(names) => add_names(edit lines, "Not dropped, but not confirmed", names)
  }

  if not report.dropped.is_empty() { lines.push("\nDropped:") }
  for dropped in report.dropped {
    lines.push("  {dropped.name} (round {dropped.round})")
    add_counterexample(edit lines, dropped.counterexample, "    ")
  }

  if report.escape is some(escape) {
    what = if report.enters_skipped_state { "enters a skipped state" } else { "leaves the domain" }
    lines.push("\nA step {what}:")
    add_counterexample(edit lines, escape, "  ")
  }

  lines.join("\n")
}

pub fn describe_answer<State: Shown + Copy>(answer: Answer<State>) -> Text {
  lines: List<Text> = match answer.outcome {
    :suggested(statements) => ["Suggestions:"] + statements.map(each => "  {each.name}")
    :none_needed => ["No suggestions are needed."]
    :run_fails => ["No suggestion could help, because a run fails."]
    :out_of_budget => ["No suggestions: the budget ran out."]
    :stuck(found) => sticking_lines(found)
  }

  "{lines.join("\n")}\n\n{describe(answer.report)}"
}

fn sticking_lines<State: Shown>(found: StickingStep<State>) -> List<Text> {
  var lines = example_lines("No suggestions: the search sticks at this step", found.step)
  if found.lookalike is some(path) {
    lines += path_lines("Its first state agrees on every fact with a lookalike, reachable", path)
    lines.push("No guess can tell the two apart. Try a new fact that does.")
  } else {
    remedy = if found.can_widen { "a greater width, or a new fact" } else { "a new fact" }
    lines.push("No reachable state agrees with its first state on every fact.")
    lines.push("Try {remedy} that helps to rule that state out.")
  }

  lines
}

fn headline<State>(report: Report<State>) -> Text {
  match report.verdict {
    :proved(_) => "Proved: the claim is true in every reachable state."
    :refuted(_) => "Refuted: the claim is false in a reachable state."
    :too_weak(_) => "Not proved: a stronger statement is needed."
    :leaves_domain(_) if report.enters_skipped_state => "Not proved: a step enters a skipped state."
    :leaves_domain(_) => "Not proved: a step leaves the declared domain."
    :out_of_budget => "Not proved: the budget ran out."
  }
}

fn coverage_line(coverage: Coverage) -> Text {
  states = "{coverage.states.with_commas()} of {coverage.domain_size.with_noun("state", "states")}"
  ending = if coverage.is_complete { "" } else { ", and then the budget ran out" }
  "Examined {states} and {coverage.steps.with_noun("step", "steps")}{ending}."
}

fn add_invariants<State>(edit lines: List<Text>, title: Str, invariants: [Invariant<State>]) {
  if not invariants.is_empty() { lines.push("\n{title}:") }
  for each in invariants {
    lines.push("  {each.name}")
    for support in each.supports { lines.push("    needs {support.name}") }
  }
}

fn add_domain_supports<State>(edit lines: List<Text>, report: Report<State>) {
  add_names(
    edit lines,
    "Staying in the domain needs",
    report.domain_supports.map(each => each.name),
  )
}

fn add_names(edit lines: List<Text>, title: Str, names: [Text]) {
  if not names.is_empty() { lines.push("\n{title}:") }
  for name in names { lines.push("  {name}") }
}

fn add_counterexample<State: Shown>(
  edit lines: List<Text>,
  counterexample: Counterexample<State>,
  indent: Str,
) {
  explanation = match counterexample {
    :reachable(path) => path_lines("reachable", path)
    :unreachable(example) => example_lines("from an unreachable state", example)
    :unknown(example) => example_lines("from a state that may or may not be reachable", example)
  }

  for line in explanation { lines.push("{indent}{line}") }
}

fn path_lines<State: Shown>(lead: Str, path: Trace<State>) -> List<Text> {
  var lines: List<Text> = ["{lead} in {path.steps.size.with_noun("step", "steps")}:"]
  lines.push("  {path.start}  at the start")
  for step in path.steps { lines.push("  {step.after}  after {step.action}") }

  lines
}

fn example_lines<State: Shown>(origin: Str, example: Example<State>) -> List<Text> {
  ["{origin}:", "  {example.before}  before", "  {example.after}  after {example.action}"]
}
