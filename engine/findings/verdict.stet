// Chooses the verdict, and puts the report together.
part of findings

fn Findings.report(self) -> Report<State> fails Problem {
  // This is `is_member`, on which the claims of `needs_of` depend.
  claim before needs_of(effects, eligible, statement, breaking) {
    if @is_sound() {
      is_inductive(effects, eligible)
        and eligible.has(statement)
        and are_breaking(breaking, effects, statement)
    }
  }

  claim if succeeds {
    (result.verdict is :proved(_)) == (@is_confirmed() and @elimination.survivors.has(safety))
  }

  claim if succeeds {
    (result.survivors is :invariants(_)) == @is_confirmed()
      and lists(@statements, result.survivors, @elimination.survivors)
  }

  claim if succeeds and @is_sound() { has_real_counterexamples(@machine, @statements, result) }
  claim if succeeds and @is_sound() { has_minimal_proof(@machine, @statements, result.verdict) }
  claim if succeeds and @is_sound() and has_distinct_names(@statements) {
    has_right_supports(@machine, @statements, result)
  }

  escape = @counterexample_to(in_domain(@statements))
  proof_members = @proof_members()
  domain_supports = @domain_supports(proof_members)
  verdict = @verdict(proof_members, domain_supports, escape)
  survivors = @survivors(proof_members)

  // Without this step, the claim about supports takes a long search.
  prove if @is_sound() and has_distinct_names(@statements) and survivors is :invariants(all) {
    are_supported(@machine, @statements, all)
      and are_supports(@machine, @statements, domain_supports, in_domain(@statements))
  }

  report = Report {
    verdict,
    survivors,
    dropped: @dropped(),
    escape,
    coverage: Coverage {
      states: @survey.states,
      steps: @survey.steps,
      domain_size: @machine.domain.size,
      is_complete: @survey.is_complete,
      skipped: @survey.skipped,
    },
    enters_skipped_state: escape is some(step) and @ends_in_skipped_state(step),
    domain_supports,
  }

  // Nor does it come quickly without this one, about the proof's copy of the domain's supports.
  prove if @is_sound() and has_distinct_names(@statements) and report.verdict is :proved(found) {
    are_supports(@machine, @statements, found.domain_supports, meaning.in_domain(@statements))
  }

  report
}

fn Findings.verdict(
  self,
  proof_members: BitSet?,
  domain_supports: List<Support<State>>,
  escape: Counterexample<State>?,
) -> Verdict<State> fails Problem {
  claim if succeeds and result is :proved(found) {
    identical(found.domain_supports, domain_supports)
  }

  if proof_members is some(members) {
    return :proved(Proof { statements: @names(members), domain_supports })
  }

  match (@counterexample_to(safety), escape) {
    (some(:reachable(path)), _) => :refuted(path)
    (some(:unreachable(example)), _) => :too_weak(example)
    (_, some(step)) => :leaves_domain(step)
    (some(:unknown(_)), none) => panic("reachability is only unknown if a run leaves the domain")
    (none, none) => :out_of_budget
  }
}
