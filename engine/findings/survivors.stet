// Says which survivors are the proof, and which support each other.
part of findings

// Returns the survivors that a proof of the safety claim needs, or none if there's no proof.
fn Findings.proof_members(self) -> BitSet? {
  claim (result is not none) == (@is_confirmed() and @elimination.survivors.has(safety))
  claim if @is_sound() and result is some(members) {
    is_inductive(@survey.log.effects, members)
      and members.has(safety)
      and members.has(in_domain(@statements))
  }

  claim if @is_sound() and result is some(members) {
    is_minimal_proof(@machine, @statements, members)
  }

  if not @is_confirmed() or not @elimination.survivors.has(safety) { return none }
  goals = BitSet.of([safety, in_domain(@statements)])
  members = minimal_proof(@survey.log.effects, @elimination.survivors, goals)
  proof if @is_sound() {
    inductive_sets_survive(@machine, @statements, @survey.log.effects, members)
  }

  prove every part: BitSet {
    if @is_sound() and members.has_all(part) and is_proof(@machine, @statements, part) {
      part.has_all(members)
    }
  } by {
    surviving_sets_are_inductive(@machine, @statements, @survey.log, part)
  }

  members
}

// All that it takes for `supports` to be right.
spec fn Findings.can_find_supports(self, proof_members: BitSet?) -> Bool {
  @is_sound()
    and @survey.is_complete
    and has_distinct_names(@statements)
    and if proof_members is some(members) { is_inductive(@survey.log.effects, members) }
}

fn Findings.survivors(self, proof_members: BitSet?) -> Survivors<State> fails Problem {
  claim if succeeds {
    (result is :invariants(_)) == @is_confirmed()
      and lists(@statements, result, @elimination.survivors)
  }

  claim if succeeds and @can_find_supports(proof_members) and result is :invariants(all) {
    are_supported(@machine, @statements, all)
  }

  if not @is_confirmed() { return :unconfirmed(@names(@elimination.survivors)) }

  var invariants = List<Invariant<State>>()
  for number, statement in @statements {
    // Each invariant is supported as it's added.
    invariant if @can_find_supports(proof_members) {
      are_supported(@machine, @statements, invariants)
    }

    if not @elimination.survivors.has(number) { continue }
    supports = @supports(number, proof_members)

    // Without this step, the invariant takes a long search.
    prove if @can_find_supports(proof_members) {
      are_supports(@machine, @statements, supports, number)
    }

    invariants.push(Invariant { name: statement.name, supports })
  }

  :invariants(invariants)
}

fn Findings.domain_supports(self, proof_members: BitSet?) -> List<Support<State>> fails Problem {
  claim if succeeds and @can_find_supports(proof_members) and @is_confirmed() {
    are_supports(@machine, @statements, result, in_domain(@statements))
  }

  if @is_confirmed() { @supports(in_domain(@statements), proof_members) } else { [] }
}

// Returns the statements from which a survivor's supports are chosen. A proof's members only use
// each other, so that the proof stands by itself.
fn Findings.eligible_for(self, survivor: Size, proof_members: BitSet?) -> read BitSet {
  claim if @elimination.survivors.has(survivor) { result.has(survivor) }
  claim if @can_find_supports(proof_members) { is_inductive(@survey.log.effects, result) }

  if proof_members is some(members) and members.has(survivor) {
    members
  } else {
    @elimination.survivors
  }
}

// "In the domain" has supports like any survivor. It's true before every step, so it's never one.
fn Findings.supports(self, statement: Size, proof_members: BitSet?) -> List<Support<State>>
    fails Problem {
  spec is_supportable = @can_find_supports(proof_members) and @elimination.survivors.has(statement)
  claim if succeeds and is_supportable { are_supports(@machine, @statements, result, statement) }

  eligible = @eligible_for(statement, proof_members)
  needs = needs_of(@survey.log.effects, eligible, statement, @breaking[statement])
  supports = needs.map(need => Support {
    name: @statements[need.support].name,
    example: @example(need.effect),
  })

  prove every at, need in needs {
    need.support < @statements.size
      and supports[at].name == @statements[need.support].name
      and if @is_sound() { @shows(supports[at].example, need.effect) }
  }

  proof if is_supportable {
    supports_are_enough(@machine, @statements, @survey.log.effects, supports, statement)
  }

  prove if is_supportable { are_all_needed(@machine, @statements, supports, statement) }
  supports
}

fn Findings.names(self, numbers: BitSet) -> List<Text> {
  claim every name: Text {
    (any each in result { each == name }) == is_named(@statements, numbers, name)
  }

  numbers.list()
    .filter(number => number != in_domain(@statements))
    .map(number => @statements[number].name)
}
