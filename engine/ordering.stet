// Puts the statements in the order that numbers them: the safety claim, and then the rest by name.
import ./machine { Statement }
import ./meaning { has_distinct_names }
import ./problem { Problem }

// Sorting makes the whole report independent of the candidates' order, and not just the survivors.
pub fn in_order<State: Owned + Copy>(
  safety: Statement<State>,
  candidates: [Statement<State>],
) -> List<Statement<State>> fails Problem {
  claim if succeeds {
    result.size > 0 and identical(result[0], safety) and has_distinct_names(result)
  }

  claim if succeeds {
    every a in candidates {
      any b in result { identical(a, b) }
    }
  }

  claim if succeeds {
    every i in 1..result.size {
      any b in candidates { identical(result[i], b) }
    }
  }

  claim if succeeds {
    is_permutation(result[1..], candidates)
      and every i in 2..result.size { result[i - 1].name < result[i].name }
  }

  var statements = candidates.sorted_by(candidate => candidate.name[..])
  statements.insert(0, safety)
  refuse_duplicates(statements)
  statements
}

// Facts are numbered by name too. One may share a statement's name, but not another fact's.
pub fn facts_in_order<State: Owned + Copy>(facts: [Statement<State>]) -> List<Statement<State>>
    fails Problem {
  claim if succeeds {
    is_permutation(result, facts)
      and every i in 1..result.size { result[i - 1].name < result[i].name }
  }

  sorted = facts.sorted_by(fact => fact.name[..])
  refuse_duplicates(sorted)
  sorted
}

fn refuse_duplicates<State: Owned>(statements: [Statement<State>]) fails Problem {
  claim if succeeds { has_distinct_names(statements) }

  var names = Set<Text>()
  for statement in statements {
    if not names.add(statement.name) { fail :duplicate_name(statement.name) }
  }
}

pub proof fn sorts_agree<State: Owned + Copy>(
  safety: Statement<State>,
  a: [Statement<State>],
  b: [Statement<State>],
) {
  require is_permutation(a, b)
  claim if in_order(safety, a) returns first and in_order(safety, b) returns second {
    identical(first, second)
  }

  if in_order(safety, a) returns first and in_order(safety, b) returns second {
    permutation_sorted(first[1..], second[1..], (x, y) => x.name < y.name)
  }
}
