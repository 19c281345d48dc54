import ./guesses { first_term }

test "the false terms are found in order, from any term on" (
  chosen: [[Bool; 2]; 4],
  answers: [Bool; 4],
) {
  var all: List<Term> = [first_term], terms = TermSet.new()
  while all.size < 8 { all.push(all[all.size - 1].next()) }
  members = all.filter(term => chosen[term.fact][if term.is_plain { 1 } else { 0 }])
  for term in all { terms.add(term) }
  for term in all.filter(each => not members.has(each)) { terms.remove(term) }

  expect all.map(term => term.fact) == [0, 0, 1, 1, 2, 2, 3, 3] and Set.of(all).size == 8
  expect all.filter(term => terms.has(term)) == members and terms.is_empty() == members.is_empty()
  for at, from in all {
    expect terms.first_false(answers, from)
      == all[at..].first_where(term => members.has(term) and answers[term.fact] != term.is_plain)
  }
}
