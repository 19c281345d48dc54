import ./samples { add_two, digit }

// It panics if it's asked about a state outside the domain.
fn is_in(n: Int, numbers: [Int]) -> Bool {
  require 0 <= n <= 9

  numbers.has(n)
}

fn among(numbers: [Int]) -> Statement<Int> { Statement { name: "any", holds: is_in(_, numbers) } }

test "states with the same answers share their steps, and those that break the claim have none" {
  sketch = draw(Machine<Int>.new(digit, [2, 0], add_two), Questions {
    safety: among([0, 1, 2, 3, 4, 6, 7, 8]),
    candidates: [among([8])],
    facts: [among([1, 3, 5, 7, 9])],
  })

  expect sketch.starts == Set.of([0])
  expect sketch.kinds == [
    Kind { answers: Answers { candidates: [false], facts: [false] }, next: Set.of([0, 2]) },
    Kind {
      answers: Answers { candidates: [false], facts: [true] },
      failure: StepId { state: 3, position: 0 },
      next: Set.of([1]),
    },
    Kind {
      answers: Answers { candidates: [true], facts: [false] },
      failure: StepId { state: 8, position: 0 },
    },
  ]
}

test "a skipped state is of no kind, and a step into one is a failure" {
  sketch = draw(Machine<Int>.new(digit, [0], add_two, is_in(_, [0, 2])), Questions {
    safety: among([0, 1, 2, 3, 4]),
    candidates: [],
    facts: [among([1, 3, 4])],
  })

  expect sketch.kinds == [
    Kind {
      answers: Answers { candidates: [], facts: [false] },
      failure: StepId { state: 2, position: 0 },
      next: Set.of([0]),
    },
  ]
}
