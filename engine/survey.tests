import ./machine { Step }
import ./samples { add_two, digit }

fn is_below(n: Int, limit: Int) -> Bool {
  require 0 <= n <= 9

  n < limit
}

fn survey_within(budget: Int) -> Survey {
  below_five = Statement<Int> { name: "below five", holds: is_below(_, 5) }
  run(Machine<Int>.new(digit, [0], add_two), [below_five], budget)
}

test "only the first step with each harmful effect is kept" {
  log = survey_within(100).log

  // 3 has the same effect as 4, but 4 is reachable and so is examined first.
  expect log.steps.map(step => step.state) == [4, 8]

  // The first breaks the statement, and the second leaves the domain.
  expect log.effects.map(effect => (effect.before.list(), effect.after.list()))
    == [([0, 1], [1]), ([1], [])]
}

test "a survey is complete only if the budget covers every state and step" {
  budget = each(0..23)
  survey = survey_within(budget)
  expect survey.states + survey.steps == min(budget, 20)
  expect survey.is_complete == (budget >= 20)
}

fn differs(n: Int, other: Int) -> Bool { n != other }

test "a skipped state is counted, has no steps, and is never reached" {
  survey = run(Machine<Int>.new(digit, [0], add_two, differs(_, 4)), [], 100)
  expect (survey.states, survey.steps, survey.skipped) == (10, 9, 1)
  expect survey.reached.arrivals.keys() == [0, 2]

  // The step from 2 to 4 is the first to leave the domain.
  expect survey.log.steps.map(step => step.state) == [2]
}

test "a system has to start somewhere in its domain" {
  expect Machine<Int>.new(digit, [], add_two) fails :no_initial_states
  expect Machine<Int>.new(digit, [3, 10], add_two) fails :initial_outside_domain(1)
  expect Machine<Int>.new(digit, [-1], add_two) fails :initial_outside_domain(0)
  expect Machine<Int>.new(digit, [3, 4], add_two, differs(_, 4)) fails :initial_outside_domain(1)
}

fn add_one_or_three(n: Int) -> List<Step<Int>> {
  [Step { action: "add one", after: n + 1 }, Step { action: "add three", after: n + 3 }]
}

test "a route is a shortest one, from whichever initial state is nearest" {
  machine = Machine<Int>.new(digit, [0, 2, 0], add_one_or_three)
  survey = run(machine, [], 100)
  expect survey.states == 10

  route = survey.reached.route_through(StepId { state: 8, position: 0 }) else panic("no route")
  expect route.map(id => (id.state, id.position)) == [(2, 1), (5, 1), (8, 0)]

  path = machine.follow(route)
  expect path.start == 2 and path.steps.map(step => step.after) == [5, 8, 9] and path.end() == 9
}

test "a state that isn't reachable has no route" {
  expect survey_within(100).reached.route_through(StepId { state: 3, position: 0 }) is none
}
