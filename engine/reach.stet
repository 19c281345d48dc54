// The states that a breadth-first search has reached, and the way to each.
import ./effect_log { StepId }

// The steps of a shortest way from an initial state, in order. It has at least one.
pub type Route = List<StepId>

pub type Reached {
  // The step by which each state was first reached, or none for an initial state.
  pub readonly arrivals: Map<Int, StepId?> = Map(),
  waiting: Deque<Int> = Deque(),
}

pub fn Reached.new() -> Reached {
  claim every state: Int { not result.has(state) }

  Reached {}
}

pub fn Reached.has(self, state: Int) -> Bool { @arrivals.has(state) }

// Whether `next_to_examine` has returned this state.
pub spec fn Reached.is_taken(self, state: Int) -> Bool {
  @arrivals.has(state) and not @waiting.items().has(state)
}

// `arrival` has to start in a state that was reached before.
pub fn Reached.add(edit self, state: Int, arrival: StepId?) {
  claim every other: Int {
    if @is_taken(other) { (old self).is_taken(other) }
  }

  // The first way to a state is the one that's kept.
  claim every other: Int {
    @arrivals.get(other)
      == if other == state and not (old self).has(state) {
        some(arrival)
      } else {
        (old @arrivals).get(other)
      }
  }

  if @has(state) { return }
  @arrivals[state] = arrival
  @waiting.push_back(state)
}

// Returns each reached state once, nearest first.
pub fn Reached.next_to_examine(edit self) -> Int? {
  claim every state: Int {
    if @is_taken(state) { (old self).is_taken(state) or result == state }
  }

  claim if result is none {
    every state: Int {
      if @has(state) { @is_taken(state) }
    }
  }

  claim identical(@arrivals, old @arrivals)

  @waiting.pop_front()
}

// Returns a route whose last step is this one, or none if the step's state wasn't reached.
pub fn Reached.route_through(self, last: StepId) -> Route? {
  claim if result is some(route) { @is_route(route) and route[route.size - 1] == last }

  var state = last.state, backward: Route = [last]
  while (try @arrivals.get(state)) is some(arrival) {
    invariant backward.size > 0
      and backward[0] == last
      and backward[backward.size - 1].state == state
    invariant every i in 1..backward.size { @came_by(backward[i - 1].state, backward[i]) }

    state = arrival.state
    backward.push(arrival)
  }

  backward.reversed()
}

// It starts in an initial state, and each of its other states was first reached by the step before.
pub spec fn Reached.is_route(self, route: [StepId]) -> Bool {
  route.size > 0
    and @came_by(route[0].state, none)
    and every i in 1..route.size { @came_by(route[i].state, route[i - 1]) }
}

pub spec fn Reached.came_by(self, state: Int, arrival: StepId?) -> Bool {
  @arrivals.get(state) == some(arrival)
}
