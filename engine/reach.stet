// The states that a breadth-first search has reached, and the way to each.
import ./effect_log { StepId }

// The steps of a shortest way from an initial state, in order. It has at least one.
pub type Route = List<StepId>

pub type Reached {
  // The step by which each state was first reached, or none for an initial state.
  arrivals: Map<Int, StepId?> = Map(),
  waiting: Deque<Int> = Deque(),
}

pub fn Reached.new() -> Reached {
  claim every state: Int { not result.is_taken(state) }

  Reached {}
}

pub fn Reached.has(self, state: Int) -> Bool { @arrivals.has(state) }

// Whether `next_to_examine` has returned this state.
pub spec fn Reached.is_taken(self, state: Int) -> Bool {
  @arrivals.has(state) and not @waiting.items().has(state)
}

// `arrival` has to start in a state that was reached before.
pub fn Reached.add(edit self, state: Int, arrival: StepId?) {
  claim every other: Int {
    if @is_taken(other) { (old self).is_taken(other) }
  }

  if @has(state) { return }
  @arrivals[state] = arrival
  @waiting.push_back(state)
}

// Returns each reached state once, nearest first.
pub fn Reached.next_to_examine(edit self) -> Int? {
  claim every state: Int {
    if @is_taken(state) { (old self).is_taken(state) or result == state }
  }

  claim if result is none {
    every state: Int {
      if @has(state) { @is_taken(state) }
    }
  }

  @waiting.pop_front()
}

// Returns a route whose last step is this one, or none if the step's state wasn't reached.
pub fn Reached.route_through(self, last: StepId) -> Route? {
  var state = last.state, backward: Route = [last]
  while (try @arrivals.get(state)) is some(arrival) {
    state = arrival.state
    backward.push(arrival)
  }

  backward.reversed()
}
