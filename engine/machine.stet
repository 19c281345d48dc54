// A system as its designer describes it, and the statements that are made about it.
import ./domain { Domain, Fields }
import ./problem { Problem }

// One thing that can happen next. `action` is only a label for people to read.
pub data Step<State> { action: Text, after: State }

// Something that's true or false of each state. `holds` is only asked about states in the domain.
pub data Statement<State> { name: Text, holds: fn(State) -> Bool }

pub type Machine<State: Owned + Copy + Equal> {
  pub readonly domain: Domain<State>,
  pub readonly initial: List<State>,
  pub readonly step: fn(State) -> List<Step<State>>,
}

pub fn Machine.new(
  take fields: fn(edit State, edit Fields),
  take initial: List<State>,
  take step: fn(State) -> List<Step<State>>,
) -> Machine<State> fails Problem {
  // With nowhere to start, any claim at all could be proved.
  template = initial.first() else fail :no_initial_states
  domain = Domain<State>.new(fields, template)
  for index, state in initial {
    if domain.number_of(state) is none { fail :initial_outside_domain(index) }
  }

  Machine { domain, initial, step }
}
