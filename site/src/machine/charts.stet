// A statechart: states nested inside others, and the transitions between them.
import ./conditions { Condition, Number, StateId, Sum, VariableId }

// A region is in one of its children at a time, and a parallel state is in all of them.
pub type Kind = leaf | region | parallel

pub type Effect = assign(VariableId, Sum) | raise(Text)
pub data Action { text: Text, effect: Effect }
pub data Guard { text: Text, condition: Condition }

pub data State {
  name: Text,
  kind: Kind,
  parent: StateId,
  // The states inside this one are those that come after it and before `end`.
  end: StateId,
  entry: List<Action> = [],
  exit: List<Action> = [],
  line: Size = 0,
  starts_column: Bool = false,
}

// How much of what a state last had active it takes up again: nothing, its child, or every level.
pub type History = fresh | shallow | deep
pub data Target { state: StateId, history: History = :fresh }

// A transition with no target runs its actions and leaves no state.
pub data Transition {
  source: StateId,
  event: Text,
  guard: Guard? = none,
  actions: List<Action> = [],
  target: Target? = none,
  line: Size = 0,
}

pub type TransitionId = Size

// Buttons and sensors come from outside. A signal is raised by one of the chart's own actions.
pub type Origin = button | sensor | signal
pub data Event { name: Text, origin: Origin }
pub data Variable { name: Text, initial: Number, is_switch: Bool }

// The region that holds the whole chart. It's always active, and is never drawn.
pub const root: StateId = 0

pub type Chart {
  pub readonly states: List<State>,
  pub readonly transitions: List<Transition>,
  pub readonly variables: List<Variable>,
  pub readonly events: List<Event>,
}
  claim is_tree(@states)
  claim are_linked(@states, @transitions)
  claim are_inner_first(@states, @transitions)

// Returns none unless the parts fit together, so that the engine's proofs needn't trust the parser.
pub fn Chart.of(
  take states: List<State>,
  take transitions: List<Transition>,
  take variables: List<Variable>,
  take events: List<Event>,
) -> Chart? {
  if not is_tree(states) or not are_linked(states, transitions) { return none }
  if not are_inner_first(states, transitions) { return none }
  Chart { states, transitions, variables, events }
}

// Whether `inner` is inside `outer`, at any depth.
pub fn Chart.encloses(self, outer: StateId, inner: StateId) -> Bool {
  outer < inner < @states[outer].end
}

// Whether `inner` is `outer` itself, or is inside it.
pub fn Chart.covers(self, outer: StateId, inner: StateId) -> Bool {
  outer <= inner < @states[outer].end
}

pub fn Chart.is_child(self, child: StateId, parent: StateId) -> Bool {
  root < child < @states.size and @states[child].parent == parent
}

// Whether this is one of the buttons or sensors, which are all that can come from outside.
pub fn Chart.has_input(self, name: Str) -> Bool {
  @events.any(event => event.name == name and event.origin != :signal)
}

fn is_tree(states: [State]) -> Bool {
  if states.is_empty() or states[root].kind != :region or states[root].end != states.size {
    return false
  }

  for id, state in states {
    if not id < state.end <= states.size { return false }
    if (state.kind == :leaf) != (state.end == id + 1) { return false }
    if state.parent >= max(id, 1) { return false }
  }

  // The parents and the ends have to agree about which states are inside which.
  for outer, state in states {
    for inner in 1..states.size {
      is_inside = outer < inner < state.end
      if is_inside != (outer <= states[inner].parent < state.end) { return false }
      if is_inside and states[inner].end > state.end { return false }
    }
  }

  true
}

fn are_linked(states: [State], transitions: [Transition]) -> Bool {
  transitions.all(transition => {
    root < transition.source < states.size
      and root < (transition.target?.state else transition.source) < states.size
  })
}

// A state's transitions come after those of all the states inside it.
fn are_inner_first(states: [State], transitions: [Transition]) -> Bool {
  for later in 0..transitions.size {
    for earlier in 0..later {
      outer = transitions[earlier].source
      if outer < transitions[later].source < states[outer].end { return false }
    }
  }

  true
}
