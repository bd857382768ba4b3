// Reads a whole chart from its text. washer.chart shows what that looks like.
import ../machine/charts {
  Action, Chart, Event, History, Kind, Origin, State, Target, Transition, Variable, root,
}
import ../machine/conditions { StateId }
import ./expressions { Names, read_action, read_event, read_guard, read_number, read_state }
import ./tokens { Mistake, Reader, Token }

// A larger chart couldn't be drawn again quickly enough as it's typed.
pub const max_states = 60
pub const max_transitions = 120

// The parts of a chart that have been read so far.
type Parts { names: Names, states: List<State>, transitions: List<Transition> = [] }

pub fn parse_chart(text: Str) -> Chart fails Mistake {
  var reader = Reader(text)
  var parts = Parts {
    names: Names { states: state_names(reader.tokens) },
    states: [State { name: "", kind: :region, parent: root, end: 0 }],
  }

  while not reader.is_at_end() {
    if not parts.read_declaration(edit reader) and not parts.read_child(edit reader, root) {
      fail reader.expected("“state”, “parallel”, “var”, “button”, “sensor” or “signal”")
    }
  }

  if parts.states.size == 1 { fail reader.expected("a state") }
  parts.states[root].end = parts.states.size
  Chart.of(parts.states, parts.transitions, parts.names.variables, parts.names.events)
    else panic("states are listed as they open, and transitions as their states close")
}

// A transition can name a state that comes later, so all the names are gathered first.
fn state_names(tokens: [Token]) -> List<Text> {
  var names: List<Text> = [""]
  for at in 1..tokens.size {
    if tokens[at - 1].text is "state" | "parallel" { names.push(tokens[at].text) }
  }

  names
}

// Returns false if no declaration comes next.
fn Parts.read_declaration(edit self, edit reader: Reader) -> Bool {
  if reader.eat("var") {
    @declare_variable(edit reader)
    while reader.eat(",") { @declare_variable(edit reader) }
    return true
  }

  origin = Origin.from_name(reader.peek()) else return false
  reader.demand(origin.name)
  @declare_event(edit reader, origin)
  while reader.eat(",") { @declare_event(edit reader, origin) }
  true
}

fn Parts.declare_variable(edit self, edit reader: Reader) {
  name = reader.name("a name for the variable")
  if @names.variables.any(variable => variable.name == name.text) { fail taken("a variable", name) }

  reader.demand("=")
  is_switch = reader.peek() is "on" | "off"
  initial = if reader.eat("on") {
    1
  } else if reader.eat("off") {
    0
  } else {
    read_number(edit reader)
  }

  @names.variables.push(Variable { name: name.text, initial, is_switch })
}

fn Parts.declare_event(edit self, edit reader: Reader, origin: Origin) {
  name = reader.name("a name for the event")
  if @names.events.any(event => event.name == name.text) { fail taken("an event", name) }
  @names.events.push(Event { name: name.text, origin })
}

fn taken(what: Str, name: Token) -> Mistake {
  Mistake { message: "There's already {what} called “{name.text}”.", at: name }
}

// Reads a state and all that's in it. Returns false if no state comes next.
fn Parts.read_child(edit self, edit reader: Reader, parent: StateId) -> Bool fails Mistake {
  if reader.peek() is not "column" | "state" | "parallel" { return false }

  id = @states.size
  @states.push(@read_heading(edit reader, parent))
  if reader.eat("\{") { @read_body(edit reader, id) }
  @states[id].end = @states.size
  if @states.size == id + 1 { @states[id].kind = :leaf }
  true
}

fn Parts.read_heading(self, edit reader: Reader, parent: StateId) -> State {
  starts_column = reader.eat("column")
  kind: Kind = if reader.eat("parallel") { :parallel } else { :region }
  if kind == :region { reader.demand("state") }

  name = reader.name("a name for the state")
  if @states.any(state => state.name == name.text) { fail taken("a state", name) }
  if @states.size > max_states {
    fail Mistake { message: "A chart can have at most {max_states} states.", at: name }
  }

  State { name: name.text, kind, parent, end: 0, line: name.line, starts_column }
}

fn Parts.read_body(edit self, edit reader: Reader, id: StateId) fails Mistake {
  var own = List<Transition>()
  while not reader.eat("}") {
    if reader.eat("entry") {
      @states[id].entry.append(read_actions(edit reader, @names))
    } else if reader.eat("exit") {
      @states[id].exit.append(read_actions(edit reader, @names))
    } else if reader.eat("on") {
      own.push(read_transition(edit reader, @names, id))
    } else if not @read_child(edit reader, id) {
      fail reader.expected(
        "“on”, “entry”, “exit”, a state or the “}” that closes {@states[id].name}"
      )
    }
  }

  // Adding them only now puts them after those of the states inside, which have priority.
  @transitions.append(own)
  if @transitions.size > max_transitions {
    fail Mistake {
      message: "A chart can have at most {max_transitions} transitions.",
      at: reader.previous(),
    }
  }
}

// Reads what follows `on`, as in `start [in Shut] / rinses = 1 -> Running`.
fn read_transition(edit reader: Reader, names: Names, source: StateId) -> Transition {
  line = reader.previous().line
  var transition = Transition { source, event: read_event(edit reader, names), line }
  if reader.eat("[") {
    transition.guard = read_guard(edit reader, names)
    reader.demand("]")
  }

  if reader.peek() == "/" { transition.actions = read_actions(edit reader, names) }
  if reader.eat("->") {
    transition.target = read_target(edit reader, names)
    if reader.eat("/") {
      fail Mistake {
        message: "Actions go before the arrow, as in “on a / n = 1 -> B”.",
        at: reader.previous(),
      }
    }
  }

  transition
}

fn read_actions(edit reader: Reader, names: Names) -> List<Action> {
  reader.demand("/")
  var actions: List<Action> = [read_action(edit reader, names)]
  while reader.eat(",") { actions.push(read_action(edit reader, names)) }
  actions
}

fn read_target(edit reader: Reader, names: Names) -> Target {
  var history = History.fresh
  if reader.eat("deep") {
    reader.demand("history")
    history = :deep
  } else if reader.eat("history") {
    history = :shallow
  }

  Target { state: read_state(edit reader, names), history }
}
