// Compares the engine with a plain recursive interpreter, on charts that are made up at random.
// The model has a tree of its own, and saves history as a state is left, as the textbooks do.
import random
import ../fixtures { chart_of }
import ./charts { Chart, TransitionId }
import ./engine { run_all }
import ./random_charts { Check, Deed, Edge, Node, chart_text, event_count, random_nodes }
import ./traces { Step }

// What the model knows at one small step.
pub data Entry { text: Text, active: Set<Int>, values: List<Int> }

// An edge is known by its node, and its place among that node's edges.
data Choice { source: Int, place: Int }

pub type Model {
  nodes: List<Node>,
  active: Set<Int> = Set(),
  // For each node that has been left, the nodes inside it that were active until then.
  saved: Map<Int, List<Int>> = Map(),
  values: List<Int> = [0, 0],
  waiting: List<Int> = [],
  // The steps of the latest event, or of the power coming on.
  pub readonly log: List<Entry> = [],
  // Where in the power-on's log the starting states had all been entered.
  pub readonly started_at: Int = 0,
  pub readonly is_stuck: Bool = false,
}

pub fn Model.new(take nodes: List<Node>) -> Model {
  var model = Model { nodes }
  model.active.add(0)
  model.note("power")
  model.enter_children(0, 0, [])
  model.started_at = model.log.size - 1
  model.settle()
  model
}

pub fn Model.send(edit self, event: Int) {
  @log.clear()
  @note("arrive e{event}")
  @handle(event)
  @settle()
}

// Feeds a queue to the model, and returns the log of the power-on and of each event that begins.
pub fn logs_of(nodes: [Node], events: [Int]) -> List<List<Entry>> {
  var model = Model(copy nodes)
  var logs: List<List<Entry>> = [model.log]
  for event in events {
    if model.is_stuck { break }
    model.send(event)
    logs.push(model.log)
  }

  logs
}

// All that the model's future depends on, once an event has finished.
pub fn Model.situation(self) -> Text {
  var text = @values.map(value => "{value}").join(" ")
  for id in 1..@nodes.size {
    memory = (@saved.get(id) else []).map(inner => "{inner}").join(" ")
    text += if @active.has(id) { ", active" } else { ", {memory}" }
  }

  text
}

fn Model.note(edit self, text: Str) { @log.push(Entry { text, active: @active, values: @values }) }

fn Model.settle(edit self) {
  while not @waiting.is_empty() {
    if @log.size >= 1000 {
      @is_stuck = true
      return @note("give up")
    }

    event = @waiting.remove(0)
    @note("signal e{event}")
    @handle(event)
  }

  @note("finish")
}

fn Model.handle(edit self, event: Int) {
  chosen = @select(0, event)
  if chosen.is_empty() { @note("ignore e{event}") }

  var left_by = Map<Int, Choice>()
  for choice in chosen {
    if left_by.get(choice.source) is some(winner) {
      @note("preempt {choice.name()} by {winner.name()}")
    } else {
      for id in @follow(choice) { _ = left_by.get_or_insert(id, choice) }
    }
  }
}

fn Choice.name(self) -> Text { "S{@source}.{@place}" }

fn Model.select(edit self, id: Int, event: Int) -> List<Choice> {
  var chosen = List<Choice>()
  if not @active.has(id) { return chosen }
  node = copy @nodes[id]
  for child in node.children { chosen.append(@select(child, event)) }

  for place, edge in node.edges {
    if edge.event != event { continue }
    choice = Choice { source: id, place }
    if chosen.first() is some(winner) {
      @note("outrank {choice.name()} by {winner.name()}")
    } else if edge.guard is some(guard) {
      @note("test {choice.name()} {@passes(guard)}")
      if @passes(guard) { chosen.push(choice) }
    } else {
      chosen.push(choice)
    }
  }

  chosen
}

fn Model.passes(self, guard: Check) -> Bool {
  match guard {
    :inside(id) => @active.has(id)
    :outside(id) => not @active.has(id)
    :equals(variable, value) => @values[variable] == value
    :rising => @values[0] < @values[1]
  }
}

// Returns the nodes that were left.
fn Model.follow(edit self, choice: Choice) -> List<Int> {
  edge: Edge = copy @nodes[choice.source].edges[choice.place]
  @note("fire {choice.name()}")
  target = edge.target else {
    @perform(edge.deeds, choice.name())
    return []
  }

  // The innermost node that is or holds both ends restarts, unless it's a region between the two.
  shared = @path_to(choice.source).last_where(id => @path_to(target).has(id)) else 0
  restarts = shared == choice.source or shared == target or @nodes[shared].is_parallel
  left = if restarts { @exit(shared) } else { @exit_children(shared) }
  @perform(edge.deeds, choice.name())
  remembered = (@saved.get(target) else []).filter(
    id => edge.history == 2 or (edge.history == 1 and @nodes[id].parent == target)
  )
  if restarts {
    @enter(shared, target, remembered)
  } else {
    @enter_children(shared, target, remembered)
  }

  left
}

fn Model.path_to(self, id: Int) -> List<Int> {
  if id == 0 { [0] } else { @path_to(@nodes[id].parent) + [id] }
}

fn Model.exit_children(edit self, id: Int) -> List<Int> {
  var left = List<Int>()
  for child in @nodes[id].children.reversed() {
    if @active.has(child) { left += @exit(child) }
  }

  left
}

fn Model.exit(edit self, id: Int) -> List<Int> {
  inside = @exit_children(id)
  @saved[id] = inside
  @perform(copy @nodes[id].exit, "exit S{id}")
  _ = @active.swap_remove(id)
  @note("leave S{id}")
  inside + [id]
}

fn Model.enter_children(edit self, id: Int, target: Int, remembered: [Int]) {
  node = copy @nodes[id]
  wanted = @path_to(target) + remembered
  choice =
    node.children.first_where(child => wanted.has(child)) else (node.children.first() else return)
  for child in node.children {
    if child == choice or node.is_parallel { @enter(child, target, remembered) }
  }
}

fn Model.enter(edit self, id: Int, target: Int, remembered: [Int]) {
  reason = if @nodes[@nodes[id].parent].is_parallel {
    "parallel"
  } else if id == target {
    "target"
  } else if remembered.has(id) {
    "remembered"
  } else if @path_to(target).has(id) {
    "on_the_way"
  } else {
    "first_child"
  }

  @active.add(id)
  @note("enter S{id} {reason}")
  @perform(copy @nodes[id].entry, "entry S{id}")
  @enter_children(id, target, remembered)
}

fn Model.perform(edit self, deeds: [Deed], owner: Str) {
  for deed in deeds {
    match deed {
      :set(variable, value) => @values[variable] = value
      :mirror(variable, other) => @values[variable] = 2 - @values[other]
      :raise(event) => @waiting.push(event)
    }

    @note("{owner} / {deed.text()}")
  }
}

fn transition_name(chart: Chart, id: TransitionId) -> Text {
  source = chart.transitions[id].source
  "{chart.states[source].name}.{chart.transitions[..id].count(other => other.source == source)}"
}

// Puts one of the engine's steps as the model would.
fn entry_for(chart: Chart, step: Step) -> Entry {
  text = match step.happening {
    :power_on => "power"
    :arrive(event) => "arrive {event}"
    :refuse(event) => "refuse {event}"
    :take_signal(event) => "signal {event}"
    :test_guard(id, passed) => "test {transition_name(chart, id)} {passed}"
    :outrank(loser, winner) =>
      "outrank {transition_name(chart, loser)} by {transition_name(chart, winner)}"
    :ignore(event) => "ignore {event}"
    :fire(id) => "fire {transition_name(chart, id)}"
    :preempt(loser, winner) =>
      "preempt {transition_name(chart, loser)} by {transition_name(chart, winner)}"
    :exit(id) => "leave {chart.states[id].name}"
    :act(action, :entry(id)) => "entry {chart.states[id].name} / {action.text}"
    :act(action, :exit(id)) => "exit {chart.states[id].name} / {action.text}"
    :act(action, :transition(id)) => "{transition_name(chart, id)} / {action.text}"
    :enter(id, reason) => "enter {chart.states[id].name} {reason.name}"
    :finish => "finish"
    :give_up => "give up"
  }

  var active = Set<Int>()
  for id, state in chart.states {
    if step.after.active[id] { active.add(state.name.strip_prefix("S")?.to_int() else 0) }
  }

  Entry { text, active, values: step.after.values.map(value => Int(value)) }
}

test "the engine takes the same steps as the model, with the same states and values" (seed: u64) {
  nodes = random_nodes(seed)
  var rng = random.new(~seed)
  events = List.filled_by(20, _ => Int(rng.below(event_count)))
  run = run_all(chart_of(chart_text(nodes)), events.map(event => "e{event}"))

  var expected = List<(Int, Entry)>()
  for turn, log in logs_of(nodes, events) { expected += log.map(entry => (Int(turn), entry)) }

  for at, step in run.steps {
    expect expected.get(at) == (step.turn, entry_for(run.chart, step))
  }

  expect run.steps.size == expected.size
}

test "the random charts come to every kind of step" {
  var words = Set<Text>()
  events = List.filled_by(20, turn => Int(turn * turn / 3 % event_count))
  for seed in 0..60 {
    for log in logs_of(random_nodes(u64(seed)), events)[1..] {
      for entry in log {
        words.extend(entry.text.words().list().map(word => "{word}"))
      }
    }
  }

  steps = "signal true false outrank ignore preempt exit entry raise give"
  reasons = "target on_the_way first_child remembered parallel"
  for word in "{steps} {reasons}".words() { expect words.has(word) }
}
