// Compares the engine with a plain recursive interpreter, on charts that are made up at random.
// The model has a tree of its own, and saves history as a state is left, as the textbooks do.
import random
import ../language/parser { parse_chart }
import ./engine { run_all }

// Node 0 is the root. The guard is `in S{guard}`, and history is 0 for none, 1 or 2 for deep.
data Node { parent: Int, is_parallel: Bool, children: List<Int> = [], edges: List<Edge> = [] }
data Edge { event: Int, guard: Int?, raises: Int?, target: Int?, history: Int }

const event_count = 3

fn random_nodes(seed: u64) -> List<Node> {
  var rng = random.new(seed)
  var nodes: List<Node> = [Node { parent: 0, is_parallel: false }]
  count = 2 + rng.below(12)
  for id in 1..=count {
    parent = rng.below(id)
    nodes[parent].children.push(id)
    nodes.push(Node { parent, is_parallel: rng.below(3) == 0 })
  }

  for _ in 0..count * 2 {
    event = rng.below(event_count)
    edge = Edge {
      event,
      guard: if rng.below(3) == 0 { 1 + rng.below(count) } else { none },
      // An event only raises a later one, so that every run ends.
      raises: if rng.below(4) == 0 and event + 1 < event_count { event + 1 } else { none },
      target: if rng.below(5) > 0 { 1 + rng.below(count) } else { none },
      history: rng.below(3),
    }

    source = 1 + rng.below(count)
    nodes[source].edges.push(edge)
  }

  nodes
}

pub fn random_chart_text(seed: u64) -> Text {
  nodes = random_nodes(seed)
  "button e0, e1, e2 " + nodes[0].children.map(child => node_text(nodes, child)).join(" ")
}

fn node_text(nodes: [Node], id: Int) -> Text {
  var text = "{if nodes[id].is_parallel { "parallel" } else { "state" }} S{id} \{ "
  for edge in nodes[id].edges {
    text += "on e{edge.event} "
    if edge.guard is some(state) { text += "[in S{state}] " }
    if edge.raises is some(event) { text += "/ raise e{event} " }
    if edge.target is some(state) {
      text += "-> {["", "history", "deep history"][edge.history]} S{state} "
    }
  }

  for child in nodes[id].children {
    if child % 3 == 0 { text += "column " }
    text += node_text(nodes, child)
  }

  text + "} "
}

type Model {
  nodes: List<Node>,
  active: Set<Int> = Set(),
  saved: Map<Int, Set<Int>> = Map(),
  waiting: List<Int> = [],
  log: List<Text> = [],
}

fn Model.path_to(self, id: Int) -> List<Int> {
  if id == 0 { [0] } else { @path_to(@nodes[id].parent) + [id] }
}

fn Model.select(self, id: Int, event: Int) -> List<(Int, Edge)> {
  if not @active.has(id) { return [] }
  inner = @nodes[id].children.flat_map(child => @select(child, event))
  if not inner.is_empty() { return inner }

  for edge in @nodes[id].edges {
    if edge.event == event and @active.has(edge.guard else 0) { return [(id, edge)] }
  }

  []
}

fn Model.exit_children(edit self, id: Int, before: Set<Int>, edit left: Set<Int>) {
  for child in @nodes[id].children.reversed() {
    if not @active.has(child) { continue }
    @exit_children(child, before, edit left)
    @saved[child] = before
    _ = @active.swap_remove(child)
    left.add(child)
    @log.push("-S{child}")
  }
}

fn Model.enter_children(edit self, id: Int, wanted: [Int]) {
  children = copy @nodes[id].children
  choice = children.first_where(child => wanted.has(child)) else (children.first() else return)
  for child in children {
    if child != choice and not @nodes[id].is_parallel { continue }
    @active.add(child)
    @log.push("+S{child}")
    @enter_children(child, wanted)
  }
}

fn Model.follow(edit self, source: Int, edge: Edge, edit left: Set<Int>) {
  if edge.raises is some(event) { @waiting.push(event) }
  target = edge.target else return

  var scope = @nodes[source].parent
  while @nodes[scope].is_parallel or not @path_to(@nodes[target].parent).has(scope) {
    scope = @nodes[scope].parent
  }

  @exit_children(scope, copy @active, edit left)
  var wanted = @path_to(target)
  if @saved.get(target) is some(saved) {
    for id in saved {
      if edge.history == 1 and @nodes[id].parent == target { wanted.push(id) }
      if edge.history == 2 and @path_to(id).has(target) { wanted.push(id) }
    }
  }

  @enter_children(scope, wanted)
}

fn model_log(take nodes: List<Node>, events: [Int]) -> List<Text> {
  var model = Model { nodes }
  model.active.add(0)
  model.enter_children(0, [])
  for event in events {
    model.waiting.push(event)
    while not model.waiting.is_empty() {
      var left = Set<Int>()
      next = model.waiting.remove(0)
      for (source, edge) in model.select(0, next) {
        if not left.has(source) { model.follow(source, edge, edit left) }
      }
    }
  }

  model.log
}

test "the engine leaves and enters the same states as the model, in the same order" (seed: u64) {
  var rng = random.new(~seed)
  events = List.filled_by(20, _ => Int(rng.below(event_count)))
  run = run_all(Frozen.of(parse_chart(random_chart_text(seed))), events.map(event => "e{event}"))

  var log = List<Text>()
  for step in run.steps {
    if step.happening is :exit(id) { log.push("-{run.chart.states[id].name}") }
    if step.happening is :enter(id, _) { log.push("+{run.chart.states[id].name}") }
  }

  expect log == model_log(random_nodes(seed), events)
}
