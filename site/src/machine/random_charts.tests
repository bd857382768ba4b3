// Makes up charts at random, each as a tree for the model and as text for the engine.
import random

// The events are e0, e1 and e2. The variables are v0 and v1, which only ever hold 0, 1 or 2.
pub const event_count = 3

pub type Check = inside(Int) | outside(Int) | equals(variable: Int, value: Int) | rising
pub type Deed = set(variable: Int, value: Int) | mirror(variable: Int, other: Int) | raise(Int)

// History is 0 for none, 1 for one level or 2 for deep.
pub data Edge { event: Int, guard: Check?, deeds: List<Deed>, target: Int?, history: Int }

// Node 0 is the root.
pub data Node {
  parent: Int,
  is_parallel: Bool = false,
  entry: List<Deed> = [],
  exit: List<Deed> = [],
  children: List<Int> = [],
  edges: List<Edge> = [],
}

pub fn random_nodes(seed: u64) -> List<Node> {
  var rng = random.new(seed)
  var nodes: List<Node> = [Node { parent: 0 }]
  count = 2 + rng.below(12)

  // A transition only raises a later event. So only a chart whose states raise them can be endless.
  raised_by_states = if rng.below(4) == 0 { event_count - 1 } else { event_count }
  for id in 1..=count {
    parent = rng.below(id)
    nodes[parent].children.push(id)
    entry = random_deeds(edit rng, raised_by_states)
    exit = random_deeds(edit rng, raised_by_states)
    nodes.push(Node { parent, is_parallel: rng.below(3) == 0, entry, exit })
  }

  for _ in 0..count * 2 {
    event = rng.below(event_count)
    edge = Edge {
      event,
      guard: if rng.below(2) == 0 { random_check(edit rng, count) } else { none },
      deeds: random_deeds(edit rng, event + 1),
      target: if rng.below(5) > 0 { 1 + rng.below(count) } else { none },
      history: rng.below(3),
    }

    source = 1 + rng.below(count)
    nodes[source].edges.push(edge)
  }

  nodes
}

fn random_check(edit rng: random.Rng, node_count: Int) -> Check {
  match rng.below(5) {
    0 | 1 => :inside(1 + rng.below(node_count))
    2 => :outside(1 + rng.below(node_count))
    3 => :equals(rng.below(2), rng.below(3))
    else => :rising
  }
}

// No event before `least_event` is raised.
fn random_deeds(edit rng: random.Rng, least_event: Int) -> List<Deed> {
  var deeds = List<Deed>()
  for _ in 0..rng.below(3) {
    deeds.push(match rng.below(4) {
      0 if least_event < event_count => :raise(least_event + rng.below(event_count - least_event))
      1 => :mirror(rng.below(2), rng.below(2))
      else => :set(rng.below(2), rng.below(3))
    })
  }

  deeds
}

pub fn random_chart_text(seed: u64) -> Text { chart_text(random_nodes(seed)) }

pub fn chart_text(nodes: [Node]) -> Text {
  "button e0, e1 sensor e2 var v0 = 0, v1 = 0 "
    + nodes[0].children.map(child => node_text(nodes, child)).join(" ")
}

fn node_text(nodes: [Node], id: Int) -> Text {
  node = nodes[id]
  var text = "{if node.is_parallel { "parallel" } else { "state" }} S{id} \{ "
  if not node.entry.is_empty() { text += "entry {deeds_text(node.entry)}" }
  for deed in node.exit { text += "exit {deeds_text([deed])}" }
  for edge in node.edges {
    text += "on e{edge.event} "
    if edge.guard is some(guard) { text += "[{guard.text()}] " }
    if not edge.deeds.is_empty() { text += deeds_text(edge.deeds) }
    if edge.target is some(state) {
      text += "-> {["", "history", "deep history"][edge.history]} S{state} "
    }
  }

  for child in node.children {
    if child % 3 == 0 { text += "column " }
    text += node_text(nodes, child)
  }

  text + "} "
}

fn deeds_text(deeds: [Deed]) -> Text { "/ {deeds.map(deed => deed.text()).join(", ")} " }

fn Check.text(self) -> Text {
  match self {
    :inside(id) => "in S{id}"
    :outside(id) => "not in S{id}"
    :equals(variable, value) => "v{variable} == {value}"
    :rising => "v0 < v1"
  }
}

pub fn Deed.text(self) -> Text {
  match self {
    :set(variable, value) => "v{variable} = {value}"
    :mirror(variable, other) => "v{variable} = 2 - v{other}"
    :raise(event) => "raise e{event}"
  }
}
