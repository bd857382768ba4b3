// Works out how far out a transition has to go, and which way it comes back in.
import ./charts { Chart, Target, root }
import ./conditions { StateId }
import ./history { Descent, has_resumed, is_entered, leads_to, reason_for }
import ./scripts { outermost }
import ./snapshots { can_replace, has_no_gaps, has_room, is_only_gap }
import ./traces { EntryReason }

part proofs/entering

// The child that a region starts in, if the region is entered.
pub data Way { child: StateId, reason: EntryReason }

// The outermost state that a transition leaves, if `end` is its source, or enters, if that's its
// target. It touches nothing outside those two.
pub fn top_of(chart: Chart, end: StateId, other: StateId) -> StateId {
  require root < end < chart.states.size and root < other < chart.states.size
  claim result == outermost(chart, end, other)

  var top = end
  while not chart.covers(top, other) {
    // Going one state further out doesn't change the answer.
    invariant outermost(chart, top, other) == outermost(chart, end, other)

    parent = chart.states[top].parent
    if chart.states[parent].kind == :region and chart.encloses(parent, other) { break }
    top = parent
  }

  top
}

// Returns the way into each of the chart's states.
pub fn ways_into(chart: Chart, target: Target, memory: [StateId?]) -> List<Way> {
  proved require memory.size == chart.states.size
  proved require every id, last in memory {
    if last is some(child) { chart.is_child(child, id) }
  }

  claim are_ways_in(chart, target, memory, result)

  List.filled_by(chart.states.size, id => way_into(chart, id, target, memory[id]))
}

pub spec fn are_ways_in(chart: Chart, target: Target, memory: [StateId?], ways: [Way]) -> Bool {
  opaque
  ways.size == chart.states.size
    and every id, way in ways { is_way_in(chart, id, target, memory[id], way) }
}

// A region is to enter just the one child, and for that reason.
spec fn is_way_in(chart: Chart, region: StateId, target: Target, last: StateId?, way: Way) -> Bool {
  if chart.states[region].kind == :region {
    chart.is_child(way.child, region) and every id in 1..chart.states.size {
      if chart.states[id].parent == region {
        reason_for(chart, target, id, last) == if id == way.child { some(way.reason) } else { none }
      }
    }
  }
}

pub fn reason_to_enter(chart: Chart, active: [Bool], ways: [Way], id: StateId) -> EntryReason? {
  parent = chart.states[id].parent
  if not active[parent] { return none }
  if chart.states[parent].kind == :parallel { return :parallel }
  if ways[parent].child == id { ways[parent].reason } else { none }
}

fn way_into(chart: Chart, region: StateId, target: Target, last_child: StateId?) -> Way {
  require region < chart.states.size
  proved require if last_child is some(last) { chart.is_child(last, region) }
  claim is_way_in(chart, region, target, last_child, result)
  claim if chart.encloses(region, target.state) {
    chart.is_child(result.child, region) and chart.covers(result.child, target.state)
  }

  if chart.encloses(region, target.state) {
    child = child_toward(chart, region, target.state)
    return Way { child, reason: if child == target.state { :target } else { :on_the_way } }
  }

  uses_memory = match target.history {
    :fresh => false
    :shallow => region == target.state
    :deep => chart.covers(target.state, region)
  }

  if uses_memory and last_child is some(child) { return Way { child, reason: :remembered } }
  Way { child: region + 1, reason: :first_child }
}

fn child_toward(chart: Chart, outer: StateId, inner: StateId) -> StateId {
  require outer < chart.states.size and chart.encloses(outer, inner)
  claim chart.is_child(result, outer) and chart.covers(result, inner)

  var child = inner
  while chart.states[child].parent != outer { child = chart.states[child].parent }

  child
}
