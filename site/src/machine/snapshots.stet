// All that the machine knows at one instant, and what it means for that to be in good order.
import ./charts { Chart, Effect, root }
import ./conditions { Number, StateId, max_number }

pub data Snapshot {
  // These two have an item for each state.
  active: List<Bool>,
  last_child: List<StateId?>,
  values: List<Number>,
  // The events that actions have raised, and that haven't yet had their turn.
  signals: List<Text> = [],
}

// No state is active or remembered, and each variable has its first value.
pub spec fn is_switched_off(chart: Chart, now: Snapshot) -> Bool {
  (every id, is_active in now.active { is_active == (id == root) })
    and (every last in now.last_child { last is none })
    and now.values == chart.variables.map(variable => variable.initial)
    and now.signals.is_empty()
}

pub fn Snapshot.switched_off(chart: Chart) -> Snapshot {
  Snapshot {
    active: List.filled_by(chart.states.size, id => id == root),
    last_child: List<StateId?>.filled(chart.states.size, none),
    values: chart.variables.map(variable => variable.initial),
  }
}

// A number that would pass its limit stops there, and the trace says so.
pub fn Snapshot.apply(edit self, effect: Effect) {
  match effect {
    :assign(variable, sum) => @values[variable] = sum.total(@values).clamp(-max_number, max_number)
    :raise(event) => @signals.push(event)
  }
}

// This holds after every small step, even in the middle of a transition.
pub spec fn is_sound(chart: Chart, now: Snapshot) -> Bool {
  now.active.size == chart.states.size
    and now.last_child.size == chart.states.size
    and now.active[root]
    and has_no_orphans(chart, now.active)
    and has_no_rivals(chart, now.active)
    and remembers_active_children(chart, now)
    and every id, last in now.last_child {
      if last is some(child) { chart.is_child(child, id) }
    }
}

// While a region is in one of its children, that's the one that it remembers.
spec fn remembers_active_children(chart: Chart, now: Snapshot) -> Bool {
  every id in 1..chart.states.size {
    parent = chart.states[id].parent
    if now.active[id] and chart.states[parent].kind == :region { now.last_child[parent] == id }
  }
}

// No state is active unless its parent is.
pub spec fn has_no_orphans(chart: Chart, active: [Bool]) -> Bool {
  every id in 1..chart.states.size {
    if active[id] { active[chart.states[id].parent] }
  }
}

// No region has two active children.
pub spec fn has_no_rivals(chart: Chart, active: [Bool]) -> Bool {
  every one in 1..chart.states.size {
    every other in 1..chart.states.size {
      parent = chart.states[one].parent
      if chart.states[parent].kind == :region and chart.states[other].parent == parent {
        one == other or not (active[one] and active[other])
      }
    }
  }
}

// Every active region has an active child, and an active parallel state has all of its children.
pub spec fn has_no_gaps(chart: Chart, active: [Bool]) -> Bool {
  every id in 0..chart.states.size { not is_gap(chart, active, id) }
}

pub spec fn is_gap(chart: Chart, active: [Bool], id: Int) -> Bool {
  state = chart.states[id]
  if active[id] {
    state.kind == :region and not has_active_child(chart, active, id)
  } else {
    active[state.parent] and chart.states[state.parent].kind == :parallel
  }
}

pub spec fn has_active_child(chart: Chart, active: [Bool], parent: Int) -> Bool {
  any child in 1..chart.states.size { chart.states[child].parent == parent and active[child] }
}

pub spec fn has_room(chart: Chart, active: [Bool], parent: Int) -> Bool {
  active[parent]
    and (chart.states[parent].kind == :parallel or not has_active_child(chart, active, parent))
}

// There's room for `top`, and the machine is in order but for the want of it.
pub spec fn is_only_gap(chart: Chart, active: [Bool], top: StateId) -> Bool {
  root < top < chart.states.size
    and has_room(chart, active, chart.states[top].parent)
    and every id in 0..chart.states.size {
      (id == top or id == chart.states[top].parent or not is_gap(chart, active, id))
        and not (chart.covers(top, id) and active[id])
    }
}

pub proof fn outer_is_active(chart: Chart, active: [Bool], outer: StateId, inner: StateId) {
  require active.size == chart.states.size and has_no_orphans(chart, active)
  require outer < chart.states.size
    and chart.covers(outer, inner)
    and inner < active.size
    and active[inner]
  claim active[outer]
  decreases inner

  if inner != outer {
    outer_is_active(chart, active, outer, chart.states[inner].parent)
  }
}

// Once a state has been left, it can be entered again, and so can any other child of its region.
pub proof fn leaving_makes_one_gap(
  chart: Chart,
  before: Snapshot,
  after: Snapshot,
  left: StateId,
  next: StateId,
) {
  require is_sound(chart, before) and is_sound(chart, after) and has_no_gaps(chart, before.active)
  require root < left < chart.states.size and before.active[left]
  require can_replace(chart, next, left)
  require every id, was_active in before.active {
    after.active[id] == (was_active and not chart.covers(left, id))
  }

  claim is_only_gap(chart, after.active, next)

  prove every id in next..chart.states[next].end { not after.active[id] } by {
    if after.active[id] { outer_is_active(chart, after.active, next, id) }
  }
}

pub spec fn can_replace(chart: Chart, one: StateId, other: StateId) -> Bool {
  parent = chart.states[other].parent
  one == other or (chart.is_child(one, parent) and chart.states[parent].kind == :region)
}
