// All that the machine knows at one instant, and what it means for that to be in good order.
import ./charts { Chart, Effect, root }
import ./conditions { Number, StateId, max_number }

pub data Snapshot {
  // These two have an item for each state.
  active: List<Bool>,
  last_child: List<StateId?>,
  values: List<Number>,
  // The events that actions have raised, and that haven't yet had their turn.
  signals: List<Text> = [],
}

pub fn Snapshot.switched_off(chart: Chart) -> Snapshot {
  Snapshot {
    active: List.filled_by(chart.states.size, id => id == root),
    last_child: List<StateId?>.filled(chart.states.size, none),
    values: chart.variables.map(variable => variable.initial),
  }
}

// A number that would pass its limit stops there, and the trace says so.
pub fn Snapshot.apply(edit self, effect: Effect) {
  match effect {
    :assign(variable, sum) => @values[variable] = sum.total(@values).clamp(-max_number, max_number)
    :raise(event) => @signals.push(event)
  }
}

// This holds after every small step, even in the middle of a transition.
pub spec fn is_sound(chart: Chart, now: Snapshot) -> Bool {
  now.active.size == chart.states.size
    and now.last_child.size == chart.states.size
    and now.active[root]
    and has_no_orphans(chart, now.active)
    and has_no_rivals(chart, now.active)
    and every id, last in now.last_child {
      if last is some(child) { chart.is_child(child, id) }
    }
}

// No state is active unless its parent is.
pub spec fn has_no_orphans(chart: Chart, active: [Bool]) -> Bool {
  every id in 1..chart.states.size {
    if active[id] { active[chart.states[id].parent] }
  }
}

// No region has two active children.
pub spec fn has_no_rivals(chart: Chart, active: [Bool]) -> Bool {
  every one in 1..chart.states.size {
    every other in 1..chart.states.size {
      parent = chart.states[one].parent
      if chart.states[parent].kind == :region and chart.states[other].parent == parent {
        one == other or not (active[one] and active[other])
      }
    }
  }
}

// Every active region has an active child, and an active parallel state has all of its children.
pub spec fn has_no_gaps(chart: Chart, active: [Bool]) -> Bool {
  every id, state in chart.states {
    (if active[id] and state.kind == :region { has_active_child(chart, active, id) })
      and (if active[state.parent] and chart.states[state.parent].kind == :parallel { active[id] })
  }
}

pub spec fn has_active_child(chart: Chart, active: [Bool], parent: Int) -> Bool {
  any child in 1..chart.states.size { chart.states[child].parent == parent and active[child] }
}
