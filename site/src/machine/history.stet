// Says which states a transition enters, including the remembered ones. The engine works that out
// in its own way, in entering.stet, and is proved to agree.
import ./charts { Chart, Target, root }
import ./conditions { StateId }
import ./traces { EntryReason }

// The way down from `top`, the outermost state that's entered. `memory` has the child that each
// state was last in.
pub spec data Descent { top: StateId, target: Target, memory: [StateId?] }

pub spec fn is_entered(chart: Chart, descent: Descent, id: StateId) -> Bool {
  require id < chart.states.size and descent.memory.size == chart.states.size
  decreases id

  if id <= descent.top { return id == descent.top }
  parent = chart.states[id].parent
  is_entered(chart, descent, parent)
    and reason_for(chart, descent.target, id, descent.memory[parent]) is not none
}

// A descent starts at its target or round it. The power coming on has the root for its target, and
// starts at the chart's first state.
pub spec fn leads_to(chart: Chart, top: StateId, target: Target) -> Bool {
  chart.covers(top, target.state) or (top == root + 1 and target == Target { state: root })
}

// Why a state is entered along with its parent, if it is. The parent was last in `last`.
pub spec fn reason_for(chart: Chart, target: Target, id: StateId, last: StateId?) -> EntryReason? {
  opaque
  parent = chart.states[id].parent
  if chart.states[parent].kind == :parallel { return :parallel }
  if id == target.state { return :target }
  if chart.encloses(id, target.state) { return :on_the_way }
  if chart.encloses(parent, target.state) { return none }
  if resumes(chart, target, parent) and last is some(child) {
    return if id == child { :remembered } else { none }
  }

  if id == parent + 1 { :first_child } else { none }
}

// History is for the target itself, and deep history for all that's inside it too.
pub spec fn resumes(chart: Chart, target: Target, region: StateId) -> Bool {
  (target.history != :fresh and region == target.state)
    or (target.history == :deep and chart.encloses(target.state, region))
}

// The target is active, and each active state that it resumes is in the child that it was last in.
pub spec fn has_resumed(chart: Chart, target: Target, memory: [StateId?], active: [Bool]) -> Bool {
  active[target.state] and every id, last in memory {
    if resumes(chart, target, id) and active[id] and last is some(child) { active[child] }
  }
}
