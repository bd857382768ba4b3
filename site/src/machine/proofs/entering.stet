part of entering

// Nothing has changed, but that the states before `end` that should be entered have been.
pub spec fn has_entered(
  chart: Chart,
  descent: Descent,
  end: Int,
  before: [Bool],
  after: [Bool],
) -> Bool {
  descent.memory.size == before.size == after.size == chart.states.size
    and every id in 0..chart.states.size {
      after[id]
        == if descent.scope < id < end { is_entered(chart, descent, id) } else { before[id] }
    }
}

// The states before this one are enough to tell whether it's entered, and there's room if it is.
pub proof fn ways_decide_next(
  chart: Chart,
  descent: Descent,
  ways: [Way],
  id: StateId,
  before: [Bool],
  active: [Bool],
) {
  require has_entered(chart, descent, id, before, active)
  require is_only_gap(chart, before, descent.scope) and chart.encloses(descent.scope, id)
  require are_ways_in(chart, descent.target, descent.memory, ways)

  spec parent = chart.states[id].parent
  spec reason = reason_to_enter(chart, active, ways, id)
  claim (reason is not none) == is_entered(chart, descent, id) and not active[id]
  claim if reason is not none {
    reason == reason_for(chart, descent.target, id, descent.memory[parent])
      and has_room(chart, active, parent)
  }
}

pub proof fn entering_leaves_no_gaps(
  chart: Chart,
  descent: Descent,
  ways: [Way],
  before: [Bool],
  after: [Bool],
) {
  spec scope = descent.scope

  require scope < chart.states.size
    and has_entered(chart, descent, chart.states[scope].end, before, after)
  require is_only_gap(chart, before, scope)
  require are_ways_in(chart, descent.target, descent.memory, ways)

  claim has_no_gaps(chart, after)
}

pub proof fn entering_resumes(chart: Chart, descent: Descent, before: [Bool], after: [Bool]) {
  spec scope = descent.scope

  require scope < chart.states.size
    and has_entered(chart, descent, chart.states[scope].end, before, after)
  require every id, last in descent.memory {
    if last is some(child) { chart.is_child(child, id) }
  }

  claim if chart.encloses(scope, descent.target.state) {
    has_resumed(chart, descent.target, descent.memory, after)
  }

  if chart.encloses(scope, descent.target.state) {
    target_is_entered(chart, descent, descent.target.state)
  }
}

proof fn target_is_entered(chart: Chart, descent: Descent, id: StateId) {
  require descent.memory.size == chart.states.size and descent.scope < chart.states.size
  require chart.covers(descent.scope, id) and chart.covers(id, descent.target.state)
  claim is_entered(chart, descent, id)
  decreases id

  if id != descent.scope { target_is_entered(chart, descent, chart.states[id].parent) }
}

proof fn region_round_is_innermost(chart: Chart, one: StateId, other: StateId) {
  require root < one < chart.states.size and root < other < chart.states.size

  spec scope = region_round(chart, one, other)
  claim is_region_round(chart, scope, one, other)
  claim every id in scope + 1..chart.states.size { not is_region_round(chart, id, one, other) }

  decreases one

  parent = chart.states[one].parent
  if not is_region_round(chart, parent, one, other) {
    region_round_is_innermost(chart, parent, other)
  }
}

spec fn is_region_round(chart: Chart, id: Int, one: StateId, other: StateId) -> Bool {
  chart.states[id].kind == :region and chart.encloses(id, one) and chart.encloses(id, other)
}
