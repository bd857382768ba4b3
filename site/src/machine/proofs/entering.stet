part of entering

// Nothing has changed, but that the states before `end` that should be entered have been.
pub spec fn has_entered(
  chart: Chart,
  descent: Descent,
  end: Int,
  before: [Bool],
  after: [Bool],
) -> Bool {
  descent.memory.size == before.size == after.size == chart.states.size
    and every id in 0..chart.states.size {
      after[id] == if descent.top <= id < end { is_entered(chart, descent, id) } else { before[id] }
    }
}

// The states before this one are enough to tell whether it's entered, and there's room if it is.
pub proof fn ways_decide_next(
  chart: Chart,
  descent: Descent,
  ways: [Way],
  id: StateId,
  before: [Bool],
  active: [Bool],
) {
  require has_entered(chart, descent, id, before, active)
  require is_only_gap(chart, before, descent.top) and chart.covers(descent.top, id)
  require leads_to(chart, descent.top, descent.target)
  require are_ways_in(chart, descent.target, descent.memory, ways)

  spec parent = chart.states[id].parent
  spec reason = reason_to_enter(chart, active, ways, id)
  claim (reason is not none) == is_entered(chart, descent, id) and not active[id]
  claim if reason is not none {
    reason == reason_for(chart, descent.target, id, descent.memory[parent])
      and has_room(chart, active, parent)
  }
}

pub proof fn entering_leaves_no_gaps(
  chart: Chart,
  descent: Descent,
  ways: [Way],
  before: [Bool],
  after: [Bool],
) {
  spec top = descent.top

  require top < chart.states.size
    and has_entered(chart, descent, chart.states[top].end, before, after)
  require is_only_gap(chart, before, top)
  require are_ways_in(chart, descent.target, descent.memory, ways)

  claim has_no_gaps(chart, after)
}

pub proof fn entering_resumes(chart: Chart, descent: Descent, before: [Bool], after: [Bool]) {
  spec top = descent.top

  require top < chart.states.size
    and has_entered(chart, descent, chart.states[top].end, before, after)
  require every id, last in descent.memory {
    if last is some(child) { chart.is_child(child, id) }
  }

  claim if chart.covers(top, descent.target.state) {
    has_resumed(chart, descent.target, descent.memory, after)
  }

  if chart.covers(top, descent.target.state) {
    target_is_entered(chart, descent, descent.target.state)
  }
}

proof fn target_is_entered(chart: Chart, descent: Descent, id: StateId) {
  require descent.memory.size == chart.states.size and descent.top < chart.states.size
  require chart.covers(descent.top, id) and chart.covers(id, descent.target.state)
  claim is_entered(chart, descent, id)
  decreases id

  if id != descent.top { target_is_entered(chart, descent, chart.states[id].parent) }
}

// What a transition enters takes the place of what it leaves.
pub proof fn tops_share_a_place(chart: Chart, source: StateId, target: StateId) {
  require root < source < chart.states.size and root < target < chart.states.size

  spec left = outermost(chart, source, target)
  spec entered = outermost(chart, target, source)
  claim root < left and chart.covers(left, source) and chart.covers(entered, target)
  claim can_replace(chart, entered, left)

  outermost_is_first_stop(chart, source, target)
  outermost_is_first_stop(chart, target, source)
}

pub proof fn outermost_is_first_stop(chart: Chart, end: StateId, other: StateId) {
  require root < end < chart.states.size and root < other < chart.states.size

  spec top = outermost(chart, end, other)
  claim root < top and is_stop(chart, top, end, other)
  claim every id in top + 1..chart.states.size { not is_stop(chart, id, end, other) }

  decreases end

  if not is_stop(chart, end, end, other) {
    outermost_is_first_stop(chart, chart.states[end].parent, other)
  }
}

// On the way out from `end`, there's no need to go further than this state to get to `other`.
pub spec fn is_stop(chart: Chart, id: StateId, end: StateId, other: StateId) -> Bool {
  parent = chart.states[id].parent
  chart.covers(id, end)
    and (chart.covers(id, other)
      or (chart.states[parent].kind == :region and chart.encloses(parent, other)))
}
