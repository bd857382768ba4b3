// Lists the steps that an event or a transition has to take, in order. A trace is proved to follow
// these scripts, with nothing left out and nothing added. None of this is ever run.
import ./charts { Action, Chart, Target, TransitionId, root }
import ./conditions { StateId }
import ./history { Descent, is_entered, reason_for }
import ./priority { Offer, is_enabled, ruling_on, wins }
import ./snapshots { Snapshot }
import ./traces { Happening, Owner }

// The steps that have to come straight after this one, which has left the machine as `now`.
pub spec fn script_after(chart: Chart, happening: Happening, now: Snapshot) -> [Happening] {
  match happening {
    :power_on => {
      descent = Descent { top: root + 1, target: Target { state: root }, memory: now.last_child }
      entry_script(chart, descent, root + 1)
    }
    :arrive(event) if not chart.has_input(event) => [Happening.refuse(event)]
    :arrive(event) | :take_signal(event) =>
      event_script(chart, Offer { event, active: now.active, values: now.values })
    :fire(id) => transition_script(chart, id, now)
    else => []
  }
}

pub spec fn event_script(chart: Chart, offer: Offer) -> [Happening] {
  opaque
  weighing_script(chart, offer, 0) + firing_script(chart, offer, 0)
}

// Each transition from `id` on that listens for the event is outranked, or has its guard tested. If
// none at all is enabled, the event is then ignored.
pub spec fn weighing_script(chart: Chart, offer: Offer, id: TransitionId) -> [Happening] {
  require offer.active.size == chart.states.size
  decreases chart.transitions.size - id

  if id >= chart.transitions.size {
    is_wanted = any other in 0..chart.transitions.size { is_enabled(chart, offer, other) }
    return if is_wanted { [] } else { [Happening.ignore(offer.event)] }
  }

  rest = weighing_script(chart, offer, id + 1)
  match ruling_on(chart, offer, id) {
    :unconcerned => rest
    :outranked(winner) => [Happening.outrank(id, winner)] + rest
    _ if chart.transitions[id].guard is none => rest
    else => [Happening.test_guard(id, is_enabled(chart, offer, id))] + rest
  }
}

// Each chosen transition from `id` on fires, unless one that has fired has left its state.
pub spec fn firing_script(chart: Chart, offer: Offer, id: TransitionId) -> [Happening] {
  require offer.active.size == chart.states.size
  decreases chart.transitions.size - id

  if id >= chart.transitions.size { return [] }
  rest = firing_script(chart, offer, id + 1)
  if not wins(chart, offer, id) { return rest }
  match first_to_leave(chart, offer, chart.transitions[id].source, id) {
    some(winner) => [Happening.preempt(id, winner)] + rest
    none => [Happening.fire(id)] + rest
  }
}

// Of the transitions before `end`, the first that fires and leaves this state.
pub spec fn first_to_leave(
  chart: Chart,
  offer: Offer,
  state: StateId,
  end: TransitionId,
) -> TransitionId? {
  require offer.active.size == chart.states.size and end <= chart.transitions.size
  decreases end

  if end == 0 { return none }
  id = end - 1
  if first_to_leave(chart, offer, state, id) is some(earlier) { return earlier }
  fires = wins(chart, offer, id)
    and first_to_leave(chart, offer, chart.transitions[id].source, id) is none
  if fires and is_left_by(chart, id, state) { id } else { none }
}

pub spec fn is_left_by(chart: Chart, fired: TransitionId, state: StateId) -> Bool {
  transition = chart.transitions[fired]
  transition.target is some(target)
    and chart.covers(outermost(chart, transition.source, target.state), state)
}

// The outermost state that a transition leaves or enters at this end of it. Going outward, that's
// the first which is or holds the other end, or else shares a region with it.
pub spec fn outermost(chart: Chart, end: StateId, other: StateId) -> StateId {
  require end < chart.states.size
  claim result < chart.states.size
  decreases end

  parent = chart.states[end].parent
  if parent == root or chart.covers(end, other) { return end }
  if chart.states[parent].kind == :region and chart.encloses(parent, other) { return end }
  outermost(chart, parent, other)
}

pub spec fn transition_script(chart: Chart, id: TransitionId, now: Snapshot) -> [Happening] {
  opaque
  transition = chart.transitions[id]
  own_actions = action_script(transition.actions, :transition(id))
  target = transition.target else return own_actions

  left = outermost(chart, transition.source, target.state)
  entered = outermost(chart, target.state, transition.source)
  exit_script(chart, now.active, left, chart.states[left].end)
    + own_actions
    + entry_script(chart, Descent { top: entered, target, memory: now.last_child }, entered)
}

// Each active state from `top` up to `end`, last first, runs its exit actions and is then left.
pub spec fn exit_script(chart: Chart, active: [Bool], top: StateId, end: StateId) -> [Happening] {
  require end <= chart.states.size == active.size
  decreases end

  if end <= top { return [] }
  id = end - 1
  rest = exit_script(chart, active, top, id)
  if not active[id] { return rest }
  action_script(chart.states[id].exit, :exit(id)) + [Happening.exit(id)] + rest
}

// Each state from `id` on that's to be entered is entered, and then runs its entry actions.
pub spec fn entry_script(chart: Chart, descent: Descent, id: StateId) -> [Happening] {
  require descent.top < chart.states.size == descent.memory.size
  claim every happening in result { happening is :enter(_, _) | :act(_, :entry(_)) }
  decreases chart.states.size - id

  if id >= chart.states[descent.top].end { return [] }
  rest = entry_script(chart, descent, id + 1)
  reason =
    reason_for(chart, descent.target, id, descent.memory[chart.states[id].parent]) else return rest
  if not is_entered(chart, descent, id) { return rest }
  [Happening.enter(id, reason)] + action_script(chart.states[id].entry, :entry(id)) + rest
}

pub spec fn action_script(actions: [Action], owner: Owner) -> [Happening] {
  actions.map(action => Happening.act(action, owner))
}
