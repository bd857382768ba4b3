// Takes one transition: its exits, then its own actions, and then its entries.
import ./charts { Action, Chart, Target, TransitionId }
import ./conditions { StateId }
import ./entering { Way, scope_of, way_into }
import ./priority { wins }
import ./snapshots { emptying_leaves_one_gap, has_no_gaps, is_only_gap, outer_is_active }
import ./traces { Owner, Reason, Trace, arrivals }

// The run has only gained steps, and no event has arrived in them.
pub spec fn is_same_turn(before: Trace, after: Trace) -> Bool {
  identical(after.chart, before.chart)
    and identical(after.steps[0], before.steps[0])
    and after.last().turn == before.last().turn
    and arrivals(after.steps) == arrivals(before.steps)
}

// The run has gone on with the same event or signal, and hasn't finished it.
pub spec fn goes_on(before: Trace, after: Trace) -> Bool {
  is_same_turn(before, after) and identical(after.offer, before.offer) and not after.is_at_rest()
}

pub spec fn is_between_transitions(run: Trace) -> Bool {
  not run.is_at_rest() and has_no_gaps(run.chart, run.now.active)
}

// Whether a transition that has fired left a state that was active until then.
pub fn has_left(chart: Chart, fired: TransitionId, state: StateId) -> Bool {
  transition = chart.transitions[fired]
  target = transition.target else return false
  chart.encloses(scope_of(chart, transition.source, target.state), state)
}

pub fn fire(edit run: Trace, id: TransitionId) {
  proved require is_between_transitions(run)
  proved require id < run.chart.transitions.size and wins(run.chart, run.offer, id)
  proved require run.now.active[run.chart.transitions[id].source]
  claim goes_on(old run, run) and is_between_transitions(run)
  claim if run.chart.transitions[id].target is some(goal) { run.now.active[goal.state] }
  claim every state, was_active in (old run).now.active {
    has_left(run.chart, id, state) or run.now.active[state] == was_active
  }

  chart = copy run.chart
  transition = chart.transitions[id]
  run.record(:fire(id))
  target = transition.target else return perform(edit run, transition.actions, :transition(id))

  scope = scope_of(chart, transition.source, target.state)
  proof outer_is_active(chart, (old run).now.active, scope, transition.source)
  exit_inside(edit run, scope)
  proof emptying_leaves_one_gap(chart, (old run).now.active, run.now.active, scope)
  perform(edit run, transition.actions, :transition(id))
  enter_inside(edit run, scope, target)
}

// A state comes before all those inside it, so going backward goes from the inside out.
fn exit_inside(edit run: Trace, scope: StateId) {
  proved require not run.is_at_rest() and scope < run.chart.states.size
  claim goes_on(old run, run)
  claim every id, was_active in (old run).now.active {
    run.now.active[id] == (was_active and not run.chart.encloses(scope, id))
  }

  chart = run.chart
  for id in reverse scope + 1..chart.states[scope].end {
    invariant every other, was_active in (old run).now.active {
      run.now.active[other] == (was_active and not id <= other < chart.states[scope].end)
    }

    if not run.now.active[id] { continue }
    perform(edit run, chart.states[id].exit, :exit(id))
    run.record(:exit(id))
  }
}

pub fn enter_inside(edit run: Trace, scope: StateId, target: Target) {
  proved require not run.is_at_rest() and is_only_gap(run.chart, run.now.active, scope)
  claim goes_on(old run, run) and is_between_transitions(run)
  claim if run.chart.covers(scope, target.state) { run.now.active[target.state] }
  claim every id, was_active in (old run).now.active {
    run.chart.encloses(scope, id) or run.now.active[id] == was_active
  }

  chart = run.chart
  ways =
    List.filled_by(chart.states.size, id => way_into(chart, id, target, run.now.last_child[id]))
  for id in scope + 1..chart.states[scope].end {
    invariant goes_on(old run, run)
    invariant every other, was_active in (old run).now.active {
      run.now.active[other]
        == if scope < other < id {
          reason_to_enter(chart, run.now.active, ways, other) is not none
        } else {
          was_active
        }
    }

    invariant every other in scope..id {
      if chart.covers(other, target.state) { run.now.active[other] }
    }

    prove if chart.covers(id, target.state) {
      parent = chart.states[id].parent
      run.now.active[parent] and chart.encloses(parent, target.state) and ways[parent].child == id
    }

    reason = reason_to_enter(chart, run.now.active, ways, id) else continue
    run.record(:enter(id, reason))
    perform(edit run, chart.states[id].entry, :entry(id))
  }

  prove every id in scope..chart.states[scope].end {
    if run.now.active[id] and chart.states[id].kind == :region {
      chart.is_child(ways[id].child, id) and run.now.active[ways[id].child]
    }
  }
}

fn reason_to_enter(chart: Chart, active: [Bool], ways: [Way], id: StateId) -> Reason? {
  parent = chart.states[id].parent
  if not active[parent] { return none }
  if chart.states[parent].kind == :parallel { return :parallel }
  if ways[parent].child == id { ways[parent].reason } else { none }
}

fn perform(edit run: Trace, actions: [Action], owner: Owner) {
  proved require not run.is_at_rest()
  claim goes_on(old run, run) and run.now.active == (old run).now.active

  for action in actions { run.record(:act(action, owner)) }
}
