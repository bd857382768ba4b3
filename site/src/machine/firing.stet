// Takes one transition: its exits, then its own actions, and then its entries.
import ./charts { Action, Chart, Target, TransitionId, root }
import ./conditions { StateId }
import ./entering {
  entering_leaves_no_gaps, entering_resumes, has_entered, reason_to_enter, top_of,
  tops_share_a_place, ways_decide_next, ways_into,
}
import ./history { Descent, has_resumed, is_entered, leads_to }
import ./priority { wins }
import ./scripts { action_script, entry_script, exit_script, is_left_by, outermost }
import ./snapshots { has_no_gaps, is_only_gap, leaving_makes_one_gap, outer_is_active }
import ./traces { Happening, Owner, Trace, arrivals, has_just_run }

// The run has only gained steps, and no event has arrived in them.
pub spec fn is_same_turn(before: Trace, after: Trace) -> Bool {
  identical(after.chart, before.chart)
    and before.steps.is_prefix_of(after.steps)
    and after.last().turn == before.last().turn
    and arrivals(after.steps) == arrivals(before.steps)
}

// The run has gone on with the same event or signal, and hasn't finished it.
pub spec fn goes_on(before: Trace, after: Trace) -> Bool {
  is_same_turn(before, after) and identical(after.offer, before.offer) and after.is_under_way()
}

// The run has taken just these steps, of those that were due.
pub spec fn has_taken(before: Trace, script: [Happening], after: Trace) -> Bool {
  goes_on(before, after) and before.due() == script + after.due()
}

pub spec fn is_between_transitions(run: Trace) -> Bool {
  run.is_under_way() and has_no_gaps(run.chart, run.now.active)
}

// Whether a transition that has fired left a state that was active until then.
pub fn has_left(chart: Chart, fired: TransitionId, state: StateId) -> Bool {
  require fired < chart.transitions.size
  claim result == is_left_by(chart, fired, state)

  transition = chart.transitions[fired]
  target = transition.target else return false
  chart.covers(top_of(chart, transition.source, target.state), state)
}

spec fn may_enter(chart: Chart, fired: TransitionId, state: StateId) -> Bool {
  transition = chart.transitions[fired]
  transition.target is some(target)
    and chart.covers(outermost(chart, target.state, transition.source), state)
}

pub fn fire(edit run: Trace, id: TransitionId) {
  proved require is_between_transitions(run)
  proved require id < run.chart.transitions.size and wins(run.chart, run.offer, id)
  proved require run.now.active[run.chart.transitions[id].source]
  proved require run.due().first() == :fire(id)
  claim has_taken(old run, [Happening.fire(id)], run) and is_between_transitions(run)
  claim if run.chart.transitions[id].target is some(goal) {
    has_resumed(run.chart, goal, (old run).now.last_child, run.now.active)
  }

  claim every state, was_active in (old run).now.active {
    has_left(run.chart, id, state)
      or run.now.active[state] == was_active
      or (not was_active and may_enter(run.chart, id, state))
  }

  chart = copy run.chart
  transition = chart.transitions[id]
  run.record(:fire(id))
  target = transition.target else return perform(edit run, transition.actions, :transition(id))

  left = top_of(chart, transition.source, target.state)
  entered = top_of(chart, target.state, transition.source)
  proof tops_share_a_place(chart, transition.source, target.state)
  proof outer_is_active(chart, (old run).now.active, left, transition.source)
  exit_up_to(edit run, left)
  proof leaving_makes_one_gap(chart, (old run).now, run.now, left, entered)
  perform(edit run, transition.actions, :transition(id))
  enter_down_from(edit run, entered, target)
}

// A state comes before all those inside it, so going backward goes from the inside out.
fn exit_up_to(edit run: Trace, top: StateId) {
  proved require run.is_under_way() and root < top < run.chart.states.size
  spec script =
    exit_script((old run).chart, (old run).now.active, top, (old run).chart.states[top].end)
  proved require script.is_prefix_of(run.due())
  claim has_taken(old run, script, run) and run.now.last_child == (old run).now.last_child
  claim every id, was_active in (old run).now.active {
    run.now.active[id] == (was_active and not run.chart.covers(top, id))
  }

  chart = run.chart
  for id in reverse top..chart.states[top].end {
    invariant goes_on(old run, run) and run.now.last_child == (old run).now.last_child
    invariant run.due()
      == exit_script(chart, (old run).now.active, top, id) + (old run).due()[script.size..]
    invariant every other, was_active in (old run).now.active {
      run.now.active[other] == (was_active and not id <= other < chart.states[top].end)
    }

    if not run.now.active[id] { continue }
    perform(edit run, chart.states[id].exit, :exit(id))
    run.record(:exit(id))
  }
}

pub fn enter_down_from(edit run: Trace, top: StateId, target: Target) {
  proved require run.is_under_way() and is_only_gap(run.chart, run.now.active, top)
  proved require leads_to(run.chart, top, target)
  spec descent = Descent { top, target, memory: (old run).now.last_child }
  spec script = entry_script((old run).chart, descent, top)
  proved require script.is_prefix_of(run.due())
  claim has_taken(old run, script, run) and is_between_transitions(run)
  claim if run.chart.covers(top, target.state) {
    has_resumed(run.chart, target, descent.memory, run.now.active)
  }

  claim every id, was_active in (old run).now.active {
    run.now.active[id]
      == if run.chart.covers(top, id) { is_entered(run.chart, descent, id) } else { was_active }
  }

  chart = run.chart
  ways = ways_into(chart, target, run.now.last_child)
  for id in top..chart.states[top].end {
    invariant goes_on(old run, run)
    invariant run.due() == entry_script(chart, descent, id) + (old run).due()[script.size..]
    invariant has_entered(chart, descent, id, (old run).now.active, run.now.active)

    proof ways_decide_next(chart, descent, ways, id, (old run).now.active, run.now.active)
    reason = reason_to_enter(chart, run.now.active, ways, id) else continue
    run.record(:enter(id, reason))
    perform(edit run, chart.states[id].entry, :entry(id))
  }

  proof entering_leaves_no_gaps(chart, descent, ways, (old run).now.active, run.now.active)
  proof entering_resumes(chart, descent, (old run).now.active, run.now.active)
}

fn perform(edit run: Trace, actions: [Action], owner: Owner) {
  proved require run.is_under_way() and action_script(actions, owner).is_prefix_of(run.due())
  claim has_taken(old run, action_script(actions, owner), run)
    and run.now.active == (old run).now.active
  claim run.now.last_child == (old run).now.last_child and has_just_run(run.steps, actions, owner)

  for done, action in actions {
    invariant goes_on(old run, run) and run.due() == (old run).due()[done..]

    run.record(:act(action, owner))
  }
}
