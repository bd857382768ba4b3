// Runs events through a chart, and records each small step in a trace.
import ./charts { Action, Chart, Target, TransitionId, root }
import ./conditions { StateId }
import ./entering { Way, scope_of, way_into }
import ./priority { Verdict, judge, wins }
import ./traces { Owner, Reason, Trace }

// Signals can raise one another for ever, so the run is given up if one event takes this many steps
// and still has signals waiting.
pub const max_steps_per_event = 1000

pub fn run_all(chart: Frozen<Chart>, queue: [Text]) -> Trace {
  var run = power_on(chart)
  for event in queue {
    if not run.is_at_rest() { break }
    send(edit run, event)
  }

  run
}

pub fn power_on(chart: Frozen<Chart>) -> Trace {
  var run = Trace(chart)
  enter_inside(edit run, root, Target { state: root })
  run_to_completion(edit run, 0)
  run
}

pub fn send(edit run: Trace, event: Str) {
  require run.is_at_rest()

  first_step = run.steps.size
  run.record(:arrive(event))
  dispatch(edit run)
  run_to_completion(edit run, first_step)
}

fn run_to_completion(edit run: Trace, first_step: Size) {
  while not run.now.signals.is_empty() {
    if run.steps.size - first_step >= max_steps_per_event { return run.record(:give_up) }
    run.record(:take_signal(run.now.signals[0]))
    dispatch(edit run)
  }

  run.record(:finish)
}

// Every guard is tested before any transition fires, so all the regions see the same values.
fn dispatch(edit run: Trace) {
  verdicts = judge(run.chart, run.offer)
  record_verdicts(edit run, verdicts)

  var fired = List<TransitionId>()
  for id, verdict in verdicts {
    if verdict != :chosen { continue }
    source = run.chart.transitions[id].source
    if fired.first_where(earlier => has_left(run.chart, earlier, source)) is some(winner) {
      run.record(:preempt(id, winner))
    } else {
      fire(edit run, id)
      fired.push(id)
    }
  }
}

fn record_verdicts(edit run: Trace, verdicts: [Verdict]) {
  for id, verdict in verdicts {
    match verdict {
      :unconcerned => {}
      :chosen => if run.chart.transitions[id].guard is not none {
        run.record(:test_guard(id, true))
      }
      :guard_failed => run.record(:test_guard(id, false))
      :outranked(winner) => run.record(:outrank(id, winner))
    }
  }

  if not verdicts.has(:chosen) { run.record(:ignore(run.offer.event)) }
}

// Whether a transition that has fired left a state that was active until then.
fn has_left(chart: Chart, fired: TransitionId, state: StateId) -> Bool {
  transition = chart.transitions[fired]
  target = transition.target else return false
  chart.encloses(scope_of(chart, transition.source, target.state), state)
}

fn fire(edit run: Trace, id: TransitionId) {
  transition = run.chart.transitions[id]
  run.record(:fire(id))
  target = transition.target else return perform(edit run, transition.actions, :transition(id))

  scope = scope_of(run.chart, transition.source, target.state)
  exit_inside(edit run, scope)
  perform(edit run, transition.actions, :transition(id))
  enter_inside(edit run, scope, target)
}

// A state comes before all those inside it, so going backward goes from the inside out.
fn exit_inside(edit run: Trace, scope: StateId) {
  chart = run.chart
  for id in reverse scope + 1..chart.states[scope].end {
    if not run.now.active[id] { continue }
    perform(edit run, chart.states[id].exit, :exit(id))
    run.record(:exit(id))
  }
}

fn enter_inside(edit run: Trace, scope: StateId, target: Target) {
  chart = run.chart
  ways =
    List.filled_by(chart.states.size, id => way_into(chart, id, target, run.now.last_child[id]))
  for id in scope + 1..chart.states[scope].end {
    reason = reason_to_enter(chart, run.now.active, ways, id) else continue
    run.record(:enter(id, reason))
    perform(edit run, chart.states[id].entry, :entry(id))
  }
}

fn reason_to_enter(chart: Chart, active: [Bool], ways: [Way], id: StateId) -> Reason? {
  parent = chart.states[id].parent
  if not active[parent] { return none }
  if chart.states[parent].kind == :parallel { return :parallel }
  if ways[parent].child == id { ways[parent].reason } else { none }
}

fn perform(edit run: Trace, actions: [Action], owner: Owner) {
  for action in actions { run.record(:act(action, owner)) }
}
