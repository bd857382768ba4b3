// What a designer can count on in any trace. Nothing calls these lemmas. They're worded from the
// brief and not from the engine, so that a slip in the rules of traces.stet would show up here.
import ./charts { Chart, TransitionId, root }
import ./conditions { StateId }
import ./entering { outermost_is_first_stop }
import ./history { Descent }
import ./priority { Offer, is_enabled, wins }
import ./scripts {
  entry_script, event_script, exit_script, firing_script, is_left_by, outermost, script_after,
  transition_script, weighing_script,
}
import ./snapshots { Snapshot }
import ./traces { Happening, Trace, follows }

part proofs/promises

// The claims and the code both ask `encloses` what's inside what. It agrees with the parents.
pub proof fn enclosing_follows_parents(chart: Chart, outer: StateId, inner: StateId) {
  require outer < chart.states.size and root < inner < chart.states.size

  spec parent = chart.states[inner].parent
  claim chart.encloses(outer, inner) == (parent == outer or chart.encloses(outer, parent))
  claim not chart.encloses(outer, root)
    and chart.covers(outer, inner) == (inner == outer or chart.encloses(outer, inner))
}

// The claims and the code both ask `has_input` which events to refuse. It lets in all that it
// should.
pub proof fn buttons_and_sensors_are_heard(chart: Chart) {
  claim every event in chart.events {
    if event.origin is :button | :sensor { chart.has_input(event.name) }
  }
}

// The step at `from` brings this offer of a button, a sensor or a raised signal, and the one at
// `to` moves on from it.
spec fn handles(run: Trace, offer: Offer, from: Size, to: Size) -> Bool {
  0 < from < to < run.steps.size
    and run.steps[from].happening is :arrive(event) | :take_signal(event)
    and (run.steps[from].happening is :take_signal(_) or run.chart.has_input(event))
    and offer
      == Offer { event, active: run.steps[from].after.active, values: run.steps[from].after.values }
    and run.steps[to].happening is :take_signal(_) | :finish | :give_up
}

pub proof fn chosen_transition_fires_or_is_preempted(
  run: Trace,
  offer: Offer,
  from: Size,
  to: Size,
  id: TransitionId,
) {
  require handles(run, offer, from, to)
  require id < run.chart.transitions.size and wins(run.chart, offer, id)
  claim any at in from + 1..to { is_outcome(run.steps[at].happening, id) }

  outcome_is_in_script(run.chart, offer, 0, id)
  script_is_followed(run, offer, from, to)
}

spec fn is_outcome(happening: Happening, id: TransitionId) -> Bool {
  happening is :fire(which) | :preempt(which, _) and which == id
}

// The trace gives the guard's true value, unless the transition is outranked.
pub proof fn guard_is_tested_or_outranked(
  run: Trace,
  offer: Offer,
  from: Size,
  to: Size,
  id: TransitionId,
) {
  require handles(run, offer, from, to) and is_guarded_listener(run.chart, offer, id)
  claim any at in from + 1..to { is_weighing(run.chart, offer, run.steps[at].happening, id) }

  weighing_is_in_script(run.chart, offer, 0, id)
  script_is_followed(run, offer, from, to)
}

spec fn is_guarded_listener(chart: Chart, offer: Offer, id: TransitionId) -> Bool {
  chart.transitions.get(id) is some(transition)
    and transition.event == offer.event
    and offer.active[transition.source]
    and transition.guard is not none
}

spec fn is_weighing(chart: Chart, offer: Offer, happening: Happening, id: TransitionId) -> Bool {
  happening == :test_guard(id, is_enabled(chart, offer, id))
    or (happening is :outrank(loser, _) and loser == id and not wins(chart, offer, id))
}

// A region remembers the child that it was last in, however long ago it left.
pub proof fn last_child_is_remembered(
  run: Trace,
  region: StateId,
  child: StateId,
  from: Size,
  to: Size,
) {
  require from <= to < run.steps.size
  require run.chart.is_child(child, region) and run.chart.states[region].kind == :region
  require run.steps[from].after.active[child]
  require every at in from..to + 1 {
    every other in 0..run.chart.states.size {
      if run.chart.is_child(other, region) and run.steps[at].after.active[other] { other == child }
    }
  }

  claim run.steps[to].after.last_child[region] == child
  decreases to

  if to > from { last_child_is_remembered(run, region, child, from, to - 1) }
}

// A transition that has both ends in one state, such as a part of a parallel state, doesn't leave
// or enter any state outside it, or run the actions of one. It fires at `from`, and is still going
// at `to`.
pub proof fn transition_keeps_to_its_part(
  run: Trace,
  id: TransitionId,
  part: StateId,
  from: Size,
  to: Size,
) {
  require from < to < run.steps.size
  require run.is_from_power_on() and run.steps[from].happening == :fire(id)
  require every at in from + 1..to + 1 { is_move(run.steps[at].happening) }
  require has_both_ends_in(run.chart, id, part)
  claim keeps_to(run.chart, part, run.steps[to].happening)

  prove follows(run.chart, run.steps[from - 1], run.steps[from])

  moves_come_first(run, from - 1)
  script_keeps_to_part(run.chart, id, run.steps[from].after, part)
  due_steps_keep_to_part(run, part, from, to - 1)
}

// The steps that a transition is made of.
spec fn is_move(happening: Happening) -> Bool { happening is :exit(_) | :act(_, _) | :enter(_, _) }

spec fn has_both_ends_in(chart: Chart, id: TransitionId, part: StateId) -> Bool {
  part < chart.states.size
    and chart.transitions.get(id) is some(transition)
    and chart.covers(part, transition.source)
    and chart.covers(part, transition.target?.state else transition.source)
}

spec fn keeps_to(chart: Chart, part: StateId, happening: Happening) -> Bool {
  match happening {
    :exit(state) | :enter(state, _) | :act(_, :exit(state) | :entry(state)) =>
      chart.covers(part, state)
    else => true
  }
}

// Nor does it preempt a transition of any state outside that one.
pub proof fn transition_preempts_only_in_its_part(
  chart: Chart,
  id: TransitionId,
  part: StateId,
  state: StateId,
) {
  require has_both_ends_in(chart, id, part) and is_left_by(chart, id, state)
  claim chart.covers(part, state)

  transition = chart.transitions[id]
  if transition.target is some(target) {
    outermost_is_first_stop(chart, transition.source, target.state)
  }
}
