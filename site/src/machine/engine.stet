// Runs events through a chart, and records each small step in a trace.
import ./charts { Chart, Target, TransitionId, root }
import ./firing {
  fire, enter_down_from, goes_on, has_left, has_taken, is_between_transitions, is_same_turn,
}
import ./priority { Ruling, are_rulings, ruling_on, weigh, wins }
import ./scripts { event_script, firing_script, first_to_leave, weighing_script }
import ./traces { Happening, Trace, arrivals, max_steps_per_event }

// The trace is of this chart, and goes back to when the power came on.
pub spec fn is_run_of(chart: Chart, run: Trace) -> Bool {
  identical(run.chart.value, chart) and run.is_from_power_on()
}

pub fn run_all(chart: Frozen<Chart>, queue: [Text]) -> Trace {
  claim not result.is_under_way() and is_run_of(chart, result)

  // The events arrive in the queue's order, and all of them do unless the run is given up.
  claim 0 <= result.last().turn <= queue.size
    and arrivals(result.steps) == queue[..result.last().turn]
  claim if result.is_at_rest() { arrivals(result.steps) == queue }

  var run = power_on(chart)
  for turn, event in queue {
    invariant run.last().turn == turn and arrivals(run.steps) == queue[..turn]

    if not run.is_at_rest() { break }
    send(edit run, event)
  }

  run
}

pub fn power_on(chart: Frozen<Chart>) -> Trace {
  claim not result.is_under_way() and is_run_of(chart, result)
  claim result.last().turn == 0 and arrivals(result.steps).is_empty()

  var run = Trace(chart)
  enter_down_from(edit run, root + 1, Target { state: root })
  run_to_completion(edit run)
  run
}

pub fn send(edit run: Trace, event: Str) {
  require run.is_at_rest()
  claim not run.is_under_way() and identical(run.chart, old run.chart)
  claim (old run).steps.is_prefix_of(run.steps) and run.last().turn == (old run).last().turn + 1
  claim run.steps.get((old run).steps.size) is some(first) and first.happening == :arrive(event)
  claim arrivals(run.steps) == arrivals(old run.steps) + [event]

  run.record(:arrive(event))
  if run.chart.has_input(event) { dispatch(edit run) } else { run.record(:refuse(event)) }
  run_to_completion(edit run)
}

fn run_to_completion(edit run: Trace) {
  proved require is_between_transitions(run) and run.due().is_empty()
  claim not run.is_under_way() and is_same_turn(old run, run)

  while not run.now.signals.is_empty() {
    invariant is_between_transitions(run) and run.due().is_empty() and is_same_turn(old run, run)

    if run.last().count >= max_steps_per_event { return run.record(:give_up) }
    run.record(:take_signal(run.now.signals[0]))
    dispatch(edit run)
  }

  run.record(:finish)
}

// Every guard is tested before any transition fires, so all the regions see the same values.
fn dispatch(edit run: Trace) {
  proved require is_between_transitions(run) and run.offer.active == run.now.active
  proved require run.due() == event_script(run.chart, run.offer)
  claim goes_on(old run, run) and is_between_transitions(run) and run.due().is_empty()

  rulings = weigh(run.chart, run.offer)
  record_rulings(edit run, rulings)

  var fired = List<TransitionId>()
  for id, ruling in rulings {
    invariant goes_on(old run, run) and is_between_transitions(run)
    invariant every earlier in fired { earlier < id }
    invariant run.due() == firing_script(run.chart, run.offer, id)
    invariant every state in 0..run.chart.states.size {
      fired.first_where(earlier => has_left(run.chart, earlier, state))
        == first_to_leave(run.chart, run.offer, state, id)
    }

    invariant every state, was_active in run.offer.active {
      if was_active and not run.now.active[state] {
        first_to_leave(run.chart, run.offer, state, id) is not none
      }
    }

    if ruling != :chosen { continue }
    spec before = run.now.active
    source = run.chart.transitions[id].source
    spec rest = firing_script(run.chart, run.offer, id + 1)
    prove wins(run.chart, run.offer, id)
    if fired.first_where(earlier => has_left(run.chart, earlier, source)) is some(winner) {
      prove first_to_leave(run.chart, run.offer, source, id) == winner
      prove run.due() == [Happening.preempt(id, winner)] + rest
      run.record(:preempt(id, winner))
      prove run.now.active == before
    } else {
      prove first_to_leave(run.chart, run.offer, source, id) is none
      prove run.due() == [Happening.fire(id)] + rest
      fire(edit run, id)
      fired.push(id)
    }
  }
}

fn record_rulings(edit run: Trace, rulings: [Ruling]) {
  spec script = weighing_script((old run).chart, (old run).offer, 0)
  proved require run.is_under_way() and script.is_prefix_of(run.due())
  proved require are_rulings(run.chart, run.offer, rulings)
  claim has_taken(old run, script, run) and run.now.active == (old run).now.active

  for id, ruling in rulings {
    invariant goes_on(old run, run) and run.now.active == (old run).now.active
    invariant run.due()
      == weighing_script(run.chart, run.offer, id) + (old run).due()[script.size..]

    prove ruling == ruling_on(run.chart, run.offer, id)
    match ruling {
      :unconcerned => {}
      :chosen => if run.chart.transitions[id].guard is not none {
        run.record(:test_guard(id, true))
      }
      :guard_failed => run.record(:test_guard(id, false))
      :outranked(winner) => run.record(:outrank(id, winner))
    }
  }

  if not rulings.has(:chosen) { run.record(:ignore(run.offer.event)) }
}
