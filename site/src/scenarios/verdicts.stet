// Replays a scenario, and finds the earliest step at which it fails.
import ../language/expressions { parse_condition }
import ../machine/charts { Chart }
import ../machine/engine { run_all }
import ../machine/traces { Trace, arrivals }
import ../replay/watches { Lookout, Watch, is_seen_true, trips_at, trips_in }
import ./expectations { Difference, Expectation }

pub type FailureReason = trips(watches: List<Text>) | refused | given_up | differs(List<Difference>)

// The turn is the event's number. In the power-on it's 0, and there's no event.
pub data Failure { step: Size, turn: Int, event: Text?, reason: FailureReason }

pub type Verdict = passes | fails_at(Failure)

// The four ways in which a scenario fails.
pub spec fn is_failing_step(
  run: Trace,
  at: Int,
  expected: Expectation,
  watches: [Lookout],
) -> Bool {
  step = run.steps[at]
  (any watch in watches { trips_at(watch, run, at) })
    or step.happening is :refuse(_) | :give_up
    or (step.happening is :finish and any difference: Difference {
      expected.has_difference(step.turn, run.chart, step.after, difference)
    })
}

// The reason is true of the step, and leaves out no watch or difference.
spec fn is_reason(
  reason: FailureReason,
  run: Trace,
  at: Int,
  expected: Expectation,
  watches: [Lookout],
) -> Bool {
  step = run.steps[at]
  match reason {
    :trips(texts) => not texts.is_empty() and every text: Text {
      texts.has(text) == any watch in watches { watch.text == text and trips_at(watch, run, at) }
    }
    :refused => step.happening is :refuse(_)
    :given_up => step.happening is :give_up
    :differs(differences) => step.happening is :finish
      and not differences.is_empty()
      and every difference: Difference {
        differences.has(difference)
          == expected.has_difference(step.turn, run.chart, step.after, difference)
      }
  }
}

// The watches that are switched on, and have no mistake on this chart.
pub fn counted(watches: [Watch], chart: Chart) -> List<Lookout> {
  claim every lookout: Lookout {
    result.has(lookout) == any watch in watches {
      watch.is_on
        and watch.text == lookout.text
        and watch.is_only_at_rest == lookout.is_only_at_rest
        and parse_condition(watch.text, chart) returns parsed
        and parsed.condition == lookout.condition
    }
  }

  watches.filter_map(watch => {
    if not watch.is_on { return none }
    watch.read_for(chart) catch _ { return none }
  })
}

pub fn judge(
  events: [Text],
  expected: Expectation,
  chart: Frozen<Chart>,
  watches: [Lookout],
) -> Verdict {
  spec replay = run_all(chart, events)
  claim (result is :passes)
    == every at in 0..replay.steps.size { not is_failing_step(replay, at, expected, watches) }
  claim if result is :fails_at(failure) {
    failure.step < replay.steps.size
      and is_failing_step(replay, failure.step, expected, watches)
      and (every at in 0..failure.step { not is_failing_step(replay, at, expected, watches) })
      and is_reason(failure.reason, replay, failure.step, expected, watches)
      and failure.turn == replay.steps[failure.step].turn
      and failure.event == events.get(failure.turn - 1)
  }

  // A pass hides no hazard: every event was run, and no watch was true where it looks.
  claim if result is :passes {
    arrivals(replay.steps) == events and every watch in watches {
      every at in 0..replay.steps.size { not is_seen_true(watch, replay, at) }
    }
  }

  run = run_all(chart, events)
  trips = watches.map(watch => trips_in(watch, run))
  for at, step in run.steps {
    reason = reason_at(run, at, expected, watches, trips) else continue
    return :fails_at(Failure {
      step: at,
      turn: step.turn,
      event: events.get(step.turn - 1),
      reason,
    })
  }

  :passes
}

// `trips` has the steps at which each of the watches trips.
fn reason_at(
  run: Trace,
  at: Size,
  expected: Expectation,
  watches: [Lookout],
  trips: [List<Size>],
) -> FailureReason? {
  proved require at < run.steps.size and trips.size == watches.size
  proved require every place, watch in watches { trips[place].has(at) == trips_at(watch, run, at) }
  claim (result is not none) == is_failing_step(run, at, expected, watches)
  claim if result is some(reason) { is_reason(reason, run, at, expected, watches) }

  var tripped = List<Text>()
  for place, watch in watches {
    if trips[place].has(at) { tripped.push(watch.text) }
  }

  step = run.steps[at]
  match step.happening {
    _ if not tripped.is_empty() => :trips(tripped)
    :refuse(_) => :refused
    :give_up => :given_up
    :finish => {
      differences = expected.differences(step.turn, run.chart, step.after)
      if differences.is_empty() { none } else { :differs(differences) }
    }
    else => none
  }
}
