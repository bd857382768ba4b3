// Replays a scenario, and finds the earliest step at which it fails.
import ../language/expressions { parse_condition }
import ../machine/charts { Chart, Guard }
import ../machine/engine { run_all }
import ../machine/traces { Trace }
import ../replay/watches { Watch, trips_in }
import ./expectations { Difference, Expectation }

pub type Reason = trips(watches: List<Text>) | refused | given_up | differs(List<Difference>)

// The turn is the event's number. In the power-on it's 0, and there's no event.
pub data Failure { step: Size, turn: Int, event: Text?, reason: Reason }

pub type Verdict = passes | fails_at(Failure)

// The watches that are switched on, and have no mistake on this chart.
pub fn counted(watches: [Watch], chart: Chart) -> List<Guard> {
  watches.filter_map(watch => {
    if not watch.is_on { return none }
    guard = parse_condition(watch.text, chart) catch _ { return none }
    Guard { text: watch.text, condition: guard.condition }
  })
}

pub fn judge(
  events: [Text],
  expected: Expectation,
  chart: Frozen<Chart>,
  watches: [Guard],
) -> Verdict {
  run = run_all(chart, events)
  trips = watches.map(watch => trips_in(watch.condition, run))
  for at, step in run.steps {
    reason = reason_at(run, at, expected, watches, trips) else continue
    return :fails_at(Failure {
      step: at,
      turn: step.turn,
      event: events.get(step.turn - 1),
      reason,
    })
  }

  :passes
}

// `trips` has the steps at which each of the watches trips.
fn reason_at(
  run: Trace,
  at: Size,
  expected: Expectation,
  watches: [Guard],
  trips: [List<Size>],
) -> Reason? {
  var tripped = List<Text>()
  for place, watch in watches {
    if trips[place].has(at) { tripped.push(watch.text) }
  }

  step = run.steps[at]
  match step.happening {
    _ if not tripped.is_empty() => :trips(tripped)
    :refuse(_) => :refused
    :give_up => :given_up
    :finish => {
      differences = expected.differences(step.turn, run.chart, step.after)
      if differences.is_empty() { none } else { :differs(differences) }
    }
    else => none
  }
}
