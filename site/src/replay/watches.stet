// A watch is a condition that stops the replay at the very step where it turns true.
import ../language/expressions { parse_condition }
import ../machine/conditions { Condition }
import ../machine/determinism { turns_only_rise }
import ../machine/traces { Step, Trace, follows }
import ./places { end_of_turn }

pub data Watch { key text: Text, is_on: Bool = true }

// What a watch makes of one run. An edit to the chart can leave it with a name that's gone.
pub data Report { watch: Watch, trips: List<Size> = [], mistake: Text? = none }

pub fn report_on(watch: Watch, run: Trace) -> Report {
  guard = parse_condition(watch.text, run.chart) catch mistake {
    return Report { watch, mistake: mistake.message }
  }

  Report { watch, trips: trips_in(guard.condition, run) }
}

pub fn trips_in(condition: Condition, run: Trace) -> List<Size> {
  spec is_whole = run.steps[0].happening is :power_on and not run.is_under_way()
  claim if is_whole {
    every at: Size {
      result.has(at)
        == (is_alarming(condition, run, at) and not is_alarming(condition, run, at - 1))
    }
  }

  first = end_of_turn(run.steps, 0)
  prove if is_whole {
    every at in 0..run.steps.size { is_watched(run.steps, at) == (at >= first) }
  } by {
    watching_begins_at(run, first)
  }

  trips_of(condition, run.steps, first)
}

spec fn is_alarming(condition: Condition, run: Trace, at: Int) -> Bool {
  0 <= at < run.steps.size and is_watched(run.steps, at) and is_met_at(condition, run.steps[at])
}

// What's due as the power comes on is to enter the starting states and run their entry actions.
// Watching begins at the last of those steps, since before that `not in Dry` is true of any
// machine.
pub spec fn is_watched(steps: [Step], at: Int) -> Bool { at >= steps[0].due.size }

pub fn holds_at(condition: Condition, step: Step) -> Bool {
  claim result == is_met_at(condition, step)

  condition.holds(step.after.active, step.after.values)
}

pub spec fn is_met_at(condition: Condition, step: Step) -> Bool {
  condition.is_met(step.after.active, step.after.values)
}

spec fn turns_true(condition: Condition, steps: [Step], first: Int, at: Int) -> Bool {
  first <= at < steps.size
    and is_met_at(condition, steps[at])
    and (at == first or not is_met_at(condition, steps[at - 1]))
}

fn trips_of(condition: Condition, steps: [Step], first: Size) -> List<Size> {
  claim every at: Size { result.has(at) == turns_true(condition, steps, first, at) }

  var trips = List<Size>()
  for at in first..steps.size {
    held_before = at > first and holds_at(condition, steps[at - 1])
    if holds_at(condition, steps[at]) and not held_before { trips.push(at) }
  }

  trips
}

proof fn watching_begins_at(run: Trace, first: Size) {
  require run.steps[0].happening is :power_on and not run.is_under_way()
  require first < run.steps.size and run.steps[first].turn <= 0
  require every later in first + 1..run.steps.size { run.steps[later].turn > 0 }
  claim every at in 0..run.steps.size { is_watched(run.steps, at) == (at >= first) } by {
    if at <= first and at + 1 < run.steps.size {
      prove follows(run.chart, run.steps[at], run.steps[at + 1])
    }

    turns_only_rise(run, 0, at)
    if at < first { turns_only_rise(run, at + 1, first) }
  }
}

// How far a replay gets on its way from one step to a later one.
pub fn first_stop(trips: [Size], from: Size, to: Size) -> Size {
  claim result == to or (from < result < to and trips.has(result))
  claim every trip in trips { not from < trip < result }

  trips.filter(trip => from < trip < to).min() else to
}
