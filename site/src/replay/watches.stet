// A watch is a condition that stops the replay at the very step where it turns true.
import ../language/expressions { parse_condition }
import ../machine/conditions { Condition }
import ../machine/traces { Step, Trace }
import ./places { end_of_turn }

pub data Watch { key text: Text, is_on: Bool = true }

// What a watch makes of one run. An edit to the chart can leave it with a name that's gone.
pub data Report { watch: Watch, trips: List<Size> = [], mistake: Text? = none }

pub fn report_on(watch: Watch, run: Trace) -> Report {
  guard = parse_condition(watch.text, run.chart) catch mistake {
    return Report { watch, mistake: mistake.message }
  }

  // Watching begins once the power is on, since before that `not in Dry` is true of any machine.
  Report { watch, trips: trips_of(guard.condition, run.steps, end_of_turn(run.steps, 0)) }
}

// Watching begins at the last step of the power coming on.
pub spec fn is_watched(step: Step) -> Bool { step.turn > 0 or step.happening is :finish | :give_up }

pub fn holds_at(condition: Condition, step: Step) -> Bool {
  claim result == is_met_at(condition, step)

  condition.holds(step.after.active, step.after.values)
}

pub spec fn is_met_at(condition: Condition, step: Step) -> Bool {
  condition.is_met(step.after.active, step.after.values)
}

spec fn turns_true(condition: Condition, steps: [Step], first: Int, at: Int) -> Bool {
  first <= at < steps.size
    and is_met_at(condition, steps[at])
    and (at == first or not is_met_at(condition, steps[at - 1]))
}

fn trips_of(condition: Condition, steps: [Step], first: Size) -> List<Size> {
  claim every at: Size { result.has(at) == turns_true(condition, steps, first, at) }

  var trips = List<Size>()
  for at in first..steps.size {
    held_before = at > first and holds_at(condition, steps[at - 1])
    if holds_at(condition, steps[at]) and not held_before { trips.push(at) }
  }

  trips
}

// How far a replay gets on its way from one step to a later one.
pub fn first_stop(trips: [Size], from: Size, to: Size) -> Size {
  claim result == to or (from < result < to and trips.has(result))
  claim every trip in trips { not from < trip < result }

  trips.filter(trip => from < trip < to).min() else to
}
