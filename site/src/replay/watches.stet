// A watch is a condition that stops the replay at the very step where it turns true. One
// that's only at rest looks at no step but those at which the power-on or an event finishes.
// The code comes first here, and then `trips_at`, the rule that it has to follow.
import ../language/expressions { parse_condition }
import ../machine/charts { Chart }
import ../machine/conditions { Condition }
import ../machine/determinism { turns_only_rise }
import ../machine/traces { Step, Trace, follows }

part proofs/watches

pub data Watch { key text: Text, is_on: Bool = true, is_only_at_rest: Bool = false }

// Whether one of these trips just where it does, once both are switched on.
pub fn Watch.is_among(self, others: [Watch]) -> Bool {
  others.any(other => other.text == @text and other.is_only_at_rest == @is_only_at_rest)
}

// A watch whose text has been read, for one chart.
pub data Lookout { text: Text, condition: Condition, is_only_at_rest: Bool }

pub fn Watch.read_for(self, chart: Chart) -> Lookout {
  condition = parse_condition(@text, chart).condition
  Lookout { text: @text, condition, is_only_at_rest: @is_only_at_rest }
}

// What a watch makes of one run. An edit to the chart can leave it with a name that's gone.
pub data Report { watch: Watch, trips: List<Size> = [], mistake: Text? = none }

pub fn report_on(watch: Watch, run: Trace) -> Report {
  // A watch that's only at rest never trips in the middle of an event, or of the power-on.
  claim if watch.is_only_at_rest and run.is_whole() {
    every trip in result.trips {
      trip < run.steps.size
        and run.steps[trip].happening is :finish
        and run.steps[trip].after.signals.is_empty()
        and run.steps[trip].due.is_empty()
    }
  }

  lookout = watch.read_for(run.chart) catch mistake {
    return Report { watch, mistake: mistake.message }
  }

  prove every at in 1..run.steps.size {
    if run.steps[at].happening is :finish { run.steps[at].after.signals.is_empty() }
  } by {
    prove follows(run.chart, run.steps[at - 1], run.steps[at])
  }

  Report { watch, trips: trips_in(lookout, run) }
}

pub fn trips_in(lookout: Lookout, run: Trace) -> List<Size> {
  claim if run.is_whole() {
    every at: Size { result.has(at) == trips_at(lookout, run, at) }
  }

  // The condition is never true where the watch looks without the watch having tripped by then.
  claim if run.is_whole() {
    every at in 0..run.steps.size {
      if is_seen_true(lookout, run, at) {
        any trip in result { trip <= at }
      }
    }
  }

  first = end_of_first_entries(run)
  trips_of(lookout, run.steps, first)
}

// The last step of entering the starting states, their entry actions included.
fn end_of_first_entries(run: Trace) -> Size {
  claim if run.is_from_power_on() { result == run.steps[0].due.size }

  next = run.steps.find_where(step => step.happening is :take_signal(_) | :finish | :give_up)
    else panic("a run goes on from its starting states")
  prove if run.is_from_power_on() { next - 1 == run.steps[0].due.size } by {
    only_entering_is_unwatched(run, next - 1)
    if next - 1 > run.steps[0].due.size { only_entering_is_unwatched(run, run.steps[0].due.size) }
  }

  next - 1
}

fn trips_of(lookout: Lookout, steps: [Step], first: Size) -> List<Size> {
  proved require first < steps.size
  claim every at: Size { result.has(at) == loop_notes_trip(lookout, steps, first, at) }
  claim every at in first..steps.size {
    if is_met_at(lookout, steps[at]) {
      any trip in result { trip <= at }
    }
  }

  var trips = List<Size>(), held_before = false
  for at in first..steps.size {
    invariant held_before == loop_held_before(lookout, steps, first, at)

    if not lookout.looks_at(steps[at]) { continue }
    holds = holds_at(lookout, steps[at])
    if holds and not held_before { trips.push(at) }
    held_before = holds
  }

  trips
}

pub fn holds_at(lookout: Lookout, step: Step) -> Bool {
  claim result == is_met_at(lookout, step)

  lookout.looks_at(step) and lookout.condition.holds(step.after.active, step.after.values)
}

fn Lookout.looks_at(self, step: Step) -> Bool { not @is_only_at_rest or step.happening is :finish }

// How far a replay gets on its way from one step to a later one.
pub fn first_stop(trips: [Size], from: Size, to: Size) -> Size {
  claim result == to or (from < result < to and trips.has(result))
  claim every trip in trips { not from < trip < result }

  trips.filter(trip => from < trip < to).min() else to
}

// This is the rule for a trip, which `trips_in` is proved to follow: the watch sees its condition
// true at this step, and didn't when it last looked. The spec functions below are its parts.
pub spec fn trips_at(lookout: Lookout, run: Trace, at: Int) -> Bool {
  is_seen_true(lookout, run, at)
    and not is_seen_true(lookout, run, look_before(lookout, run.steps, at))
}

// Watching has begun by this step, and the watch sees its condition true there. That's only a trip
// if it's new.
pub spec fn is_seen_true(lookout: Lookout, run: Trace, at: Int) -> Bool {
  0 <= at < run.steps.size and is_watched(run.steps, at) and is_met_at(lookout, run.steps[at])
}

// What's due as the power comes on is to enter the starting states and run their entry actions.
// Watching begins at the last of those steps, since before that `not in Dry` is true of any
// machine.
pub spec fn is_watched(steps: [Step], at: Int) -> Bool { at >= steps[0].due.size }

// The watch looks at this kind of step, and its condition is true there. This is what `holds_at`
// is checked against, so the two share no code.
pub spec fn is_met_at(lookout: Lookout, step: Step) -> Bool {
  (not lookout.is_only_at_rest or step.happening is :finish)
    and lookout.condition.is_met(step.after.active, step.after.values)
}

// The step that the watch looked at last, which is -1 if there's none.
spec fn look_before(lookout: Lookout, steps: [Step], at: Int) -> Int {
  if not lookout.is_only_at_rest { return at - 1 }
  steps[..at].find_last_where(step => step.happening is :finish) else -1
}
