// A watch is a condition that stops the replay at the very step where it turns true.
import ../language/expressions { parse_condition }
import ../machine/charts { Chart }
import ../machine/conditions { Condition }
import ../machine/traces { Step, Trace, follows }

pub data Watch { key text: Text, is_on: Bool = true }

// A watch whose text has been read, for one chart.
pub data Lookout { text: Text, condition: Condition }

pub fn Watch.read_for(self, chart: Chart) -> Lookout {
  Lookout { text: @text, condition: parse_condition(@text, chart).condition }
}

// What a watch makes of one run. An edit to the chart can leave it with a name that's gone.
pub data Report { watch: Watch, trips: List<Size> = [], mistake: Text? = none }

pub fn report_on(watch: Watch, run: Trace) -> Report {
  lookout = watch.read_for(run.chart) catch mistake {
    return Report { watch, mistake: mistake.message }
  }

  Report { watch, trips: trips_in(lookout, run) }
}

pub fn trips_in(lookout: Lookout, run: Trace) -> List<Size> {
  spec is_whole = run.steps[0].happening is :power_on and not run.is_under_way()
  claim if is_whole {
    every at: Size {
      result.has(at) == (is_alarming(lookout, run, at) and not is_alarming(lookout, run, at - 1))
    }
  }

  // The condition is never true at a watched step without the watch having tripped by then.
  claim if is_whole {
    every at in 0..run.steps.size {
      if is_alarming(lookout, run, at) {
        any trip in result { trip <= at }
      }
    }
  }

  first = end_of_first_entries(run)
  trips_of(lookout, run.steps, first)
}

// The last step of entering the starting states, their entry actions included.
fn end_of_first_entries(run: Trace) -> Size {
  claim if run.steps[0].happening is :power_on { result == run.steps[0].due.size }

  next = run.steps.find_where(step => step.happening is :take_signal(_) | :finish | :give_up)
    else panic("a run goes on from its starting states")
  prove if run.steps[0].happening is :power_on { next - 1 == run.steps[0].due.size } by {
    only_entering_is_unwatched(run, next - 1)
    if next - 1 > run.steps[0].due.size { only_entering_is_unwatched(run, run.steps[0].due.size) }
  }

  next - 1
}

pub spec fn is_alarming(lookout: Lookout, run: Trace, at: Int) -> Bool {
  0 <= at < run.steps.size and is_watched(run.steps, at) and is_met_at(lookout, run.steps[at])
}

// What's due as the power comes on is to enter the starting states and run their entry actions.
// Watching begins at the last of those steps, since before that `not in Dry` is true of any
// machine.
pub spec fn is_watched(steps: [Step], at: Int) -> Bool { at >= steps[0].due.size }

pub fn holds_at(lookout: Lookout, step: Step) -> Bool {
  claim result == is_met_at(lookout, step)

  lookout.condition.holds(step.after.active, step.after.values)
}

pub spec fn is_met_at(lookout: Lookout, step: Step) -> Bool {
  lookout.condition.is_met(step.after.active, step.after.values)
}

spec fn turns_true(lookout: Lookout, steps: [Step], first: Int, at: Int) -> Bool {
  first <= at < steps.size
    and is_met_at(lookout, steps[at])
    and (at == first or not is_met_at(lookout, steps[at - 1]))
}

fn trips_of(lookout: Lookout, steps: [Step], first: Size) -> List<Size> {
  claim every at: Size { result.has(at) == turns_true(lookout, steps, first, at) }
  claim every at in first..steps.size {
    if is_met_at(lookout, steps[at]) {
      any trip in result { trip <= at }
    }
  }

  var trips = List<Size>()
  for at in first..steps.size {
    held_before = at > first and holds_at(lookout, steps[at - 1])
    if holds_at(lookout, steps[at]) and not held_before { trips.push(at) }
  }

  trips
}

// A step only goes unwatched if a starting state or one of their entry actions is still to come.
// The first that's watched is followed by the first signal, if there is one.
pub proof fn only_entering_is_unwatched(run: Trace, at: Size) {
  require run.steps[0].happening is :power_on and at < run.steps.size

  spec script = run.steps[0].due
  spec step = run.steps[at]
  claim if at <= script.size {
    step.turn == 0
      and step.due == script[at..]
      and (at == 0 or step.happening is :enter(_, _) | :act(_, :entry(_)))
  }

  claim if at <= script.size and run.steps.get(at + 1) is some(next) {
    is_watched(run.steps, at) == (next.happening is :take_signal(_) | :finish | :give_up)
  }

  decreases at

  if at > 0 {
    prove follows(run.chart, run.steps[at - 1], step)
    only_entering_is_unwatched(run, at - 1)
  }

  if at + 1 < run.steps.size { prove follows(run.chart, step, run.steps[at + 1]) }
}

// How far a replay gets on its way from one step to a later one.
pub fn first_stop(trips: [Size], from: Size, to: Size) -> Size {
  claim result == to or (from < result < to and trips.has(result))
  claim every trip in trips { not from < trip < result }

  trips.filter(trip => from < trip < to).min() else to
}
