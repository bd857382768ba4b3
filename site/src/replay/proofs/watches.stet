part of watches

// These two only serve the proof of the loop in `trips_of`, which has the steps and the first to
// watch, but no trace. `trips_in` proves that they come to the same as `trips_at`.
spec fn loop_notes_trip(lookout: Lookout, steps: [Step], first: Int, at: Int) -> Bool {
  first <= at < steps.size
    and is_met_at(lookout, steps[at])
    and not loop_held_before(lookout, steps, first, at)
}

spec fn loop_held_before(lookout: Lookout, steps: [Step], first: Int, at: Int) -> Bool {
  before = look_before(lookout, steps, at)
  before >= first and is_met_at(lookout, steps[before])
}

// A step only goes unwatched if a starting state or one of their entry actions is still to come.
// The first that's watched is followed by the first signal, if there is one.
pub proof fn only_entering_is_unwatched(run: Trace, at: Size) {
  require run.is_from_power_on() and at < run.steps.size

  spec script = run.steps[0].due
  spec step = run.steps[at]
  claim if at <= script.size {
    step.turn == 0
      and step.due == script[at..]
      and (at == 0 or step.happening is :enter(_, _) | :act(_, :entry(_)))
  }

  claim if at <= script.size and run.steps.get(at + 1) is some(next) {
    is_watched(run.steps, at) == (next.happening is :take_signal(_) | :finish | :give_up)
  }

  decreases at

  if at > 0 {
    prove follows(run.chart, run.steps[at - 1], step)
    only_entering_is_unwatched(run, at - 1)
  }

  if at + 1 < run.steps.size { prove follows(run.chart, step, run.steps[at + 1]) }
}

// What `trips_at` comes to for a watch that's only at rest, in terms of the rests alone. Each is
// known by its turn, and the power-on's has none before it.
pub proof fn rest_trips_if_newly_true(lookout: Lookout, run: Trace, at: Size) {
  require lookout.is_only_at_rest and run.is_from_power_on() and at < run.steps.size

  spec step = run.steps[at]
  claim trips_at(lookout, run, at)
    == (is_true_rest(lookout.condition, step) and every other in run.steps {
      not (other.turn == step.turn - 1 and is_true_rest(lookout.condition, other))
    })

  only_entering_is_unwatched(run, at)
  rest_before_ends_the_turn_before(lookout, run, at)
  before = look_before(lookout, run.steps, at)
  if before >= 0 { only_entering_is_unwatched(run, before) }
  prove every other in 0..run.steps.size {
    if run.steps[other].happening is :finish and run.steps[other].turn == step.turn - 1 {
      other == before
    }
  } by {
    turns_only_rise(run, 0, other)
    if before >= 0 { turns_only_rise(run, min(other, before), max(other, before)) }
  }
}

spec fn is_true_rest(condition: Condition, step: Step) -> Bool {
  step.happening is :finish and condition.is_met(step.after.active, step.after.values)
}

proof fn rest_before_ends_the_turn_before(lookout: Lookout, run: Trace, at: Size) {
  require lookout.is_only_at_rest and run.is_from_power_on() and at < run.steps.size

  spec before = look_before(lookout, run.steps, at)
  claim run.steps[at].turn == if before < 0 { 0 } else { run.steps[before].turn + 1 }

  decreases at

  if at > 0 { rest_before_ends_the_turn_before(lookout, run, at - 1) }
}
