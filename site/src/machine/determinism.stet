// The rules of a trace leave no choice but which event arrives. So what an event does depends only
// on the snapshot that it starts from, and not on how the machine got there.
import ./charts { Chart }
import ./snapshots { is_sound }
import ./traces { Step, Trace, follows }

// Two steps are the same, but for how many events came before them.
pub spec fn are_alike(one: Step, other: Step) -> Bool {
  one.happening == other.happening
    and one.after == other.after
    and one.count == other.count
    and one.due == other.due
}

pub proof fn runs_begin_alike(one: Trace, other: Trace) {
  require identical(one.chart.value, other.chart.value)
  require one.is_from_power_on() and other.is_from_power_on()
  claim are_alike(one.steps[0], other.steps[0])
}

pub proof fn events_begin_alike(one: Trace, at: Size, other: Trace, other_at: Size) {
  require identical(one.chart.value, other.chart.value)
  require 0 < at < one.steps.size and 0 < other_at < other.steps.size
  require one.steps[at].happening is :arrive(_)
    and one.steps[at].happening == other.steps[other_at].happening
  require one.steps[at - 1].after == other.steps[other_at - 1].after
  claim are_alike(one.steps[at], other.steps[other_at])

  same_step_has_same_effect(
    one.chart,
    one.steps[at - 1],
    one.steps[at],
    other.steps[other_at - 1],
    other.steps[other_at],
  )
}

pub proof fn events_go_on_alike(one: Trace, at: Size, other: Trace, other_at: Size) {
  require identical(one.chart.value, other.chart.value)
  require 0 < at < one.steps.size and 0 < other_at < other.steps.size
  require one.steps[at - 1].happening is not :finish
  require are_alike(one.steps[at - 1], other.steps[other_at - 1])
  claim are_alike(one.steps[at], other.steps[other_at])

  prove one.steps[at].happening == other.steps[other_at].happening

  same_step_has_same_effect(
    one.chart,
    one.steps[at - 1],
    one.steps[at],
    other.steps[other_at - 1],
    other.steps[other_at],
  )
}

proof fn same_step_has_same_effect(
  chart: Chart,
  last: Step,
  next: Step,
  other_last: Step,
  other_next: Step,
) {
  require is_sound(chart, last.after)
    and is_sound(chart, next.after)
    and is_sound(chart, other_next.after)
  require last.after == other_last.after
    and last.due == other_last.due
    and next.happening == other_next.happening
  require follows(chart, last, next) and follows(chart, other_last, other_next)
  claim next.after == other_next.after and next.due == other_next.due
}

pub proof fn turns_only_rise(run: Trace, from: Size, to: Size) {
  require from <= to < run.steps.size
  claim run.steps[from].turn <= run.steps[to].turn
  claim if from < to and run.steps[from].happening is :finish {
    run.steps[from].turn < run.steps[to].turn
  }

  decreases to

  if from < to { turns_only_rise(run, from, to - 1) }
}
