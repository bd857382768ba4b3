part of promises

proof fn script_is_followed(run: Trace, offer: Offer, from: Size, to: Size) {
  require handles(run, offer, from, to)
  claim every happening in event_script(run.chart, offer) {
    any at in from + 1..to { run.steps[at].happening == happening }
  }

  prove every happening in run.steps[from].due {
    any at in from + 1..to { run.steps[at].happening == happening }
  } by {
    due_step_comes(run, happening, from, to - 1)
  }
}

proof fn due_step_comes(run: Trace, happening: Happening, from: Size, to: Size) {
  require from <= to < run.steps.size
  require run.steps[from].due.has(happening) and run.steps[to].due.is_empty()
  claim any at in from + 1..to + 1 { run.steps[at].happening == happening }
  decreases to - from

  if run.steps[from + 1].happening != happening { due_step_comes(run, happening, from + 1, to) }
}

proof fn outcome_is_in_script(chart: Chart, offer: Offer, first: TransitionId, id: TransitionId) {
  require offer.active.size == chart.states.size
  require first <= id < chart.transitions.size and wins(chart, offer, id)
  claim any happening in firing_script(chart, offer, first) { is_outcome(happening, id) }
  decreases id - first

  if first < id { outcome_is_in_script(chart, offer, first + 1, id) }
}

proof fn weighing_is_in_script(chart: Chart, offer: Offer, first: TransitionId, id: TransitionId) {
  require offer.active.size == chart.states.size
  require first <= id and is_guarded_listener(chart, offer, id)
  claim any happening in weighing_script(chart, offer, first) {
    is_weighing(chart, offer, happening, id)
  }

  decreases id - first

  if first < id { weighing_is_in_script(chart, offer, first + 1, id) }
}
