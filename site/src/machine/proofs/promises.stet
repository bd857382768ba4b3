part of promises

proof fn script_is_followed(run: Trace, offer: Offer, from: Size, to: Size) {
  require handles(run, offer, from, to)
  claim every happening in event_script(run.chart, offer) {
    any at in from + 1..to { run.steps[at].happening == happening }
  }

  prove every happening in run.steps[from].due {
    any at in from + 1..to { run.steps[at].happening == happening }
  } by {
    due_step_comes(run, happening, from, to - 1)
  }
}

proof fn due_step_comes(run: Trace, happening: Happening, from: Size, to: Size) {
  require from <= to < run.steps.size
  require run.steps[from].due.has(happening) and run.steps[to].due.is_empty()
  claim any at in from + 1..to + 1 { run.steps[at].happening == happening }
  decreases to - from

  if run.steps[from + 1].happening != happening { due_step_comes(run, happening, from + 1, to) }
}

proof fn outcome_is_in_script(chart: Chart, offer: Offer, first: TransitionId, id: TransitionId) {
  require offer.active.size == chart.states.size
  require first <= id < chart.transitions.size and wins(chart, offer, id)
  claim any happening in firing_script(chart, offer, first) { is_outcome(happening, id) }
  decreases id - first

  if first < id { outcome_is_in_script(chart, offer, first + 1, id) }
}

proof fn weighing_is_in_script(chart: Chart, offer: Offer, first: TransitionId, id: TransitionId) {
  require offer.active.size == chart.states.size
  require first <= id and is_guarded_listener(chart, offer, id)
  claim any happening in weighing_script(chart, offer, first) {
    is_weighing(chart, offer, happening, id)
  }

  decreases id - first

  if first < id { weighing_is_in_script(chart, offer, first + 1, id) }
}

// A transition's own steps are never due after any other kind, so they can't be taken for
// another's.
proof fn moves_come_first(run: Trace, at: Size) {
  require at < run.steps.size and run.is_from_power_on()

  spec due = run.steps[at].due
  claim every later in 0..due.size {
    every earlier in 0..later { is_move(due[earlier]) or not is_move(due[later]) }
  }

  decreases at

  script_is_of_one_kind(run.chart, run.steps[at].happening, run.steps[at].after)
  if at > 0 {
    prove follows(run.chart, run.steps[at - 1], run.steps[at])
    moves_come_first(run, at - 1)
  }
}

proof fn script_is_of_one_kind(chart: Chart, happening: Happening, now: Snapshot) {
  require now.active.size == now.last_child.size == chart.states.size
  require if happening is :fire(id) { id < chart.transitions.size }
  claim every next in script_after(chart, happening, now) {
    is_move(next) == (happening is :power_on | :fire(_))
  }

  if happening is :fire(id) { script_keeps_to_part(chart, id, now, root) }
}

spec fn are_moves_in(chart: Chart, part: StateId, script: [Happening]) -> Bool {
  every happening in script { is_move(happening) and keeps_to(chart, part, happening) }
}

proof fn script_keeps_to_part(chart: Chart, id: TransitionId, now: Snapshot, part: StateId) {
  require now.active.size == now.last_child.size == chart.states.size
  require has_both_ends_in(chart, id, part)
  claim are_moves_in(chart, part, transition_script(chart, id, now))

  transition = chart.transitions[id]
  if transition.target is some(target) {
    left = outermost(chart, transition.source, target.state)
    entered = outermost(chart, target.state, transition.source)
    outermost_is_first_stop(chart, transition.source, target.state)
    outermost_is_first_stop(chart, target.state, transition.source)
    exits_keep_to_part(chart, now.active, left, chart.states[left].end, part)
    entries_keep_to_part(
      chart,
      Descent { top: entered, target, memory: now.last_child },
      entered,
      part,
    )
  }
}

proof fn exits_keep_to_part(
  chart: Chart,
  active: [Bool],
  top: StateId,
  end: StateId,
  part: StateId,
) {
  require active.size == chart.states.size and part < chart.states.size
  require part <= top and end <= chart.states[part].end
  claim are_moves_in(chart, part, exit_script(chart, active, top, end))
  decreases end

  if end > top { exits_keep_to_part(chart, active, top, end - 1, part) }
}

proof fn entries_keep_to_part(chart: Chart, descent: Descent, id: StateId, part: StateId) {
  require descent.memory.size == chart.states.size and part < chart.states.size
  require chart.covers(part, descent.top) and descent.top <= id
  claim are_moves_in(chart, part, entry_script(chart, descent, id))
  decreases chart.states.size - id

  if id < chart.states[descent.top].end { entries_keep_to_part(chart, descent, id + 1, part) }
}

proof fn due_steps_keep_to_part(run: Trace, part: StateId, from: Size, to: Size) {
  require from <= to < run.steps.size and part < run.chart.states.size
  require every at in from + 1..to + 1 { is_move(run.steps[at].happening) }
  require every happening in run.steps[from].due { keeps_to(run.chart, part, happening) }
  claim every happening in run.steps[to].due { keeps_to(run.chart, part, happening) }
  decreases to

  if from < to { due_steps_keep_to_part(run, part, from, to - 1) }
}
