// Puts each small step into words.
import ../machine/charts { Action, Chart, TransitionId }
import ../machine/conditions { Number, StateId, VariableId }
import ../machine/traces { EntryReason, Owner, Trace }

// The style sheets give each of these a color.
pub type Tag =
  | power
  | event
  | signal
  | guard
  | loses
  | ignored
  | fire
  | exit
  | action
  | enter
  | done
  | stuck

// `summary` is a row of the trace, and `sentence` says why it happened.
pub data Narration { tag: Tag, summary: Text, sentence: Text }

fn told(tag: Tag, summary: Str, sentence: Str) -> Narration { Narration { tag, summary, sentence } }

pub fn narrate(run: Trace, at: Size) -> Narration {
  chart = run.chart
  step = run.steps[at]
  match step.happening {
    :power_on => told(:power, "Power on", "The power comes on. No state is active yet.")
    :arrive(event) if not chart.has_input(event) => told(:event, event, "“{event}” arrives.")
    :arrive(event) =>
      told(:event, event, "“{event}” arrives, and is offered to the innermost active states first.")
    :refuse(event) => told(
      :ignored,
      event,
      "“{event}” isn't one of the chart's buttons or sensors, so nothing changes.",
    )
    :take_signal(event) => told(
      :signal,
      event,
      "“{event}” was raised by an action, so it goes before the next event in the queue.",
    )
    :test_guard(id, passed) => narrate_guard(chart, id, passed, step.after.values)
    :outrank(loser, winner) =>
      told(:loses, arrow_text(chart, loser), why_outranked(chart, loser, winner))
    :preempt(loser, winner) => told(
      :loses,
      arrow_text(chart, loser),
      "{arrow_text(chart, winner)} has already left {source_name(chart, loser)}, so this transition is dropped.",
    )
    :ignore(event) => told(
      :ignored,
      event,
      "No active state has an enabled transition for “{event}”, so nothing changes.",
    )
    :fire(id) => told(:fire, arrow_text(chart, id), what_firing_does(chart, id))
    :exit(id) => told(:exit, chart.states[id].name, why_left(chart, id))
    :act(action, owner) =>
      told(:action, action.text, "{owner_text(chart, owner)} {what_it_did(run, at, action)}.")
    :enter(id, reason) => narrate_entry(chart, id, reason)
    :finish => narrate_finish(chart, step.after.active, step.turn)
    :give_up => told(
      :stuck,
      "Signals keep coming",
      "This event is still raising signals, so the run is given up. No later event can begin.",
    )
  }
}

// What one of a chart's variables reads, when it holds this number.
pub fn reading_text(chart: Chart, id: VariableId, value: Number) -> Text {
  if not chart.variables[id].is_switch { "{value}" } else if value == 0 { "off" } else { "on" }
}

fn source_name(chart: Chart, id: TransitionId) -> Str {
  chart.states[chart.transitions[id].source].name
}

fn arrow_text(chart: Chart, id: TransitionId) -> Text {
  target = chart.transitions[id].target else return "within {source_name(chart, id)}"
  "{source_name(chart, id)} → {chart.states[target.state].name}"
}

fn narrate_guard(chart: Chart, id: TransitionId, passed: Bool, values: [Number]) -> Narration {
  guard = chart.transitions[id].guard else panic("only a guard that's there is tested")
  var readings = List<Text>()
  for variable, value in values {
    if not guard.condition.reads(variable) { continue }
    readings.push("{chart.variables[variable].name} is {reading_text(chart, variable, value)}")
  }

  given = if readings.is_empty() { "" } else { " while {readings.join(" and ")}" }
  outcome = if passed {
    "true, so the transition is enabled"
  } else {
    "false, so the transition is passed over"
  }

  told(
    :guard,
    "{source_name(chart, id)}: [{guard.text}] is {passed}",
    "{source_name(chart, id)} tests [{guard.text}]{given}. It's {outcome}.",
  )
}

fn why_outranked(chart: Chart, loser: TransitionId, winner: TransitionId) -> Text {
  (outer, inner) = (source_name(chart, loser), source_name(chart, winner))
  event = chart.transitions[loser].event
  if outer == inner {
    "{outer} has another transition for “{event}”, but its first enabled one wins."
  } else {
    "{outer} has a transition for “{event}” too, but {inner} is further in, so {inner} wins."
  }
}

fn what_firing_does(chart: Chart, id: TransitionId) -> Text {
  if chart.transitions[id].target is none {
    "{source_name(chart, id)} handles “{chart.transitions[id].event}” without leaving any state."
  } else {
    "{arrow_text(chart, id)} fires: first the exits, then any actions of its own, then the entries."
  }
}

fn why_left(chart: Chart, id: StateId) -> Text {
  state = chart.states[id]
  if state.kind == :leaf {
    "{state.name} is left."
  } else {
    "{state.name} is left, now that nothing inside it is active."
  }
}

fn owner_text(chart: Chart, owner: Owner) -> Text {
  match owner {
    :entry(id) => "{chart.states[id].name}'s entry action"
    :exit(id) => "{chart.states[id].name}'s exit action"
    :transition(_) => "The transition's action"
  }
}

fn what_it_did(run: Trace, at: Size, action: Action) -> Text {
  (before, after) = (run.steps[at - 1].after.values[..], run.steps[at].after.values[..])
  match action.effect {
    :raise(event) => "raises “{event}”, which waits for its turn"
    :assign(id, sum) => {
      name = run.chart.variables[id].name
      (from, to) = (reading_text(run.chart, id, before[id]), reading_text(run.chart, id, after[id]))
      limit = if sum.total(before) == after[id] { "" } else { ", the furthest that a number goes" }
      if from == to {
        "leaves {name} as {to}{limit}"
      } else {
        "changes {name} from {from} to {to}{limit}"
      }
    }
  }
}

fn narrate_entry(chart: Chart, id: StateId, reason: EntryReason) -> Narration {
  name = chart.states[id].name
  parent_name = chart.states[chart.states[id].parent].name
  parent = if parent_name.is_empty() { "the chart" } else { parent_name[..] }
  why = match reason {
    :target => "as the transition's target"
    :on_the_way => "on the way to a state inside it"
    :first_child => "as the first state in {parent}"
    :remembered => "since {parent} remembers being there"
    :parallel => "as one of {parent}'s parallel parts"
  }

  told(
    :enter,
    if reason == :remembered { "{name} (remembered)" } else { name },
    "{name} is entered, {why}.",
  )
}

fn narrate_finish(chart: Chart, active: [Bool], turn: Int) -> Narration {
  var names = List<Text>()
  for id, state in chart.states {
    if active[id] and state.kind == :leaf { names.push(state.name) }
  }

  opening = if turn == 0 { "The power is on" } else { "Event {turn} is finished" }
  told(:done, names.join(" · "), "{opening}, and the machine rests in {names.join(" · ")}.")
}
