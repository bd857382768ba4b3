import ../language/parser { parse_chart }
import ../samples
import ./traces { Happening }

fn in_short(chart: Chart, happening: Happening) -> Text {
  match happening {
    :power_on => "power"
    :arrive(event) => "<{event}"
    :refuse(_) => "refused"
    :take_signal(event) => "~{event}"
    :test_guard(id, passed) => "{source_of(chart, id)}?{passed}"
    :outrank(loser, _) => "{source_of(chart, loser)} outranked"
    :ignore(_) => "ignored"
    :fire(id) => "{source_of(chart, id)}!"
    :preempt(loser, _) => "{source_of(chart, loser)} preempted"
    :exit(id) => "-{chart.states[id].name}"
    :act(action, _) => action.text
    :enter(id, _) => "+{chart.states[id].name}"
    :finish => ">"
    :give_up => "given up"
  }
}

fn source_of(chart: Chart, id: TransitionId) -> Text {
  chart.states[chart.transitions[id].source].name
}

pub fn run_text(source: Str, events: Str) -> Trace {
  run_all(Frozen.of(parse_chart(source)), events.words().list().map(word => "{word}"))
}

fn last_turn(source: Str, events: Str) -> Text {
  run = run_text(source, events)
  run.steps
    .filter(step => step.turn == run.last().turn)
    .map(step => in_short(run.chart, step.happening))
    .join(", ")
}

fn leaves(source: Str, events: Str) -> Text {
  run = run_text(source, events)
  var names = List<Text>()
  for id, state in run.chart.states {
    if state.kind == :leaf and run.now.active[id] { names.push(state.name) }
  }

  names.join(" ")
}

test "the power enters every region's first child, from the outside in" {
  expect last_turn(samples.first_draft, "")
    == "power, +Washer, +Program, +Idle, +Door, +Open, +Drum, +Dry, >"
}

test "a pause during a drain stops the pump, and its signal unlocks the door before it finishes" {
  expect last_turn(samples.first_draft, "door_closed start drum_full timer pause")
    == "<pause, Running!, pump = off, -Draining, raise unlock, -Running, +Paused, "
      + "~unlock, Locked!, locked = off, -Locked, +Shut, >"
}

test "a transition's actions run between its exits and its entries, and signals go in order" {
  expect last_turn(samples.first_draft, "door_closed start")
    == "<start, Idle?true, Idle!, -Idle, rinses = 1, +Running, raise lock, +Filling, valve = on, "
      + "raise inflow, ~lock, Shut!, -Shut, +Locked, locked = on, ~inflow, Dry!, -Dry, +Wet, water = 40, >"
  expect last_turn(samples.first_draft, "start") == "<start, Idle?false, ignored, >"
}

test "Spinning takes the first pause, and leaves the second to Running" {
  to_spin = "door_closed start pause cancel drum_empty"
  expect last_turn(samples.first_draft, "{to_spin} pause")
    == "<pause, Spinning?true, Running outranked, Spinning!, speed = 400, >"
  expect last_turn(samples.first_draft, "{to_spin} pause pause")
    .starts_with("<pause, Spinning?false, Running!")
}

const remembering = `button next, out, fresh, shallow, all  `
  + `state Away { on fresh -> Home  on shallow -> history Home  on all -> deep history Home } `
  + `state Home { on out -> Away  state A { on next -> B2 }  state B { state B1  state B2 } }`

test "history restores one level, deep history restores them all, and neither needs a first visit" {
  expect leaves(remembering, "fresh next out fresh") == "A"
  expect leaves(remembering, "fresh next out shallow") == "B1"
  expect leaves(remembering, "fresh next out all") == "B2"
  expect leaves(remembering, "fresh next out fresh out all") == "A"
  expect leaves(remembering, "all") == "A"
}

test "a transition to itself, its child or its parent leaves the outer state and enters it again" {
  chart =
    `button same, down, up  state P { on same -> P  on down -> B  state A { on up -> P }  state B }`
  expect last_turn(chart, "same") == "<same, P!, -A, -P, +P, +A, >"
  expect last_turn(chart, "down") == "<down, P!, -A, -P, +P, +B, >"
  expect last_turn(chart, "up") == "<up, A!, -A, -P, +P, +A, >"
}

test "a transition between parallel regions starts them all again, and preempts a later one" {
  chart = `button go  parallel P { state L { state A { on go -> C } }  state R { state B { on go -> B }  state C } }`
  expect last_turn(chart, "go") == "<go, A!, -B, -R, -A, -L, -P, +P, +L, +A, +R, +C, B preempted, >"
}

test "every region's guard sees the values from before any of them fired" {
  chart =
    `button go  var n = 0  parallel P { state L { on go / n = 1 }  state R { on go [n == 1] } }`
  expect last_turn(chart, "go") == "<go, R?false, L!, n = 1, >"
}

test "an event that never finishes ends the run, so that the next one never begins" {
  run = run_text(`button go, stop  state A { on go / raise go }`, "go stop")
  expect run.last().happening is :give_up and run.last().turn == 1
  expect run.steps.size < 1010
}

// Each time round takes five steps, and the arrival is the first of the event's thousand.
test "an event is only given up if a signal is waiting at its thousandth step" {
  chart = `button go  var n = 0  state A { on go [n < LIMIT] / n = n + 1, raise go }`
  expect run_text(chart.replace("LIMIT", "199"), "go go").is_at_rest()
  expect not run_text(chart.replace("LIMIT", "200"), "go").is_at_rest()
}

test "every event of a full queue arrives in order, even one that the chart doesn't have" {
  queue = List.filled_by(60, turn => ["go", "go", "stop", "gone"][turn % 4])
  run = run_text(`button go, stop  state A { on go -> A }`, queue.join(" "))
  arrived = run.steps.filter(step => step.happening is :arrive(_))
  expect arrived.map(step => step.happening) == queue.map(event => Happening.arrive(event))
  expect arrived.map(step => step.turn) == List.filled_by(60, at => at + 1) and run.is_at_rest()
}

test "a parallel state runs its own actions outside those of its parts" {
  chart = `button go  var n = 0  state Off { on go / n = 7 -> P } `
    + `parallel P { entry / n = 1  exit / n = 2  on go / n = 8 -> Off `
    + `state L { entry / n = 3  exit / n = 4 }  state R { entry / n = 5  exit / n = 6 } }`
  expect last_turn(chart, "go") == "<go, Off!, -Off, n = 7, +P, n = 1, +L, n = 3, +R, n = 5, >"
  expect last_turn(chart, "go go") == "<go, P!, n = 6, -R, n = 4, -L, n = 2, -P, n = 8, +Off, >"
}

test "a signal is only heard when an action raises it, and not from the queue" {
  chart = `button go  signal jump  state A { on go / raise jump  on jump -> B }  state B`
  expect last_turn(chart, "jump") == "<jump, refused, >"
  expect last_turn(chart, "gone") == "<gone, refused, >"
  expect last_turn(chart, "jump go") == "<go, A!, raise jump, ~jump, A!, -A, +B, >"
}

test "a transition from a parallel state's part to its own child starts the other parts again" {
  chart = `button go  parallel P { state L { on go -> B  state A  state B }  state R }`
  expect last_turn(chart, "go") == "<go, L!, -R, -A, -L, -P, +P, +L, +B, +R, >"
}
