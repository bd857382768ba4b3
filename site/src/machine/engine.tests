import ../fixtures { run_text, with_cancel }
import ../samples
import ./traces { Happening }

fn in_short(chart: Chart, happening: Happening) -> Text {
  match happening {
    :power_on => "power"
    :arrive(event) => "<{event}"
    :refuse(_) => "refused"
    :take_signal(event) => "~{event}"
    :test_guard(id, passed) => "{source_of(chart, id)}?{passed}"
    :outrank(loser, _) => "{source_of(chart, loser)} outranked"
    :ignore(_) => "ignored"
    :fire(id) => "{source_of(chart, id)}!"
    :preempt(loser, _) => "{source_of(chart, loser)} preempted"
    :exit(id) => "-{chart.states[id].name}"
    :act(action, _) => action.text
    :enter(id, _) => "+{chart.states[id].name}"
    :finish => ">"
    :give_up => "given up"
  }
}

fn source_of(chart: Chart, id: TransitionId) -> Text {
  chart.states[chart.transitions[id].source].name
}

fn last_turn(source: Str, events: Str) -> Text {
  run = run_text(source, events)
  run.steps
    .filter(step => step.turn == run.last().turn)
    .map(step => in_short(run.chart, step.happening))
    .join(", ")
}

fn leaves(source: Str, events: Str) -> Text {
  run = run_text(source, events)
  var names = List<Text>()
  for id, state in run.chart.states {
    if state.kind == :leaf and run.now.active[id] { names.push(state.name) }
  }

  names.join(" ")
}

test "the power enters every region's first child, from the outside in" {
  expect last_turn(samples.without_interlock, "")
    == "power, +Washer, +Program, +Idle, +Door, +Open, +Drum, +Dry, >"
}

test "a pause during a drain stops the pump, and its signal unlocks the door before it finishes" {
  expect last_turn(samples.without_interlock, "door_closed start drum_full timer pause")
    == "<pause, Running!, pump = off, -Draining, raise unlock, -Running, +Paused, "
      + "~unlock, Locked!, locked = off, -Locked, +Shut, >"
}

test "a transition's actions run between its exits and its entries, and signals go in order" {
  expect last_turn(samples.without_interlock, "door_closed start")
    == "<start, Idle?true, Idle!, -Idle, rinses = 1, +Running, raise lock, +Filling, valve = on, "
      + "raise inflow, ~lock, Shut!, -Shut, +Locked, locked = on, ~inflow, Dry!, -Dry, +Wet, water = 40, >"
  expect last_turn(samples.without_interlock, "start") == "<start, Idle?false, ignored, >"
}

test "Spinning takes the first pause, and leaves the second to Running" {
  to_spin = "door_closed start pause cancel drum_empty"
  expect last_turn(samples.without_interlock, "{to_spin} pause")
    == "<pause, Spinning?true, Running outranked, Spinning!, speed = 400, >"
  expect last_turn(samples.without_interlock, "{to_spin} pause pause")
    .starts_with("<pause, Spinning?false, Running!")
}

const remembering = `button next, out, fresh, shallow, all  `
  + `state Away { on fresh -> Home  on shallow -> history Home  on all -> deep history Home } `
  + `state Home { on out -> Away  state A { on next -> B2 }  state B { state B1  state B2 } }`

test "history restores one level, deep history restores them all, and neither needs a first visit" {
  expect leaves(remembering, "fresh next out fresh") == "A"
  expect leaves(remembering, "fresh next out shallow") == "B1"
  expect leaves(remembering, "fresh next out all") == "B2"
  expect leaves(remembering, "fresh next out fresh out all") == "A"
  expect leaves(remembering, "all") == "A"
}

test "a transition to itself, its child or its parent leaves the outer state and enters it again" {
  chart =
    `button same, down, up  state P { on same -> P  on down -> B  state A { on up -> P }  state B }`
  expect last_turn(chart, "same") == "<same, P!, -A, -P, +P, +A, >"
  expect last_turn(chart, "down") == "<down, P!, -A, -P, +P, +B, >"
  expect last_turn(chart, "up") == "<up, A!, -A, -P, +P, +A, >"
}

test "a transition between parallel regions starts them all again, and preempts a later one" {
  chart = `button go  parallel P { state L { state A { on go -> C } }  state R { state B { on go -> B }  state C } }`
  expect last_turn(chart, "go") == "<go, A!, -B, -R, -A, -L, -P, +P, +L, +A, +R, +C, B preempted, >"
}

test "every region's guard sees the values from before any of them fired" {
  chart =
    `button go  var n = 0  parallel P { state L { on go / n = 1 }  state R { on go [n == 1] } }`
  expect last_turn(chart, "go") == "<go, R?false, L!, n = 1, >"
}

test "an event that never finishes ends the run, so that the next one never begins" {
  run = run_text(`button go, stop  state A { on go / raise go }`, "go stop")
  expect run.last().happening is :give_up and run.last().turn == 1
  expect run.steps.size < 1010
}

// Each time round takes five steps, and the arrival is the first of the event's thousand.
test "an event is only given up if a signal is waiting at its thousandth step" {
  chart = `button go  var n = 0  state A { on go [n < LIMIT] / n = n + 1, raise go }`
  expect run_text(chart.replace("LIMIT", "199"), "go go").is_at_rest()
  expect not run_text(chart.replace("LIMIT", "200"), "go").is_at_rest()
}

test "every event of a full queue arrives in order, even one that the chart doesn't have" {
  queue = List.filled_by(60, turn => ["go", "go", "stop", "gone"][turn % 4])
  run = run_text(`button go, stop  state A { on go -> A }`, queue.join(" "))
  arrived = run.steps.filter(step => step.happening is :arrive(_))
  expect arrived.map(step => step.happening) == queue.map(event => Happening.arrive(event))
  expect arrived.map(step => step.turn) == List.filled_by(60, at => at + 1) and run.is_at_rest()
}

test "a parallel state runs its own actions outside those of its parts" {
  chart = `button go  var n = 0  state Off { on go / n = 7 -> P } `
    + `parallel P { entry / n = 1  exit / n = 2  on go / n = 8 -> Off `
    + `state L { entry / n = 3  exit / n = 4 }  state R { entry / n = 5  exit / n = 6 } }`
  expect last_turn(chart, "go") == "<go, Off!, -Off, n = 7, +P, n = 1, +L, n = 3, +R, n = 5, >"
  expect last_turn(chart, "go go") == "<go, P!, n = 6, -R, n = 4, -L, n = 2, -P, n = 8, +Off, >"
}

test "a signal is only heard when an action raises it, and not from the queue" {
  chart = `button go  signal jump  state A { on go / raise jump  on jump -> B }  state B`
  expect last_turn(chart, "jump") == "<jump, refused, >"
  expect last_turn(chart, "gone") == "<gone, refused, >"
  expect last_turn(chart, "jump go") == "<go, A!, raise jump, ~jump, A!, -A, +B, >"
}

test "a cancel in Program leaves the door and the drum to themselves" {
  (chart, queue) = (with_cancel(samples.without_interlock), "door_closed start drum_full cancel")
  expect last_turn(chart, queue)
    == "<cancel, Program!, heater = off, -Heating, -Washing, raise unlock, -Running, -Program, "
      + "+Program, +Idle, ~unlock, Locked!, locked = off, -Locked, +Shut, >"
  run = run_text(chart, queue)
  expect run.steps[46].happening == :arrive("cancel") and run.steps.size - 1 == 61
  expect leaves(chart, queue) == "Idle Shut Wet" and run.now.values[0] == 100
}

test "with the interlock, that cancel keeps the full drum locked" {
  (chart, queue) = (with_cancel(samples.interlocked), "door_closed start drum_full cancel")
  run = run_text(chart, queue)
  expect leaves(chart, queue) == "Idle Locked Wet" and run.now.values[0] == 100
  expect run.steps.size - 1 == 59
}

test "a part restarts alone and preempts no other, unless the transition goes to another part" {
  chart = `button a, b, c  parallel P { `
    + `state L { on a -> L2  state L1  state L2 { on b -> L  on c -> R1 } } `
    + `state R { state R1 { on a -> R2 }  state R2 } }`
  expect last_turn(chart, "a") == "<a, L!, -L1, -L, +L, +L2, R1!, -R1, +R2, >"
  expect last_turn(chart, "a b") == "<b, L2!, -L2, -L, +L, +L1, >"
  expect leaves(chart, "a b") == "L1 R2"
  expect last_turn(chart, "a c") == "<c, L2!, -R2, -R, -L2, -L, -P, +P, +L, +L1, +R, +R1, >"
}

test "a part of a part goes back to its own history, and no other state is left" {
  chart = `button a, b  parallel P { parallel Q { `
    + `state X { on b -> deep history X  state X1 { on a -> X2 }  state X2 }  state Y }  state R }`
  expect last_turn(chart, "a b") == "<b, X!, -X2, -X, +X, +X2, >"
  expect run_text(chart, "a b").steps.any(step => step.happening is :enter(_, :remembered))
}

test "a parallel state that's a part of another restarts alone, between its own actions" {
  chart =
    `button across, down, up  var n = 0  parallel P { state R { entry / n = 3  exit / n = 4 } `
      + `parallel Q { entry / n = 1  exit / n = 2  on down -> Y `
      + `state X { on across -> Y  on up -> Q }  state Y } }`
  (event, source) = each(("across", "X"), ("down", "Q"), ("up", "X"))
  expect last_turn(chart, event) == "<{event}, {source}!, -Y, -X, n = 2, -Q, +Q, n = 1, +X, +Y, >"
}
