import ../fixtures { passing_through, run_text, runaway, self_test, stuck_in_b, with_cancel }
import ../machine/model { Model, logs_of }
import ../machine/random_charts { chart_text, event_count, random_nodes }
import ../samples { Experiment, pause_in_drain, whole_wash, without_interlock }

fn trips_for(source: Str, events: Str, watch: Str, at_rest: Bool = false) -> List<Size> {
  report_on(Watch { text: watch, is_only_at_rest: at_rest }, run_text(source, events)).trips
}

// A's entry actions end at step 3, and the power is on at step 4. Each `go` then takes five steps,
// whose third sets n to 1.
const blinking = `button go  var n = 0  state A { entry / n = 1, n = 0  on go / n = 1, n = 0 }`

test "a watch trips each time that it turns true, but not before the last entry action" {
  expect trips_for(blinking, "go go", "n == 1") == [7, 12]
  expect trips_for(blinking, "go go", "n == 0") == [3, 8, 13]
  expect trips_for(blinking, "", "n == 1").is_empty()
}

test "watching begins as the last of the starting states is entered" {
  expect trips_for(without_interlock, "", "in Dry") == [7]
  expect trips_for(without_interlock, "", "not in Dry").is_empty()
}

test "a watch sees what the power-on's signals do" {
  expect trips_for(self_test, "", "heater and water == 0") == [7]
  expect trips_for(self_test, "", "in Boot") == [2]
  expect trips_for(self_test, "", "in Idle") == [13]
}

test "a power-on that never finishes is watched from its entries to its last signal" {
  expect trips_for(`signal go  state A { entry / raise go  on go / raise go }`, "", "in A") == [2]
  expect trips_for(runaway, "", "n == 3") == [13]
  expect trips_for(runaway, "", "n == 250") == [1001]
}

test "a power-on that's given up before its first signal is watched from its last entry action" {
  actions = "n = n + 1, ".repeat(1000)
  chart = "signal s  var n = 0  state A \{ entry / {actions} raise s }"
  expect trips_for(chart, "", "n > 0") == [1002]
}

test "a cancel in Program unlocks the door on a full drum, and doesn't heat a dry one" {
  (chart, queue) = (with_cancel(without_interlock), "door_closed start drum_full cancel")
  expect trips_for(chart, queue, "water > 0 and not locked") == [58]
  expect trips_for(chart, queue, "heater and water == 0").is_empty()
}

test "at rest, the washer's false alarms go, and its real ones come at the end of their events" {
  cases: List<(Experiment, Text, List<Size>, List<Size>)> = [
    (whole_wash, "in Draining and not pump", [62, 70, 109, 116], []),
    (whole_wash, "heater", [46, 93], [49, 96]),
    (whole_wash, "in Wet", [36, 83], [38]),
    (pause_in_drain, "water > 0 and not locked", [63], [66]),
  ]

  for (experiment, watch, anywhere, at_rest) in cases {
    expect trips_for(experiment.chart, experiment.events, watch) == anywhere
    expect trips_for(experiment.chart, experiment.events, watch, at_rest: true) == at_rest
  }
}

test "at rest, a watch doesn't trip again for having been false between two rests" {
  chart = `button a, b var n = 0 state A { entry / n = 1 exit / n = 0 on a -> A on b -> B } `
    + `state B { on b -> A }`
  expect trips_for(chart, "a b b a", "n == 1") == [2, 9, 21, 28]
  expect trips_for(chart, "a b b a", "n == 1", at_rest: true) == [3, 22]
  expect trips_for(chart, "a b b a", "n == 0") == [6, 13, 25]
  expect trips_for(chart, "a b b a", "n == 0", at_rest: true) == [16]
}

test "a rest comes only once every signal is taken, the power-on's too" {
  expect trips_for(passing_through, "a", "in A") == [2, 11]
  expect trips_for(passing_through, "a", "in A", at_rest: true).is_empty()
  expect trips_for(passing_through, "a", "in B") == [6, 16]
  expect trips_for(passing_through, "a", "in B", at_rest: true) == [7]
}

test "an event or a power-on that's given up has no rest" {
  expect run_text(stuck_in_b, "b a").steps.size - 1 == 1007
  expect trips_for(stuck_in_b, "b a", "in B") == [9]
  expect trips_for(stuck_in_b, "b a", "in B", at_rest: true).is_empty()
  expect trips_for(runaway, "", "in A", at_rest: true).is_empty()
}

test "a refused event ends in a rest like the one before, so it trips nothing" {
  expect trips_for(passing_through, "gone s a", "in B", at_rest: true) == [7]
}

test "at rest, a watch trips just where the model ends a turn with it newly true" (
  seed: u64,
  presses: [u8; 8],
) {
  nodes = random_nodes(seed)
  events = presses.map(press => Int(press) % event_count)
  log = logs_of(nodes, events).flat_map(turn => turn)
  run = run_text(chart_text(nodes), events.map(event => "e{event}").join(" "))
  for node in 1..nodes.size {
    var expected = List<Size>(), was_true = false
    for at, entry in log {
      if entry.text != "finish" { continue }
      is_true = entry.active.has(node) and entry.values[0] < 2
      if is_true and not was_true { expected.push(at) }
      was_true = is_true
    }

    watch = Watch { text: "in S{node} and v0 < 2", is_only_at_rest: true }
    expect report_on(watch, run).trips == expected
  }
}

test "a watch trips just where the model's states and values turn it true" (seed: u64) {
  nodes = random_nodes(seed)
  log = logs_of(nodes, [0, 1, 2]).flat_map(turn => turn)
  first_watched = Model(copy nodes).started_at
  run = run_text(chart_text(nodes), "e0 e1 e2")
  for node in 1..nodes.size {
    var expected = List<Size>(), was_true = false
    for at in first_watched..log.size {
      is_true = log[at].active.has(node) and log[at].values[0] < 2
      if is_true and not was_true { expected.push(at) }
      was_true = is_true
    }

    expect report_on(Watch { text: "in S{node} and v0 < 2" }, run).trips == expected
  }
}
