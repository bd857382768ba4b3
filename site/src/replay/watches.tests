import ../machine/engine { run_text, with_cancel }
import ../machine/model { Model }
import ../machine/random_charts { chart_text, random_nodes }
import ../samples { first_draft }

fn trips_for(source: Str, events: Str, watch: Str) -> List<Size> {
  report_on(Watch { text: watch }, run_text(source, events)).trips
}

// A's entry actions end at step 3, and the power is on at step 4. Each `go` then takes five steps,
// whose third sets n to 1.
const blinking = `button go  var n = 0  state A { entry / n = 1, n = 0  on go / n = 1, n = 0 }`

test "a watch trips each time that it turns true, but not before the last entry action" {
  expect trips_for(blinking, "go go", "n == 1") == [7, 12]
  expect trips_for(blinking, "go go", "n == 0") == [3, 8, 13]
  expect trips_for(blinking, "", "n == 1").is_empty()
}

test "watching begins as the last of the starting states is entered" {
  expect trips_for(first_draft, "", "in Dry") == [7]
  expect trips_for(first_draft, "", "not in Dry").is_empty()
}

pub const self_test = `button start  signal next  var water = 0, heater = off  `
  + `state Boot { entry / raise next  on next -> Test } `
  + `state Test { entry / heater = on, raise next  exit / heater = off  on next -> Idle } `
  + `state Idle`

test "a watch sees what the power-on's signals do" {
  expect trips_for(self_test, "", "heater and water == 0") == [7]
  expect trips_for(self_test, "", "in Boot") == [2]
  expect trips_for(self_test, "", "in Idle") == [13]
}

pub const runaway = `signal s  var n = 0  state A { entry / raise s  on s / n = n + 1, raise s }`

test "a power-on that never finishes is watched from its entries to its last signal" {
  expect trips_for(`signal go  state A { entry / raise go  on go / raise go }`, "", "in A") == [2]
  expect trips_for(runaway, "", "n == 3") == [13]
  expect trips_for(runaway, "", "n == 250") == [1001]
}

test "a power-on that's given up before its first signal is watched from its last entry action" {
  actions = "n = n + 1, ".repeat(1000)
  chart = "signal s  var n = 0  state A \{ entry / {actions} raise s }"
  expect trips_for(chart, "", "n > 0") == [1002]
}

test "a cancel in Program unlocks the door on a full drum, and doesn't heat a dry one" {
  (chart, queue) = (with_cancel(first_draft), "door_closed start drum_full cancel")
  expect trips_for(chart, queue, "water > 0 and not locked") == [58]
  expect trips_for(chart, queue, "heater and water == 0").is_empty()
}

test "a watch trips just where the model's states and values turn it true" (seed: u64) {
  nodes = random_nodes(seed)
  var model = Model(nodes)
  var log = copy model.log
  for event in [0, 1, 2] {
    if model.is_stuck { break }
    model.send(event)
    log += model.log
  }

  run = run_text(chart_text(nodes), "e0 e1 e2")
  for node in 1..nodes.size {
    var expected = List<Size>(), was_true = false
    for at in model.started_at..log.size {
      is_true = log[at].active.has(node) and log[at].values[0] < 2
      if is_true and not was_true { expected.push(at) }
      was_true = is_true
    }

    expect report_on(Watch { text: "in S{node} and v0 < 2" }, run).trips == expected
  }
}
