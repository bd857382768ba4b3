import ../machine/engine { run_text, with_cancel }
import ../samples { first_draft }

fn trips_for(source: Str, events: Str, watch: Str) -> List<Size> {
  report_on(Watch { text: watch }, run_text(source, events)).trips
}

// The power is on at step 4. Each `go` then takes five steps, whose third sets n to 1.
const blinking = `button go  var n = 0  state A { entry / n = 1, n = 0  on go / n = 1, n = 0 }`

test "a watch trips each time that it turns true, but not while the power is coming on" {
  expect trips_for(blinking, "go go", "n == 1") == [7, 12]
  expect trips_for(blinking, "go go", "n == 0") == [4, 8, 13]
  expect trips_for(blinking, "", "n == 1").is_empty()
}

test "a watch is tested at the last step of a power-on that never finishes" {
  expect trips_for(`signal go  state A { entry / raise go  on go / raise go }`, "", "in A")
    == [1002]
}

test "a cancel in Program unlocks the door on a full drum, and doesn't heat a dry one" {
  (chart, queue) = (with_cancel(first_draft), "door_closed start drum_full cancel")
  expect trips_for(chart, queue, "water > 0 and not locked") == [58]
  expect trips_for(chart, queue, "heater and water == 0").is_empty()
}
