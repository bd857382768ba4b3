import ../fixtures { run_text }
import ../samples

fn sentences(source: Str, events: Str) -> List<Text> {
  run = run_text(source, events)
  List.filled_by(run.steps.size, at => narrate(run, at).sentence)
}

test "a pause during a drain is explained step by step" {
  all = sentences(samples.without_interlock, "door_closed start drum_full timer pause")
  expect all[all.size - 13..] == [
    "“pause” arrives, and is offered to the innermost active states first.",
    "Running → Paused fires: first the exits, then any actions of its own, then the entries.",
    "Draining's exit action changes pump from on to off.",
    "Draining is left.",
    "Running's exit action raises “unlock”, which waits for its turn.",
    "Running is left, now that nothing inside it is active.",
    "Paused is entered, as the transition's target.",
    "“unlock” was raised by an action, so it goes before the next event in the queue.",
    "Locked → Shut fires: first the exits, then any actions of its own, then the entries.",
    "Locked's exit action changes locked from on to off.",
    "Locked is left.",
    "Shut is entered, as the transition's target.",
    "Event 5 is finished, and the machine rests in Paused · Shut · Wet.",
  ]
}

test "a guard shows what it read, and a transition that loses says why" {
  all = sentences(
    samples.without_interlock,
    "door_closed start drum_full timer drum_empty pause cancel drum_empty pause pause start",
  )
  for sentence in [
    "Draining has another transition for “drum_empty”, but its first enabled one wins.",
    "The transition's action leaves rinses as 0.",
    "Running is entered, on the way to a state inside it.",
    "Spinning tests [speed > 400] while speed is 1200. It's true, so the transition is enabled.",
    "Running has a transition for “pause” too, but Spinning is further in, so Spinning wins.",
    "Spinning tests [speed > 400] while speed is 400. It's false, so the transition is passed over.",
    "Spinning is entered, since Running remembers being there.",
  ] {
    expect all.has(sentence)
  }
}

test "a number that stops at its limit says so" {
  expect sentences(`var n = 1  state A { entry / n = n + 999999 }`, "")[2]
    == "A's entry action changes n from 1 to 999999, the furthest that a number goes."
}

test "a queued signal is turned away, and isn't said to be offered" {
  expect sentences(samples.without_interlock, "lock")[9..11] == [
    "“lock” arrives.",
    "“lock” isn't one of the chart's buttons or sensors, so nothing changes.",
  ]
}

test "a guard shows each variable that it names, wherever that is, and no other" {
  chart = `button go  var a = 1, b = 2, c = 3, d = on  state A { on go [a > 0 + b or not d] }`
  expect sentences(chart, "go")[4].contains(" while a is 1 and b is 2 and d is on. It's false")
}

test "a preempted transition names the one that left its state" {
  chart = `button go  parallel P { state L { on go -> Out }  state R { on go -> R } }  state Out`
  expect sentences(chart, "go").has("L → Out has already left R, so this transition is dropped.")
}
