import ../fixtures { chart_of, endless_pair, events_in, pair, run_text }
import ../samples {
  interlocked, pause_in_drain, pause_with_interlock, resumed_wash, whole_wash, without_interlock,
}
import ./wording { place_text, reason_texts }

const usual_watches: List<Watch> = pause_in_drain.work().watches

// What's said of a queue that was kept on one chart, once the chart is another.
fn verdict_text(kept_on: Str, queue: Str, source: Str, watches: [Watch] = usual_watches) -> Text {
  (chart, events) = (chart_of(source), events_in(queue))
  expected = Expectation.of_run(run_text(kept_on, queue))
  :fails_at(failure) = judge(events, expected, chart, counted(watches, chart)) else return "Passes"
  "{place_text(failure)}: {reason_texts(failure).join(" ")}"
}

// The verdicts on Drain, Resume and Wash, which were kept on the chart with the interlock.
fn verdict_texts(source: Str, watches: [Watch] = usual_watches) -> List<Text> {
  [pause_with_interlock, resumed_wash, whole_wash].map(
    kept => verdict_text(interlocked, kept.events, source, watches: watches)
  )
}

test "a shallow history fails the resumed wash, with every difference" {
  expect verdict_texts(interlocked) == ["Passes", "Passes", "Passes"]
  expect verdict_texts(interlocked.replace("deep history", "history")) == [
    "Passes",
    "Fails at step 76, in event 6, start: Tumbling was expected and isn't active. "
      + "Heating is active and wasn't expected. speed is 0 and not 50. heater is on and not off.",
    "Passes",
  ]
}

test "a watch fails a scenario before its rest does, unless it's switched off" {
  tripped = "Fails at step 63, in event 5, pause: The watch “water > 0 and not locked” trips."
  expect verdict_texts(without_interlock) == [tripped, tripped, "Passes"]

  differs = "Fails at step 66, in event 5, pause: Locked was expected and isn't active. "
    + "Shut is active and wasn't expected. locked is off and not on."
  watches = [Watch { ..usual_watches[0], is_on: false }, usual_watches[1]]
  expect verdict_texts(without_interlock, watches: watches) == [differs, differs, "Passes"]
}

test "a run that ends as before still fails at a rest on the way" {
  expect verdict_texts(interlocked.replace("speed = 50", "speed = 60")) == [
    "Passes",
    "Fails at step 52, in event 4, water_hot: speed is 60 and not 50.",
    "Fails at step 56, in event 5, water_hot: speed is 60 and not 50.",
  ]
}

test "a new first variable and a new first part fail nothing" {
  buzzing = interlocked
    .replace("var water", "var beeps = 0, water")
    .replace(`parallel Washer {`, `parallel Washer { state Buzzer { on start / beeps = beeps + 1 }`)
  expect verdict_texts(buzzing) == ["Passes", "Passes", "Passes"]
}

test "a state that's now active as well fails a scenario" {
  expect verdict_texts(interlocked.replace("state Washing", "parallel Washing"))[0]
    == "Fails at step 47, in event 3, drum_full: Tumbling is active and wasn't expected. "
      + "speed is 50 and not 0."
}

test "a renamed state fails only where it was expected, and a renamed variable at once" {
  expect verdict_texts(interlocked.replace("Spinning", "Spin")) == [
    "Passes",
    "Passes",
    "Fails at step 124, in event 11, drum_empty: Spinning was expected and isn't active.",
  ]

  gone = "Fails at step 8, in the power-on: rinses is gone, and was expected to be 0."
  expect verdict_texts(interlocked.replace("rinses", "rounds")) == [gone, gone, gone]
}

fn pair_and_boot_on(source: Str) -> List<Text> {
  ["a b", ""].map(queue => verdict_text(pair, queue, source))
}

test "a refused event, a number that's now a switch and a run that's given up each fail" {
  expect counted(usual_watches, chart_of(pair)).is_empty()
  expect pair_and_boot_on(pair) == ["Passes", "Passes"]
  expect pair_and_boot_on(pair.replace("a, b", "a")) == [
    "Fails at step 9, in event 2, b: The event is refused, since it isn't a button or a sensor.",
    "Passes",
  ]

  switched = "Fails at step 2, in the power-on: n is off and not 0."
  expect pair_and_boot_on(pair.replace("n = 0", "n = off")) == [switched, switched]
  expect pair_and_boot_on(endless_pair) == [
    "Fails at step 1,010, in event 2, b: The run is given up, since signals keep coming.",
    "Passes",
  ]
}

test "every watch that trips at the step is named, and none that trips later" {
  watches = ["in B", "not in A", "n == 0 and not in A"].map(text => Watch { text })
  expect verdict_text(pair, "a", pair, watches: watches)
    == "Fails at step 5, in event 1, a: "
      + "The watch “not in A” trips. The watch “n == 0 and not in A” trips."
}

test "a watch that trips as the power comes on fails even an empty queue" {
  expect verdict_text(pair, "", pair, watches: [Watch { text: "in A" }])
    == "Fails at step 1, in the power-on: The watch “in A” trips."
}

test "a rest that differs comes before a later watch or refusal" {
  edited = `button a var n = 0 state A { on a / n = 1 } state B`
  expect verdict_text(pair, "a b", edited).starts_with("Fails at step 6, in event 1, a: B was")
  expect verdict_text(pair, "a", pair.replace("n = 0", "n = 1"), watches: [Watch { text: "in B" }])
    == "Fails at step 2, in the power-on: n is 1 and not 0."
}

test "a watch that's only at rest fails a scenario at a rest, and nowhere else" {
  unlocked = Watch { text: "in Running and not in Locked" }
  expect verdict_texts(interlocked, watches: [unlocked]).all(verdict => verdict.ends_with("trips."))
  expect verdict_texts(interlocked, watches: [Watch { ..unlocked, is_only_at_rest: true }])
    == ["Passes", "Passes", "Passes"]
  expect verdict_texts(interlocked, watches: [Watch { text: "heater", is_only_at_rest: true }])[2]
    == "Fails at step 49, in event 4, drum_full: The watch “heater” trips."
}

test "a watch is named before a difference at the same rest" {
  expect verdict_texts(without_interlock, watches: [
    Watch { ..usual_watches[0], is_only_at_rest: true },
  ])[0] == "Fails at step 66, in event 5, pause: The watch “water > 0 and not locked” trips."
}
