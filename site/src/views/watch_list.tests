import test_tabs { BrowserTab, css, open_tab, role, wait }
import ../fixtures { endless_at_b, self_test }
import ../helpers {
  add_watch, choose, is_in_view, lit_states, place, queued, sentence, start_with_chart,
  toggle_only_at_rest, type_at_end, write_chart,
}

with test_tabs

test "the replay stops at the action that unlocks a wet drum, and can rewind from there" {
  set_time_limit(120s)
  tab = open_tab("/")
  expect tab.texts(css(".trip-summary")) == ["Turns true at step 63", "Never true in this run"]
  tab.click("Play")
  wait(60s)
  expect place(tab) == "63 / 71" and tab.texts(css(".alarm strong")) == ["water > 0 and not locked"]
  expect tab.texts(css("#trace .trips .summary")) == ["locked = off"]

  tab.click("Rewind to before pause")
  expect lit_states(tab) == ["Draining", "Locked", "Wet"] and place(tab) == "53 / 71"
  expect tab.count(css(".alarm")) == 0
}

test "finishing an event stops at a watch too, and playing goes on from there" {
  tab = open_tab("/")
  tab.type("Step", "53")
  tab.click("Finish an event")
  expect place(tab) == "63 / 71"
  tab.click("Play")
  wait(10s)
  expect place(tab) == "71 / 71"
}

test "a watch that's switched off or removed stops nothing" {
  tab = open_tab("/")
  tab.click("{each("Stop on", "Remove")} water > 0 and not locked")
  tab.type("Step", "53")
  tab.click("Finish an event")
  expect place(tab) == "66 / 71"
}

test "a watch that's added during a replay stops it, even if it's true for only one step" {
  tab = open_tab("/")
  tab.click("Play")
  add_watch(tab, "not (in Open or in Shut or in Locked)")
  wait(10s)
  expect place(tab) == "11 / 71" and tab.value("New watch") == ""
  expect tab.texts(css(".trip-summary")).last() == "Turns true at step 11, and 3 more times"
  expect tab.count(css(".trip-mark")) == 5
}

test "a watch that's true from the start trips at the last entry, before the replay's start" {
  tab = open_tab("/")
  add_watch(tab, "not locked")
  expect place(tab) == "8 / 71" and tab.count(css(".alarm")) == 0
  tab.click("Turns true at step 7")
  expect tab.texts(css(".alarm strong")) == ["not locked"] and tab.count(css(".alarm button")) == 0
}

test "a self-test that runs the heater dry is listed, marked, stopped at and found" {
  set_time_limit(120s)
  tab = open_tab("/")
  for event in queued(tab) { tab.click("Remove event 1, {event}") }
  write_chart(tab, self_test)
  tab.click("Trace")
  expect place(tab) == "14 / 14" and tab.texts(css(".trip-summary"))[1] == "Turns true at step 7"
  expect tab.texts(css("#trace .trips .summary")) == ["heater = on"]
  expect tab.count(css(".trip-mark")) == 1

  tab.type("Step", "0")
  tab.click(each("Play", "Finish an event"))
  wait(10s)
  expect place(tab) == "7 / 14" and tab.texts(css(".alarm strong")) == ["heater and water == 0"]
  tab.click("Search for a way to trip heater and water == 0")
  expect tab.texts(css(".finding")) == ["It trips as the power comes on, before any event."]
}

test "a mistaken or repeated watch is refused, and its text is kept" {
  tab = open_tab("/")
  add_watch(tab, "suds > 0")
  expect tab.texts(role(:alert)) == ["There's no variable called “suds”."]
  expect tab.value("New watch") == "suds > 0"
  add_watch(tab, "water>0   and not locked")
  expect tab.texts(role(:alert)) == ["That's already in the list."]
  expect tab.count(css(".trip-summary")) == 2
}

test "a search finds the shortest way to trip a watch, and replays it" {
  set_time_limit(120s)
  tab = open_tab("/")
  tab.click("Stop on water > 0 and not locked")
  tab.click("Search for a way to trip water > 0 and not locked")
  expect tab.has_text(css(".finding"), "The shortest way is door_closed → start → pause.")
  tab.click("Play that queue")
  wait(30s)
  expect place(tab) == "44 / 47" and tab.count(css(".alarm")) == 1
}

test "a queue that Search has found replaces one's own if that's agreed, and Undo brings it back" {
  set_time_limit(120s)
  tab = open_tab("/")
  tab.click("Queue cancel")
  tab.click("Search for a way to trip water > 0 and not locked")
  tab.click("Play that queue")
  tab.click("Replace")
  expect queued(tab) == ["door_closed", "start", "pause"] and tab.is_visible("Stop")
  tab.click("Undo")
  expect queued(tab).size == 7 and queued(tab).last() == "cancel"
}

test "a finding goes when the chart changes, and the interlock leaves nothing to find" {
  tab = open_tab("/")
  tab.click("Search for a way to trip water > 0 and not locked")
  tab.click("Next experiment")
  expect tab.count(css(".finding")) == 0
  tab.click("Search for a way to trip water > 0 and not locked")
  expect tab.has_text(css(".finding"), "No order of events can trip it.")
}

test "a finding stays through a new event, switching off and a mistake, until an edit applies" {
  set_time_limit(120s)
  found: List<Text> = ["The shortest way is door_closed → start → pause. Play that queue"]
  tab = open_tab("/")
  tab.click("Search for a way to trip {unlocked}")
  for label in ["Queue timer", "Stop on {unlocked}"] {
    tab.click(label)
    expect tab.texts(css(".finding")) == found
  }

  type_at_end(tab, "!")
  wait(1s)
  expect tab.count(css(".mistaken")) == 1 and tab.texts(css(".finding")) == found
  for key in ["backspace", "#"] { tab.press(key) }
  wait(1s)
  expect tab.count(css(".finding")) == 0
}

test "a watch with a mistake can't be searched, and a state that nothing enters is ruled out" {
  tab = open_tab("/")
  start_with_chart(tab, "button a state A state B")
  expect tab.is_disabled("Search for a way to trip {unlocked}")
  add_watch(tab, "in B")
  tab.click("Search for a way to trip in B")
  expect tab.texts(css(".finding")) == [
    "No order of events can trip it. "
      + "Every button and sensor was tried in the 1 situation that the chart can reach.",
  ]
}

test "a search that's cut short, or meets endless signals, isn't shown as safe" {
  (actions, finding) = each(
    ("n = n + 1", "No queue of up to 60 events trips it. Longer ones weren't all tried."),
    ("raise go", "The search stopped at go, whose signals keep coming."),
  )
  tab = open_tab("/")
  write_chart(tab, "button go  var n = 0  state A \{ on go / {actions} }")
  add_watch(tab, "n == 61")
  tab.click("Search for a way to trip n == 61")
  expect tab.has_text(css(".finding"), finding) and tab.count(css(".finding.safe")) == 0
}

test "the queue at which a search stopped is given up in its last event, when it's played" {
  set_time_limit(120s)
  tab = open_tab("/")
  write_chart(tab, endless_at_b)
  add_watch(tab, "in A and in B")
  tab.click("Search for a way to trip in A and in B")
  expect tab.has_text(css(".finding"), "The search stopped at a → b, whose signals keep coming.")
  tab.click("Play that queue")
  expect queued(tab) == ["a", "b"]
  for _ in 0..2 { tab.click("Finish an event") }
  expect sentence(tab).starts_with("This event is still raising signals")
  expect tab.count(css(".begun")) == 2
}

test "a queued event that has become a signal is marked, and trips no watch that's ruled out" {
  tab = open_tab("/")
  write_chart(tab, `button start  signal pause  state A { on pause -> B }  state B`)
  add_watch(tab, "in B")
  tab.click("Search for a way to trip in B")
  expect tab.count(css(".finding.safe")) == 1
  expect tab.texts(css(".trip-summary")).last() == "Never true in this run"
  expect queued(tab)[1] == "start"
  expect queued(tab)[3..5] == ["timer (not in the chart)", "pause (now a signal)"]
}

test "a half-typed watch is kept when a tablet is turned" {
  tab = open_tab("/")
  tab.resize(1180, 820)
  tab.type("New watch", "in Open and")
  tab.resize(820, 1180)
  wait(1s)
  expect tab.value("New watch") == "in Open and"
}

const unlocked = "water > 0 and not locked"

test "ticking “Only at rest” silences a false alarm, and Play goes on to the end" {
  set_time_limit(120s)
  watch = "in Running and not in Locked"
  tab = open_tab("/")
  choose(tab, "A whole wash")
  add_watch(tab, watch)
  expect not tab.is_checked("Only at rest: {watch}")
  expect tab.texts(css(".trip-summary"))[2] == "Turns true at step 23"
  toggle_only_at_rest(tab, watch)
  expect tab.texts(css(".trip-summary"))
    == ["Never true in this run", "Never true in this run", "Never true at rest in this run"]
  tab.type("Pace", "Fast")
  tab.click("Play")
  wait(20s)
  expect place(tab) == "146 / 146" and tab.count(css(".trip-mark")) == 0

  add_watch(tab, watch)
  expect tab.texts(role(:alert)) == ["That's already in the list."]
}

test "a trip at a rest stops the replay with the alarm, and can be rewound" {
  set_time_limit(120s)
  tab = open_tab("/")
  toggle_only_at_rest(tab, unlocked)
  tab.type("Step", "53")
  tab.click(each("Play", "Finish an event"))
  wait(10s)
  expect place(tab) == "66 / 71" and tab.texts(css(".alarm strong")) == [unlocked]
  expect tab.texts(css("#trace .trips .index")) == ["66"] and tab.count(css(".trip-mark")) == 1
  tab.click("Rewind to before pause")
  expect place(tab) == "53 / 71" and tab.count(css(".alarm")) == 0
}

test "“Only at rest” doesn't move the replay, can be undone, and outlasts a reload" {
  set_time_limit(120s)
  tab = open_tab("/")
  tab.type("Step", "20")
  toggle_only_at_rest(tab, unlocked)
  expect place(tab) == "20 / 71" and tab.texts(css(".trip-summary"))[0] == "Turns true at step 66"
  tab.click("Undo")
  expect place(tab) == "20 / 71" and tab.texts(css(".trip-summary"))[0] == "Turns true at step 63"
  expect not tab.is_checked("Only at rest: {unlocked}")
  tab.click("Redo")
  tab.reload()
  expect tab.is_checked("Only at rest: {unlocked}") and tab.is_checked("Stop on {unlocked}")

  tab.type("Step", "63")
  toggle_only_at_rest(tab, unlocked)
  expect place(tab) == "63 / 71" and tab.texts(css(".alarm strong")) == [unlocked]
}

test "each watch has its own “Only at rest”, which is separate from switching it off" {
  set_time_limit(120s)
  tab = open_tab("/")
  choose(tab, "A whole wash")
  for watch in ["heater", "in Wet"] { add_watch(tab, watch) }
  toggle_only_at_rest(tab, "heater")
  expect tab.texts(css(".trip-summary"))[2..]
    == ["Turns true at step 49, and 1 more time", "Turns true at step 36, and 1 more time"]
  toggle_only_at_rest(tab, "in Wet")
  expect tab.texts(css(".trip-summary"))[3] == "Turns true at step 38"

  tab.click("Stop on heater")
  tab.click("Turns true at step 38")
  tab.type("Pace", "Fast")
  tab.click("Play")
  wait(20s)
  expect place(tab) == "146 / 146"
  tab.click("Stop on heater")
  expect tab.is_checked("Stop on heater") and tab.is_checked("Only at rest: heater")
}

test "a trip at the power-on's rest shows its alarm where the replay starts" {
  tab = open_tab("/")
  add_watch(tab, "in Dry")
  toggle_only_at_rest(tab, "in Dry")
  expect place(tab) == "8 / 71" and tab.texts(css(".alarm strong")) == ["in Dry"]
  expect tab.count(css(".alarm button")) == 0
}

test "a finding goes when “Only at rest” changes, and the next search follows the change" {
  set_time_limit(120s)
  watch = "in Running and not in Locked"
  tab = open_tab("/")
  add_watch(tab, watch)
  tab.click("Search for a way to trip {watch}")
  expect tab.has_text(css(".finding"), "The shortest way is door_closed → start.")
  toggle_only_at_rest(tab, watch)
  expect tab.count(css(".finding")) == 0
  tab.click("Search for a way to trip {watch}")
  expect tab.has_text(css(".finding"), "No order of events can trip it.")
  tab.click("Undo")
  expect tab.count(css(".finding")) == 0
}

test "a queue that Search has found for a watch that's only at rest plays to that rest" {
  set_time_limit(120s)
  tab = open_tab("/")
  toggle_only_at_rest(tab, unlocked)
  tab.click("Search for a way to trip {unlocked}")
  tab.click("Play that queue")
  wait(30s)
  expect place(tab) == "47 / 47" and tab.texts(css(".alarm strong")) == [unlocked]
}

fn is_in_list(tab: BrowserTab, target: Str, window_height: Int) -> Bool {
  is_in_view(tab, target, within: css(".watches ul"), window_height: window_height)
}

test "the last watch's answer and a fifth watch come into view, and the replay stays put" {
  set_time_limit(120s)
  (width, height) = each((1440, 900), (1280, 720))
  tab = open_tab("/")
  tab.resize(width, height)
  for watch in ["in Open and speed > 0", "in Running and not in Locked"] { add_watch(tab, watch) }
  tab.click("Search for a way to trip in Running and not in Locked")
  expect tab.texts(css(".finding")) == ["The shortest way is door_closed → start. Play that queue"]
  expect is_in_list(tab, css(".finding"), height)
  for watch in ["pump", "valve"] {
    add_watch(tab, watch)
    expect is_in_list(tab, css(".watches li:last-child"), height)
  }

  expect place(tab) == "8 / 71"
}

test "every watch that's added, and every answer, is in view wherever the list was scrolled to" {
  set_time_limit(5m)
  (width, height) = each((1440, 900), (1000, 600), (375, 700))
  watches: List<Text> = ["pump", "speed < 0", "in Done", "heater or valve or pump or rinses > 0"]
  tab = open_tab("/")
  tab.resize(width, height)
  for watch in watches {
    add_watch(tab, watch)
    expect is_in_list(tab, css(".watches li:last-child"), height)
  }

  // The second time, each answer is there already. A key doesn't scroll the list as a click would.
  for _ in 0..2 {
    for place, watch in watches {
      tab.focus("Search for a way to trip {watch}")
      tab.scroll_by(css(".watches ul"), 0.0, -2000.0)
      tab.press("enter")
      expect is_in_list(tab, css(".watches li:nth-child({place + 3}) .finding"), height)
    }
  }
}
