import test_tabs { BrowserTab, css, open_tab, wait }
import ./helpers { lit_states, place, sentence, write_chart }

with test_tabs

// The first queue's events finish at steps 13, 34, 45, 53, 66 and 71, and the power at step 8.

test "the page opens with the power on, and lights the states that are active" {
  tab = open_tab("/")
  expect tab.texts(css(".state.active > .name"))
    == ["Washer", "Program", "Idle", "Door", "Open", "Drum", "Dry"]
  expect place(tab) == "8 / 71"
}

test "small steps go forward and back, and show a region between its states" {
  tab = open_tab("/")
  for _ in 0..3 { tab.click("Step forward") }
  expect sentence(tab) == "Open is left." and lit_states(tab) == ["Idle", "Dry"]
  tab.click("Step back")
  expect lit_states(tab) == ["Idle", "Open", "Dry"]
}

test "whole events go forward and back, as far as the power" {
  tab = open_tab("/")
  for _ in 0..2 { tab.click("Finish an event") }
  expect lit_states(tab) == ["Filling", "Locked", "Wet"]
  tab.click("Step forward")
  tab.click("Rewind an event")
  expect place(tab) == "34 / 71"
  for _ in 0..3 { tab.click("Rewind an event") }
  expect lit_states(tab).is_empty() and tab.is_disabled("Step back")
}

test "a replay keeps its pace, until it's stopped or the slider is moved" {
  tab = open_tab("/")
  tab.type("Pace", "Slow")
  tab.click("Play")
  wait(4s)
  tab.click("Stop")
  wait(10s)
  expect place(tab) == "11 / 71"

  tab.click("Play")
  tab.type("Step", "70")
  wait(10s)
  expect place(tab) == "70 / 71"
}

test "a replay stops at the end, and can begin again" {
  tab = open_tab("/")
  tab.type("Step", "70")
  tab.click("Play")
  wait(10s)
  expect tab.is_disabled("Step forward")
  tab.click("Replay")
  expect place(tab) == "0 / 71"
}

test "the keys move the replay, but leave a text field its own" {
  tab = open_tab("/")
  for key in ["shift+right", "right", "right", "left"] { tab.press(key) }
  expect place(tab) == "14 / 71"
  tab.press_in("Step", "right")
  expect place(tab) == "15 / 71"

  tab.type("New watch", "pump")
  tab.press("left")
  tab.press_in("Trace", "right")
  wait(2s)
  expect place(tab) == "15 / 71" and tab.value("New watch") == "pump"
}

test "the keys rewind an event, play and stop, with the focus on no control" {
  tab = open_tab("/")
  tab.type("Pace", "Slow")
  tab.type("Step", "20")
  tab.click(css("h1"))
  tab.press("shift+left")
  expect place(tab) == "13 / 71"
  tab.press("p")
  expect place(tab) == "14 / 71" and tab.texts(css(".play")) == ["Stop"]
  tab.press("p")
  expect tab.texts(css(".play")) == ["Play"]
  wait(5s)
  expect place(tab) == "14 / 71"
}

test "the help opens and closes" {
  tab = open_tab("/")
  tab.click("Help")
  expect tab.is_visible("Writing a chart")
  expect tab.screen().contains("begins at the last step of entering the starting states")
  expect tab.screen().contains("Tick “Only at rest”, and a watch is tested only at the end of")
  expect tab.is_visible("Keeping scenarios") and tab.is_visible("Sharing a file")
  tab.click("Close")
  expect not tab.is_visible("Writing a chart")
}

test "the page fits a phone, and a replay doesn't scroll it" {
  tab = open_tab("/")
  tab.resize(375, 700)
  tab.click("Play")
  wait(10s)
  expect not tab.overflows_horizontally(css("html")) and tab.bounding_box(css("h1")).y >= 0.0
}

// Every field on the screen, with what's in it.
fn fields(tab: BrowserTab) -> List<Text> {
  tab.screen().split('<').list()[1..].map(rest => "{rest.cut('>').0}").sorted()
}

test "no field loses what's in it when the layout changes, either way" {
  (from, to) = each((1180, 820), (820, 1180))
  tab = open_tab("/")
  tab.resize(from, 820)
  write_chart(tab, "state Half typed")
  tab.type("New watch", "in Open and")
  tab.type("Pace", "Slow")
  tab.type("Step", "20")
  before = fields(tab)
  tab.resize(to, 820)
  wait(1s)
  expect before.size == 4 and fields(tab) == before
}

test "clicking and typing at random breaks nothing" {
  set_time_limit(120s)
  open_tab("/").run_random_steps(60)
}
