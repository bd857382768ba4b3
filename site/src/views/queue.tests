import test_tabs { css, open_tab, wait }
import ../helpers { lit_states, place, queued }

with test_tabs

test "an event that's pressed during another waits for it, and then runs" {
  tab = open_tab("/")
  tab.click("Clear")
  expect tab.has_text(css(".belt"), "Nothing is queued.")
  tab.click("Queue door_closed")
  tab.click("Queue start")
  expect tab.texts(css(".running .event")) == ["door_closed"]
  wait(20s)
  expect lit_states(tab) == ["Filling", "Locked", "Wet"] and place(tab) == "34 / 34"
  expect tab.count(css(".begun")) == 2 and tab.count(css(".running")) == 0
}

test "an event that's pressed while the replay is behind only joins the queue" {
  tab = open_tab("/")
  tab.click("Queue timer")
  wait(5s)
  expect place(tab) == "8 / 74" and queued(tab).last() == "timer"
}

test "removing a later event keeps the place, and removing an earlier one rewinds to before it" {
  tab = open_tab("/")
  tab.type("Step", "50")
  tab.click("Remove event 6, door_opened")
  expect place(tab) == "50 / 66"
  tab.click("Remove event 2, start")
  expect queued(tab) == ["door_closed", "drum_full", "timer", "pause"] and place(tab) == "13 / 22"
}

test "dropping the rest keeps the event that's under way" {
  tab = open_tab("/")
  tab.type("Step", "20")
  tab.click("Drop the rest")
  expect queued(tab) == ["door_closed", "start"] and place(tab) == "20 / 34"
}

test "clearing the queue in the middle of a replay stops it" {
  tab = open_tab("/")
  tab.click("Play")
  wait(3s)
  tab.click("Clear")
  expect place(tab) == "8 / 8" and tab.is_visible("Replay")
}

test "events can be put in another order" {
  tab = open_tab("/")
  tab.focus(css(".belt li:first-child > button"))
  for key in ["space", "right", "space"] { tab.press(key) }
  expect queued(tab)[..3] == ["start", "door_closed", "drum_full"]
  expect tab.texts(css("#trace .ahead .summary"))[..2] == ["start", "Idle: [in Shut] is false"]
}

test "the signals that are waiting are listed ahead of the queue" {
  tab = open_tab("/")
  tab.type("Step", "23")
  expect tab.texts(css(".hint")) == ["Signals go first: lock, inflow"]
  tab.click("Step forward")
  expect tab.texts(css(".hint")) == ["Signals go first: inflow"]
}

test "a long queue scrolls to the event that was just added" {
  tab = open_tab("/")
  for _ in 0..10 { tab.click("Queue door_opened") }
  wait(1s)
  (belt, newest) = (tab.bounding_box(css(".belt")), tab.bounding_box(css(".belt li:last-child")))
  expect newest.y + newest.height <= belt.y + belt.height
}
