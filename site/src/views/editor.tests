import test_tabs { css, open_tab, role, wait }
import ../helpers { is_in_view, lit_states, place, queued, sentence, type_at_end, write_chart }
import ../samples { without_interlock }

with test_tabs

test "adding a guard rewinds to before the pause, which then leaves the door locked" {
  tab = open_tab("/")
  tab.click("Turns true at step 63")
  write_chart(tab, without_interlock.replace("on unlock", "on unlock [water == 0]"))
  expect place(tab) == "53 / 67"
  expect tab.texts(css(".outcome")) == ["19 states and 19 transitions. Edits apply as you type."]
  tab.click("Play")
  wait(10s)
  expect place(tab) == "67 / 67" and lit_states(tab) == ["Paused", "Locked", "Wet"]
}

test "a mistake is pointed out, and the text is kept while the last good chart runs" {
  tab = open_tab("/")
  mistyped = without_interlock.replace("-> Paused", "-> Pasued")
  write_chart(tab, mistyped)
  tab.click("Trace")
  tab.click("Finish an event")
  expect place(tab) == "13 / 71"
  tab.click("Edit chart")
  expect tab.has_text(css(".outcome"), "Line 28: There's no state called “Pasued”.")
  expect tab.value("Chart text") == mistyped
}

test "another machine altogether runs, and says which events and watches don't fit it" {
  tab = open_tab("/")
  tab.type("Step", "71")
  write_chart(tab, `button start  state Off { on start -> On }  state On`)
  expect lit_states(tab) == ["On"] and tab.texts(css(".keys button")) == ["start"]
  expect queued(tab)[..2] == ["door_closed (not in the chart)", "start"]
  expect tab.texts(css(".trip-summary"))[0] == "Not watching. There's no variable called “water”."
}

test "signals that never stop end the run, and the page says so" {
  tab = open_tab("/")
  write_chart(tab, `button door_closed  state A { on door_closed / raise door_closed }`)
  tab.click("Finish an event")
  expect sentence(tab).starts_with("This event is still raising signals")
    and tab.count(css(".begun")) == 1
}

test "a click on a state opens its line in the editor" {
  tab = open_tab("/")
  tab.click(css(".name", text: "Washing"))
  wait(1s)
  expect tab.is_focused("Chart text")

  // Washing is on line 51 of 95.
  (sheet, field) = (tab.bounding_box(css("#sheet")), tab.bounding_box("Chart text"))
  expect sheet.y < field.y + field.height * 50.0 / 95.0 < sheet.y + 100.0
  tab.press("#")
  expect tab.value("Chart text").contains(`state Washing {#`)
}

test "after a reload, the page still says that a mistyped edit isn't what's running" {
  tab = open_tab("/")
  write_chart(tab, without_interlock.replace("on unlock", "on unlock [water = 0]"))
  tab.reload()
  expect tab.screen().contains("The last chart that made sense is still running.")
  tab.click("Line 79")
  wait(1s)
  expect tab.is_focused("Chart text")
}

test "every tab and layout says so once while the text has a mistake, and not once it's mended" {
  tab = open_tab("/")
  tab.resize(each(1280, 400), 800)
  for (text, notices) in [(`state A {`, 1), ("state A", 0)] {
    write_chart(tab, text)
    for title in tab.texts(role(:tab)) {
      tab.click(title)
      expect tab.screen().split_text("is still running").list().size - 1 == notices
    }
  }
}

test "a click on a state finds its line, though a mistaken edit has pushed that down" {
  tab = open_tab("/")
  write_chart(tab, "var\n\n\n{without_interlock}")
  tab.click(css(".name", text: "Washing"))
  wait(1s)
  tab.press("#")
  expect tab.value("Chart text").contains(`state Washing {#`)
}

test "a click finds a name or an arrow, whether lines were added or cut, above it or below" {
  mistyped = each(
    without_interlock.replace("on pause -> Paused", "on pause\n\n-> Pasued"),
    without_interlock.replace("sensor door_closed, door_opened\n", ""),
    without_interlock.replace("on unlock -> Shut", "on unlock\n\n-> Shtu"),
    without_interlock.replace("      on lock -> Locked\n    }\n", ""),
  )
  tab = open_tab("/")
  write_chart(tab, mistyped)
  for (target, line) in [
    (css(".name", text: "Heating"), `state Heating {`),
    (css(".arrow > text", text: "water_hot"), "on water_hot -> Tumbling"),
  ] {
    tab.click(target)
    wait(1s)
    tab.press("#")
    expect tab.value("Chart text").contains("{line}#")
    tab.press("backspace")
  }
}

test "the undo keys bring back just what was typed or pasted, after the button or another tab" {
  set_time_limit(120s)
  tab = open_tab("/")
  type_at_end(tab, "state Off")
  tab.click("Undo")
  type_at_end(tab, "state Idle2")
  for _ in 0..5 { tab.press("control+z") }
  expect tab.value("Chart text") == without_interlock
  for _ in 0..5 { tab.press("control+shift+z") }
  expect tab.value("Chart text") == "{without_interlock}state Idle2"

  wait(3s)
  write_chart(tab, "button a state Mine")
  tab.press("control+z")
  expect tab.value("Chart text") == "{without_interlock}state Idle2"
  tab.press("control+shift+z")
  expect tab.value("Chart text") == "button a state Mine"

  for title in ["Trace", "Edit chart"] { tab.click(title) }
  tab.press_in("Chart text", "control+z")
  expect tab.value("Chart text") == "{without_interlock}state Idle2"
    and tab.is_focused("Chart text")
}

test "an undo key takes the caret to the change, and into view" {
  set_time_limit(120s)
  tab = open_tab("/")
  tab.resize(each(1440, 400), 720)
  write_chart(tab, without_interlock.replace("speed = 50", "speed = 60"))
  tab.press("control+home")
  tab.press("control+z")
  wait(1s)
  expect tab.value("Chart text") == without_interlock
  expect is_in_view(tab, css(".code-line", text: "entry / speed = 50"), within: css("#sheet"))
  tab.press("#")
  expect tab.value("Chart text") == without_interlock.replace("speed = 50", "speed = 5#0")
}

test "the undo key in the field for a new watch leaves the chart and the watches alone" {
  set_time_limit(120s)
  tab = open_tab("/")
  type_at_end(tab, "state Off")
  tab.type("New watch", "pump")
  tab.press("enter")
  for _ in 0..5 { tab.press("control+z") }
  expect tab.value("Chart text") == "{without_interlock}state Off"
  expect tab.is_checked("Stop on pump") and tab.is_focused("New watch")
}

test "an undo key leaves the caret alone if the text stays, and Enter still keeps the indent" {
  tab = open_tab("/")
  write_chart(tab, "# 🧺\n  state A")
  tab.click("Clear")
  for key in ["left", "control+z", "M", "control+z", "N", "end", "enter"] {
    tab.press_in("Chart text", key)
  }

  expect tab.value("Chart text") == "# 🧺\n  state NA\n  " and queued(tab).size == 6
}

test "Ctrl+Y redoes only in the editor, and the replay's keys don't work there" {
  tab = open_tab("/")
  for label in ["Clear", "Undo", "Edit chart"] { tab.click(label) }
  tab.click(css("h1"))
  tab.press("control+y")
  for key in ["right", "shift+right"] { tab.press_in("Chart text", key) }
  expect place(tab) == "8 / 71"
  tab.press("control+y")
  expect place(tab) == "8 / 8"
}
