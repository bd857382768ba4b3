import test_tabs { BrowserTab, css, open_tab, wait }
import ../fixtures { full_shelf, resume_fails, shallow, three_kept }
import ../helpers {
  add_watch, is_asking, keep, lit_states, open_file, open_with, place, queued, results, saved_file,
  stored_work, toggle_only_at_rest, write_chart,
}
import ../samples { pause_in_drain, without_interlock }
import ../work_file { write_file }

with test_tabs

test "a file opens elsewhere with the same work and verdicts, as one change" {
  set_time_limit(120s)
  typed = each(shallow, "{shallow}state Half typed")
  here = open_with(three_kept())
  write_chart(here, shallow)
  write_chart(here, typed)
  add_watch(here, "pump")
  here.click("Stop on pump")
  file = saved_file(here)

  there = open_tab("/", browser: "colleague")
  open_file(there, file)
  expect results(there) == resume_fails and queued(there) == queued(here)
  expect there.texts(css(".watches code")) == here.texts(css(".watches code"))
  expect not there.is_checked("Stop on pump") and saved_file(there) == file
  there.click("Edit chart")
  expect there.value("Chart text") == typed

  there.click("Undo")
  expect there.value("Chart text") == without_interlock and there.is_disabled("Undo")
  expect queued(there) == pause_in_drain.work().events() and results(there).is_empty()
}

test "a damaged file, or one of another kind, is refused and changes nothing" {
  tab = open_tab("/")
  tab.type("Step", "20")
  whole = write_file(three_kept())
  for contents in [
    whole.bytes[..whole.size / 2],
    "".bytes,
    without_interlock.bytes,
    [255, 254, 0],
  ] {
    open_file(tab, contents)
  }

  other = "“work.json” wasn't opened. It isn't a file that “Save to a file” made. ×"
  expect tab.texts(css(".toast"))
    == [other, other, other, "“work.json” wasn't opened. It's damaged. ×"]
  expect place(tab) == "20 / 71" and tab.is_disabled("Undo") and tab.stored(:local, "work") is none
}

test "a file asks before it drops a scenario, or what one has been told to expect" {
  set_time_limit(120s)
  tab = open_with(three_kept())
  write_chart(tab, shallow)
  file = saved_file(tab)
  open_file(tab, file)
  expect results(tab) == resume_fails and not is_asking(tab)

  if each(true, false) { keep(tab, "Mine") } else { tab.click("Accept Resume") }
  before = stored_work(tab)
  open_file(tab, file)
  expect tab.is_visible("Replace your scenarios?")
  tab.click("Cancel")
  expect stored_work(tab) == before

  open_file(tab, file)
  tab.click("Replace")
  expect results(tab) == resume_fails
}

test "a file carries a watch's “Only at rest”, and asks before it unticks that" {
  set_time_limit(120s)
  watch = "heater and water == 0"
  tab = open_tab("/")
  unticked = saved_file(tab)
  toggle_only_at_rest(tab, watch)
  ticked = saved_file(tab)

  open_file(tab, unticked)
  expect tab.is_visible("Replace your watches?")
  tab.click("Replace")
  expect not tab.is_checked("Only at rest: {watch}")
  open_file(tab, ticked)
  expect tab.is_checked("Only at rest: {watch}")
}

test "a file with 30 full scenarios opens, and outlasts a reload" {
  set_time_limit(120s)
  tab = open_tab("/")
  open_file(tab, write_file(full_shelf()))
  tab.reload()
  expect results(tab) == List<Text>.filled(30, "Passes")
}

test "a question that's left open is asked again, naming all that another tab has added" {
  set_time_limit(120s)
  tab = open_tab("/")
  file = saved_file(tab)
  add_watch(tab, "pump")
  open_file(tab, file)
  expect tab.is_visible("Replace your watches?")

  other = open_tab("/")
  write_chart(other, "button a state Mine")
  other.click("Clear")
  keep(other, "Boot")
  before = stored_work(tab)
  tab.click("Replace")
  expect stored_work(tab) == before
  expect tab.is_visible("Replace your edited chart and watches and scenarios?")

  if each(true, false) {
    tab.click("Cancel")
    expect lit_states(tab) == ["Mine"] and tab.is_checked("Stop on pump")
    expect results(tab) == ["Passes"]
  } else {
    tab.click("Replace")
    expect saved_file(tab) == file
  }
}

fn leave_running_with_empty_editor(tab: BrowserTab, chart: Str) {
  write_chart(tab, chart)
  for key in ["control+a", "backspace"] { tab.press(key) }
  wait(1s)
}

test "a file asks before it replaces the last good chart, though the editor's text is the same" {
  set_time_limit(120s)
  tab = open_tab("/")
  leave_running_with_empty_editor(tab, "state First")
  file = saved_file(tab)
  open_file(tab, file)
  expect not is_asking(tab)

  leave_running_with_empty_editor(tab, "state Second")
  open_file(tab, file)
  expect tab.is_visible("Replace your edited chart?")
  tab.click("Cancel")
  tab.reload()
  expect lit_states(tab) == ["Second"]
  open_file(tab, file)
  tab.click("Replace")
  expect lit_states(tab) == ["First"]
}
