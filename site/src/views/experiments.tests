import test_tabs { css, open_tab, wait }
import ../helpers { add_watch, choose, is_asking, lit_states, place, stored_work, write_chart }
import ../samples { without_interlock }

with test_tabs

test "the next experiment begins from the start, even during a replay" {
  tab = open_tab("/")
  tab.click("Play")
  wait(5s)
  tab.click("Next experiment")
  wait(5s)
  expect tab.texts(css(".story h3")) == ["The same, with an interlock"] and place(tab) == "8 / 78"
  tab.click("Queue timer")
  expect tab.count(css(".story")) == 0
}

test "an experiment asks before it replaces an edited chart" {
  tab = open_tab("/")
  write_chart(tab, "state Mine")
  choose(tab, "A whole wash")
  tab.click("Cancel")
  expect lit_states(tab) == ["Mine"]
  choose(tab, "A whole wash")
  tab.click("Replace")
  expect lit_states(tab) == ["Idle", "Open", "Dry"]
    and tab.texts(css(".story h3")) == ["A whole wash"]
}

test "nothing asks about a chart that has just been typed over, and is about to stop running" {
  tab = open_tab("/")
  write_chart(tab, "state Mine")
  tab.press("control+a")
  tab.paste("Chart text", without_interlock)
  expect lit_states(tab) == ["Mine"]
  choose(tab, "A whole wash")
  expect tab.texts(css(".story h3")) == ["A whole wash"]
}

test "the next experiment asks before it drops a watch that someone has added" {
  tab = open_tab("/")
  add_watch(tab, "in Open and speed > 0")
  tab.click("Next experiment")
  expect tab.is_visible("Replace your watches?")
  tab.click("Cancel")
  expect tab.is_checked("Stop on in Open and speed > 0") and place(tab) == "8 / 71"
}

table Part | label: Str {
  chart    | "edited chart"
  queue    | "queue"
  watches  | "watches"
}

test "whatever loads a ready-made queue or chart first asks about just what it would replace" {
  (made, loads_experiment) = (each(Part.chart, :queue, :watches), each(true, false))
  tab = open_tab("/")
  match made {
    :chart => write_chart(tab, "{without_interlock}# Mine")
    :queue => tab.click("Queue cancel")
    :watches => add_watch(tab, "pump")
  }

  before = stored_work(tab)
  if loads_experiment {
    choose(tab, "A whole wash")
  } else {
    tab.click("Search for a way to trip water > 0 and not locked")
    tab.click("Play that queue")
  }

  if loads_experiment or made == :queue {
    expect tab.is_visible("Replace your {made.label}?")
    tab.click("Cancel")
    expect stored_work(tab) == before
  } else {
    expect not is_asking(tab) and tab.is_visible("Stop")
    work = stored_work(tab)
    expect if made == :chart { work.draft.ends_with("# Mine") } else { work.has_watch("pump") }
  }
}
