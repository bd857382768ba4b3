import test_tabs { BrowserTab, css, open_tab, role, wait }
import ../fixtures {
  all_pass, chart_of, endless_pair, full_shelf, pair, resume_fails, shallow, three_kept,
}
import ../helpers {
  add_watch, choose, is_in_view, keep, open_scenarios, open_with, place, queued, results,
  stored_work, toggle_only_at_rest, write_chart,
}
import ../samples {
  interlocked, pause_in_drain, pause_with_interlock, resumed_wash, without_interlock,
}
import ../work { Work }

with test_tabs

fn names(tab: BrowserTab) -> List<Text> { tab.texts(css(".scenario h3")) }

test "the tab's title shows a failure while the chart is edited, and the tab says why" {
  tab = open_with(three_kept())
  expect results(tab) == all_pass and tab.texts(css(".tally")) == ["0 failing"]
  write_chart(tab, shallow)
  expect tab.texts(css("[role=tab]")) == ["Trace", "Edit chart", "Scenarios 1 failing"]
  expect results(tab) == resume_fails and place(tab).starts_with("8 /")
  expect tab.texts(css(".reason")) == [
    "Tumbling was expected and isn't active.",
    "Heating is active and wasn't expected.",
    "speed is 0 and not 50.",
    "heater is on and not off.",
  ]

  write_chart(tab, interlocked)
  expect results(tab) == all_pass
}

test "scenarios are checked again when a watch's “Only at rest” changes" {
  set_time_limit(120s)
  tab = open_with(three_kept())
  add_watch(tab, "in Running and not in Locked")
  expect results(tab)[2] == "Fails at step 23, in event 3, start"
  toggle_only_at_rest(tab, "in Running and not in Locked")
  expect results(tab) == all_pass and tab.count(css(".caveat")) == 0
}

test "a mistake in the text leaves the verdicts, which are said to be for the last good chart" {
  tab = open_with(three_kept())
  write_chart(tab, interlocked.replace("speed = 50", "speed = 60"))
  failures: List<Text> = [
    "Passes",
    "Fails at step 52, in event 4, water_hot",
    "Fails at step 56, in event 5, water_hot",
  ]
  expect results(tab) == failures and tab.count(css(".caveat")) == 0
  write_chart(tab, "{interlocked}!")
  expect results(tab) == failures
  expect tab.texts(css(".caveat"))
    == ["The text has a mistake, so these verdicts are for the last good chart."]
}

test "the whole queue is kept wherever the replay stands, even if it trips a watch" {
  tab = open_tab("/")
  tab.click("Clear")
  for event in ["door_closed", "start", "pause"] { tab.click("Queue {event}") }
  tab.type("Step", "0")
  keep(tab, " Early ")
  expect names(tab) == ["Early"] and tab.texts(css(".scenario small")) == ["3 events"]
  expect results(tab) == ["Fails at step 44, in event 3, pause"] and place(tab).starts_with("0 /")
  expect tab.texts(css(".reason")) == ["The watch “water > 0 and not locked” trips."]
  expect tab.value("Scenario name") == ""
  tab.click("Undo")
  expect names(tab).is_empty() and tab.count(css(".tally")) == 0
}

// Pair and Boot, on a chart that the usual watches don't fit.
fn open_with_pair() -> BrowserTab {
  tab = open_with(Work { ..pause_in_drain.work(), draft: pair, source: pair, queue: [] })
  keep(tab, "Boot")
  for event in ["a", "b"] { tab.click("Queue {event}") }
  keep(tab, "Pair")
  tab
}

test "watches with mistakes aren't counted, and a queue that can't run isn't kept or accepted" {
  tab = open_with_pair()
  expect results(tab) == ["Passes", "Passes"]
  expect tab.texts(css(".caveat"))
    == ["2 watches aren't counted, since they're switched off or have mistakes."]

  write_chart(tab, pair.replace("a, b", "a"))
  keep(tab, "Again")
  expect tab.has_text(role(:alert), "can't be kept: event 2, b, is refused")
  expect results(tab) == ["Passes", "Fails at step 9, in event 2, b"]
  tab.click("Accept Pair")
  expect tab.has_text(css(".scenario [role=alert]"), "can't be kept: event 2, b, is refused")
  expect results(tab) == ["Passes", "Fails at step 9, in event 2, b"]

  write_chart(tab, endless_pair)
  keep(tab, "Again")
  expect tab.has_text(role(:alert), "can't be kept: it's given up in event 2, b")
  expect results(tab) == ["Passes", "Fails at step 1,010, in event 2, b"]
  tab.click("Clear")
  expect tab.count(role(:alert)) == 0
}

test "two tabs keep scenarios on one shelf" {
  (one, other) = (open_tab("/"), open_tab("/"))
  keep(one, "Mine")
  keep(other, "Yours")
  keep(one, "Yours")
  expect names(one) == ["Mine", "Yours"] and names(other) == ["Mine", "Yours"]
  expect one.texts(role(:alert)) == ["There's already a scenario called “Yours”."]
}

test "Show opens the trace at the failing step, or at the start" {
  tab = open_with(Work { ..three_kept(), draft: shallow, source: shallow })
  open_scenarios(tab)
  tab.click("Show Resume")
  expect queued(tab) == resumed_wash.work().events() and place(tab) == "76 / 76"
  expect tab.texts(css("[aria-current=step] .summary")) == ["Heating · Locked · Wet"]
  open_scenarios(tab)
  tab.click("Show Drain")
  expect queued(tab) == pause_with_interlock.work().events() and place(tab) == "8 / 78"
}

test "Show asks before it replaces a queue, unless a scenario holds that" {
  tab = open_tab("/")
  tab.click("Clear")
  for event in ["door_closed", "start", "pause"] { tab.click("Queue {event}") }
  keep(tab, "Early")
  tab.click("Clear")
  for _ in 0..2 { tab.click("Queue cancel") }
  tab.click("Show Early")
  expect tab.is_visible("Replace your queue?")
  tab.click("Cancel")
  expect queued(tab) == ["cancel", "cancel"] and names(tab) == ["Early"]

  keep(tab, "Twice")
  tab.click("Show Early")
  expect queued(tab) == ["door_closed", "start", "pause"] and place(tab).starts_with("44 /")
  expect tab.texts(css(".alarm strong")) == ["water > 0 and not locked"]
}

test "Accept makes a scenario pass, and can be undone" {
  tab = open_with(three_kept())
  write_chart(tab, shallow)
  open_scenarios(tab)
  tab.click("Accept Resume")
  expect results(tab) == all_pass
  tab.click("Undo")
  expect results(tab) == resume_fails
}

test "an experiment leaves the scenarios, and Accept can't silence a watch" {
  tab = open_with(three_kept())
  choose(tab, "Pause during a drain")
  (tripped, differs) =
    ("Fails at step 63, in event 5, pause", "Fails at step 66, in event 5, pause")
  expect results(tab) == [tripped, tripped, "Passes"] and tab.count(css(".caveat")) == 0

  tab.click("Stop on water > 0 and not locked")
  expect results(tab) == [differs, differs, "Passes"]
  expect tab.texts(css(".caveat"))
    == ["1 watch isn't counted, since it's switched off or has a mistake."]
  tab.click("Accept Drain")
  expect results(tab) == ["Passes", differs, "Passes"]

  tab.click("Stop on water > 0 and not locked")
  tab.click("Accept Resume")
  expect results(tab) == [tripped, tripped, "Passes"]
  expect tab.texts(css(".scenario [role=status]")) == ["Accept can't silence a watch."]
}

test "a bad name is refused for keeping and for renaming, and a good one can be undone" {
  set_time_limit(120s)
  tab = open_with_pair()
  tab.click("Rename Pair")
  for (name, message) in [
    (" Boot ", "There's already a scenario called “Boot”."),
    (" ", "A scenario needs a name."),
    ("{"x".repeat(61)}", "A name can have at most 60 characters."),
  ] {
    keep(tab, name)
    tab.type("New name", name)
    tab.press("enter")
    expect tab.texts(role(:alert)) == [message, message] and names(tab) == ["Boot", "Pair"]
  }

  tab.type("New name", " Both ")
  tab.press("enter")
  expect names(tab) == ["Boot", "Both"] and results(tab) == ["Passes", "Passes"]
  tab.click("Undo")
  expect names(tab) == ["Boot", "Pair"] and not tab.is_visible("New name")
}

test "a canceled rename leaves no trace, and a scenario that's redone has its buttons back" {
  tab = open_tab("/")
  keep(tab, "Drain")
  tab.click("Rename Drain")
  tab.type("New name", "Other")
  tab.click("Cancel")
  expect names(tab) == ["Drain"] and results(tab) == ["Fails at step 63, in event 5, pause"]
  tab.click("Rename Drain")
  expect tab.value("New name") == "Drain"

  tab.click("Undo")
  expect names(tab).is_empty()
  tab.click("Redo")
  expect names(tab) == ["Drain"] and not tab.is_visible("New name")
  expect tab.texts(css(".scenario button")) == ["Show", "Accept", "Rename", "Remove"]
}

test "a long check leaves the page free, and starts again if the work changes meanwhile" {
  set_time_limit(120s)
  tab = open_with(full_shelf())
  write_chart(tab, shallow)
  expect tab.texts(css(".tally")) == ["30 failing"]
  tab.click("Undo")
  expect tab.texts(css(".tally")) == ["checking…"]
  wait(10ms)
  tab.click("Redo")
  expect tab.texts(css(".tally")) == ["checking…"]
  always(() => not tab.is_visible("0 failing"), () => wait(1s))
  expect tab.texts(css(".tally")) == ["30 failing"]
  tab.click("Undo")
  wait(1s)
  expect tab.texts(css(".tally")) == ["0 failing"]
}

test "30 scenarios are kept in order, through a removal that's undone and a reload" {
  set_time_limit(120s)
  var work = three_kept()
  for count in 4..30 { work.scenarios.keep("{count}", [], chart_of(interlocked)) }

  tab = open_with(Work { ..work, draft: shallow, source: shallow })
  keep(tab, "30")
  keep(tab, "31")
  expect tab.texts(role(:alert)) == ["There can be at most 30 scenarios. Remove one first."]

  all = work.scenarios.all.map(scenario => scenario.name) + ["30"]
  tab.click("Remove Resume")
  expect names(tab) == all[..1] + all[2..] and tab.texts(css(".tally")) == ["0 failing"]
  tab.click("Undo")
  expect names(tab) == all and results(tab)[..3] == resume_fails
  tab.reload()
  expect results(tab)[..3] == resume_fails and names(tab) == all
}

test "no change to the chart, the queue or the watches changes a scenario" {
  set_time_limit(120s)
  tab = open_with(three_kept())
  choose(tab, "Pause during a drain")
  tab.click("Search for a way to trip water > 0 and not locked")
  tab.click("Play that queue")
  add_watch(tab, "pump")
  for label in ["Stop on pump", "Remove pump", "Queue timer", "Remove event 2, start", "Clear"] {
    tab.click(label)
  }

  write_chart(tab, "state Another")
  tab.reload()
  expect stored_work(tab).scenarios == three_kept().scenarios
}

test "half-typed names outlast a change of layout, and the tab fits a phone" {
  tab = open_with(Work { ..three_kept(), draft: shallow, source: shallow })
  keep(tab, "W".repeat(60))
  tab.click("Rename Wash")
  tab.type("New name", "Whole")
  tab.type("Scenario name", "Half")
  tab.resize(375, 700)
  wait(1s)
  expect tab.value("New name") == "Whole" and tab.value("Scenario name") == "Half"
  expect not tab.overflows_horizontally(css("html"))
    and not tab.overflows_horizontally(css(".scenarios ul"))
  tab.press_in("New name", "escape")
  expect names(tab)[2] == "Wash" and not tab.is_visible("New name")
}

test "clicking and typing at random among scenarios breaks nothing" {
  set_time_limit(120s)
  tab = open_with(three_kept())
  open_scenarios(tab)
  tab.run_random_steps(40)
}

test "a scenario that's kept, and the answer to Accept or Rename, come into view in a long list" {
  set_time_limit(120s)
  var work = Work { ..three_kept(), draft: pair, source: pair, queue: [] }
  for count in 4..9 { work.scenarios.keep("{count}", [], chart_of(pair)) }

  tab = open_with(work)
  tab.resize(each(1280, 375), 720)
  list = css(".scenarios ul")
  keep(tab, "Last")
  expect is_in_view(tab, css(".scenario:last-child"), within: list)

  // This chart refuses Wash's events.
  tab.focus("Accept Wash")
  tab.scroll_by(list, 0.0, 2000.0)
  tab.press("enter")
  expect is_in_view(tab, css(".scenario:nth-child(3) [role=alert]"), within: list)

  tab.click("Rename Last")
  tab.type("New name", "Wash")
  tab.press("enter")
  expect is_in_view(tab, css(".scenario:last-child [role=alert]"), within: list)
}

test "Accept scrolls to a watch that it has brought to light, and nowhere if it has no answer" {
  set_time_limit(120s)

  // Drain and Wash differ as soon as they fill, and Drain goes on to trip a watch.
  chart = without_interlock.replace("water = 40", "water = 30")
  var work = Work { ..three_kept(), draft: chart, source: chart }
  for count in 4..10 { work.scenarios.keep("{count}", [], chart_of(chart)) }
  tab = open_with(work)
  expect results(tab)[0] == "Fails at step 34, in event 2, start"

  list = css(".scenarios ul")
  tab.focus("Accept Wash")
  tab.scroll_by(list, 0.0, 2000.0)
  tab.press("enter")
  expect results(tab)[2] == "Passes" and is_in_view(tab, css(".scenario:last-child"), within: list)

  // The second time, the answer is there already.
  for _ in 0..2 {
    tab.focus("Accept Drain")
    tab.scroll_by(list, 0.0, 2000.0)
    tab.press("enter")
    expect is_in_view(tab, css(".scenario:first-child [role=status]"), within: list)
  }
}
