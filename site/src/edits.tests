import random
import test_tabs { BrowserTab, css, open_tab, wait }
import ./fixtures { chart_of, full_shelf, shallow, three_kept }
import ./helpers {
  add_watch, choose, is_asking, keep, lit_states, open_file, open_scenarios, open_with, place,
  queued, results, store_work, stored_work, type_at_end, write_chart,
}
import ./replay/watches { Watch }
import ./samples
import ./work { queue_of }
import ./work_file { write_file }

with test_tabs

const mine = `button a state Mine { on a -> Other } state Other`

test "the chart, a half-typed edit, the queue and the watches all outlast a reload" {
  tab = open_tab("/")
  write_chart(tab, "button go state Mine")
  tab.press("!")
  tab.click("Clear")
  tab.click("Queue go")
  add_watch(tab, "in Mine")
  tab.reload()
  expect lit_states(tab) == ["Mine"] and queued(tab) == ["go"] and tab.is_checked("Stop on in Mine")
  tab.click("Edit chart")
  expect tab.value("Chart text") == "button go state Mine!"
}

test "undo takes back a change or a burst of typing, and redo brings it again" {
  tab = open_tab("/")
  tab.click("Clear")
  write_chart(tab, "state M")
  wait(3s)
  for key in ["i", "n", "e"] { tab.press(key) }

  tab.click("Undo")
  expect tab.value("Chart text") == "state M" and lit_states(tab) == ["M"]
  for _ in 0..2 { tab.click("Undo") }
  expect place(tab) == "8 / 71" and tab.is_disabled("Undo")
  tab.click("Redo")
  expect queued(tab).is_empty()
}

test "two tabs add to one queue, and neither can undo the other's change" {
  (one, other) = (open_tab("/"), open_tab("/"))
  one.click("Queue timer")
  other.click("Queue cancel")
  wait(1s)
  expect queued(one)[6..] == ["timer", "cancel"] and one.is_disabled("Undo")
}

test "saved work that makes no sense gives way to the first experiment" {
  tab = open_tab("/")
  tab.store(:local, "work", each("nonsense", `{"draft": "", "source": "state"}`))
  tab.reload()
  expect place(tab) == "8 / 71"
}

test "a full queue takes no more events" {
  tab = open_tab("/")
  nearly_full = Work {
    ..samples.pause_in_drain.work(),
    queue: queue_of(List<Text>.filled(59, "timer")),
  }

  store_work(tab, nearly_full)
  tab.click("Queue start")
  expect tab.is_disabled("Queue start") and tab.is_visible("It's full, at 60 events.")
}

test "typing that's interrupted by a reload still applies, and by an undo doesn't" {
  tab = open_tab("/")
  write_chart(tab, "state M")
  tab.press("e")
  tab.reload()
  expect lit_states(tab) == ["Me"]

  tab.click(css(".name", text: "Me"))
  tab.press("w")
  tab.click("Undo")
  wait(1s)
  expect lit_states(tab) == ["Me"] and tab.value("Chart text") == "state Me"
}

test "undo brings back a replaced chart after 200 more edits, and redo comes all the way forward" {
  set_time_limit(5m)
  tab = open_tab("/")
  write_chart(tab, mine)
  choose(tab, "A whole wash")
  tab.click("Replace")
  for _ in 0..4 {
    tab.click("Clear")
    for _ in 0..49 { tab.click("Queue timer") }
  }

  tab.click("Edit chart")
  for _ in 0..201 { tab.click("Undo") }
  expect tab.value("Chart text") == mine
  tab.click("Undo")
  expect tab.value("Chart text") == samples.without_interlock and tab.is_disabled("Undo")
  for _ in 0..202 { tab.click("Redo") }
  expect tab.value("Chart text") == samples.interlocked
  expect queued(tab) == List<Text>.filled(49, "timer")
}

type Edit = queue | typing | paste | mistype | watch | scenario | experiment | file

// The number makes each text and name differ from those before it.
fn make(tab: BrowserTab, kind: Edit, number: Int) {
  match kind {
    :queue => tab.click("Queue timer")
    :typing => type_at_end(tab, " #")
    :paste => write_chart(tab, "{samples.interlocked}# {number}")
    :mistype => write_chart(tab, "state {number}")
    :watch => add_watch(tab, "water > {number}")
    :scenario => keep(tab, "{number}")
    :experiment => choose(tab, "A whole wash")
    :file => open_file(tab, write_file(three_kept()))
  }

  if is_asking(tab) { tab.click("Replace") }
  wait(3s)
}

// Presses the button, or else one of its keys in the editor, which has to keep the focus.
fn step(tab: BrowserTab, edit rng: random.Rng, button: Str, keys: [Str]) {
  key = keys.get(rng.below(keys.size + 1)) else return tab.click(button)
  tab.press_in("Chart text", key)
  expect tab.is_focused("Chart text")
}

test "undo goes back through every version of the work, and redo forward, by key or by button" {
  set_time_limit(5m)
  var session = Edit.all[..] + Edit.all, rng = random.new(each(1, 2, 3))
  rng.shuffle(edit session)

  tab = open_tab("/")
  var versions: List<Work> = [stored_work(tab)]
  for number, kind in session {
    make(tab, kind, number)
    if stored_work(tab) != versions.last() { versions.push(stored_work(tab)) }
  }

  tab.click("Edit chart")
  for earlier in reverse versions[..versions.size - 1] {
    step(tab, edit rng, "Undo", ["control+z", "meta+z"])
    expect stored_work(tab) == earlier and tab.value("Chart text") == earlier.draft
  }

  expect tab.is_disabled("Undo")
  for later in versions[1..] {
    step(tab, edit rng, "Redo", ["control+shift+z", "control+y"])
    expect stored_work(tab) == later and tab.value("Chart text") == later.draft
  }

  expect tab.is_disabled("Redo")
}

test "every edit of a long session can be undone, and the steps share what they didn't change" {
  set_time_limit(20m)
  tab = open_with(full_shelf())
  tab.click("Queue cancel")
  (before, memory) = (stored_work(tab), tab.memory())
  for count in 0..1000 {
    tab.click(if count % 4 == 0 { "Clear" } else { "Queue timer" })
  }

  // As text, the scenarios alone take over 100 KB.
  expect (tab.memory() - memory) / 1000 < 3000
  for _ in 0..1000 { tab.press("control+z") }
  expect stored_work(tab) == before and results(tab).size == 30
  tab.click("Undo")
  expect stored_work(tab) == full_shelf() and tab.is_disabled("Undo")
}

test "in any other field, the undo keys change that field's text and nothing else" {
  set_time_limit(5m)
  (focused, other) = each(
    ("New watch", "Chart text"),
    ("New watch", "Scenario name"),
    ("Scenario name", "New name"),
    ("New name", "New watch"),
  )
  tab = open_with(three_kept())
  if other == "Chart text" {
    tab.click("Edit chart")
  } else {
    open_scenarios(tab)
    tab.click("Rename Wash")
  }

  tab.press_in(other, "x")
  tab.press_in(focused, "y")
  wait(1s)
  (work, others_text, own_text) = (stored_work(tab), tab.value(other), tab.value(focused))
  for key in ["control+z", "control+shift+z", "control+y"] {
    for _ in 0..3 {
      tab.press(key)
      expect tab.value(other) == others_text and stored_work(tab) == work
      expect tab.is_focused(focused) and (tab.value(focused) == own_text) == (key != "control+z")
    }
  }
}

test "the browser's own undo doesn't reach the editor from a dialog or a button" {
  tab = open_tab("/")
  type_at_end(tab, "#")
  tab.click("Help")
  for key in ["control+z", "escape", "control+y"] { tab.press(key) }
  expect stored_work(tab).draft == "{samples.without_interlock}#" and tab.is_focused("Help")
}

type Offer = file | experiment | search | scenario
type Meanwhile = chart | longer_queue | watch | scenario | shorter_queue | fewer_watches | nothing

// With a queue and a watch of one's own at stake, these are the parts that the next question has to
// name, or none if nothing more would be lost.
table asked_again(offer: Offer, meanwhile: Meanwhile) -> Str? {
  :file or :experiment | :chart                  => "edited chart and queue and watches"
  :file or :experiment | :longer_queue or :watch => "queue and watches"
  :file                | :scenario               => "queue and watches and scenarios"
  :search or :scenario | :longer_queue           => "queue"
  _                    | _                       => none
}

test "every question is asked again just when more would be lost than when it was asked" {
  set_time_limit(5m)
  (offer, meanwhile) = (each(Offer.all), each(Meanwhile.all))
  var work = Work { ..three_kept(), queue: queue_of(["cancel", "cancel"]) }
  work.watches.push(Watch { text: "pump" })
  tab = open_with(work)
  match offer {
    :file => open_file(tab, write_file(three_kept()))
    :experiment => choose(tab, "Pause during a drain")
    :search => {
      for label in ["Search for a way to trip pump", "Play that queue"] { tab.click(label) }
    }
    :scenario => {
      open_scenarios(tab)
      tab.click("Show Drain")
    }
  }

  match meanwhile {
    :chart => (work.draft, work.source) = (shallow, shallow)
    :longer_queue => work.enqueue("start")
    :watch => work.watches.push(Watch { text: "valve" })
    :scenario => work.scenarios.keep("Boot", [], chart_of(shallow))
    :shorter_queue => work.queue.truncate(1)
    :fewer_watches => work.watches.clear()
    :nothing => {}
  }

  store_work(tab, work)
  tab.click("Replace")
  if asked_again(offer, meanwhile) is some(parts) {
    expect stored_work(tab) == work and tab.is_visible("Replace your {parts}?")
    tab.click("Replace")
  }

  expect not is_asking(tab) and queued(tab)[0] != "cancel"
  tab.click("Undo")
  expect stored_work(tab) == work
}
