// What the tests of several files read from the page, and then what they do to it. The charts and
// the work that they share are in fixtures.tests.
import json
import test_tabs { BrowserTab, css, open_tab, role, wait }
import ./samples { pause_in_drain }
import ./work { Work, read_saved }

pub fn lit_states(tab: BrowserTab) -> List<Text> {
  tab.texts(css(".state.active[data-kind=leaf] > .name"))
}

pub fn place(tab: BrowserTab) -> Text { tab.texts(css(".count")).join("") }

pub fn sentence(tab: BrowserTab) -> Text { tab.texts(css(".sentence")).join("") }

pub fn queued(tab: BrowserTab) -> List<Text> { tab.texts(css(".queued .event")) }

// Whether all of the target's height shows, both in what scrolls it and in a window that's
// this high. Scrolling goes by whole pixels.
pub fn is_in_view(tab: BrowserTab, target: Str, within: Str, window_height: Int = 720) -> Bool {
  (inner, outer) = (tab.bounding_box(target), tab.bounding_box(within))
  inner.y > max(outer.y, 0.0) - 1.0
    and inner.y + inner.height < min(outer.y + outer.height, F64(window_height)) + 1.0
}

// Whether a "Replace your…?" question is open.
pub fn is_asking(tab: BrowserTab) -> Bool { tab.count(role(:button, "Replace")) > 0 }

// Nothing is stored until the first change.
pub fn stored_work(tab: BrowserTab) -> Work {
  text = tab.stored(:local, "work") else return pause_in_drain.work()
  read_saved(text) else panic("what the page saves can be read")
}

// Changes the stored work, as another tab would.
pub fn store_work(tab: BrowserTab, work: Work) { tab.store(:local, "work", json.encode(work)) }

pub fn open_with(work: Work) -> BrowserTab {
  tab = open_tab("/")
  store_work(tab, work)
  wait(1s)
  tab
}

pub fn choose(tab: BrowserTab, title: Str) {
  tab.click("Experiments")
  tab.click(css("[role=menuitemradio]", text: title))
}

pub fn write_chart(tab: BrowserTab, text: Str) {
  tab.click("Edit chart")
  tab.press_in("Chart text", "control+a")
  tab.paste("Chart text", text)
  wait(1s)
}

// Leaves nothing in the queue.
pub fn start_with_chart(tab: BrowserTab, text: Str) {
  tab.click("Clear")
  write_chart(tab, text)
}

pub fn type_at_end(tab: BrowserTab, text: Str) {
  tab.click("Edit chart")
  tab.press_in("Chart text", "control+end")
  for key in text.chars {
    tab.press(if key == ' ' { "space" } else { "{key}" })
  }
}

pub fn add_watch(tab: BrowserTab, text: Str) {
  tab.type("New watch", text)
  tab.click("Add watch")
}

pub fn toggle_only_at_rest(tab: BrowserTab, watch: Str) { tab.click("Only at rest: {watch}") }

pub fn open_scenarios(tab: BrowserTab) { tab.click(css("[role=tab]:last-child")) }

pub fn keep(tab: BrowserTab, name: Str) {
  open_scenarios(tab)
  tab.type("Scenario name", name)
  tab.click("Keep this queue")
  wait(1s)
}

// Opens the Scenarios tab, and reads each scenario's first line.
pub fn results(tab: BrowserTab) -> List<Text> {
  open_scenarios(tab)
  wait(1s)
  tab.texts(css(".result"))
}

pub fn open_file(tab: BrowserTab, contents: [u8]) {
  tab.add_file("work.json", "application/json", contents)
  tab.type(css("input[type=file]"), "work.json")
  wait(1s)
}

// Presses "Save to a file", and returns what that downloads.
pub fn saved_file(tab: BrowserTab) -> Text {
  tab.click("Save to a file")
  wait(2s)
  tab.downloads().last()?.text() else panic("nothing was downloaded")
}
