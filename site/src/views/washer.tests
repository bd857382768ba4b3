import test_tabs { BrowserTab, css, open_tab }
import ../helpers { place, sentence, start_with_chart }

with test_tabs

fn description(tab: BrowserTab) -> Text {
  tab.attribute(css(".washer > svg"), "aria-label") else ""
}

fn working_parts(tab: BrowserTab) -> List<Str> {
  ["filling", "heating", "pumping"].filter(part => tab.count(css("svg.{part}")) == 1)
}

test "the washer and its variables follow the replay" {
  tab = open_tab("/")
  expect description(tab) == "The washer's door is open. Its drum is still, and 0% full."
  tab.type("Step", "34")
  expect working_parts(tab) == ["filling"]
  expect description(tab) == "The washer's door is locked. Its drum is still, and 40% full."
  tab.type("Step", "45")
  expect working_parts(tab) == ["heating"] and tab.texts(css(".display")) == ["Heating"]

  tab.type("Step", "52")
  expect working_parts(tab) == ["pumping"] and tab.texts(css(".being-set dt")) == ["pump"]
  expect tab.texts(css(".washer dt"))
    == ["water", "speed", "rinses", "valve", "heater", "pump", "locked"]
  expect tab.texts(css(".washer dd")) == ["100", "0", "1", "off", "off", "on", "on"]

  tab.type("Step", "71")
  expect description(tab).ends_with("100% full. Water is pouring onto the floor.")
}

test "the drum races in a spin, and slows at a pause" {
  tab = open_tab("/")
  tab.click("Clear")
  for event in [
    "door_closed", "start", "drum_full", "timer", "drum_empty", "drum_full", "timer", "drum_empty",
    "pause",
  ] {
    tab.click("Queue {event}")
  }

  for _ in 0..8 { tab.click("Finish an event") }
  expect tab.attribute(css(".washer > svg"), "data-motion") == "racing"
  tab.click("Finish an event")
  expect tab.attribute(css(".washer > svg"), "data-motion") == "spinning"
}

test "a number that stops at its lowest says so" {
  tab = open_tab("/")
  start_with_chart(tab, `button a var n = -999998 state A { on a / n = n - 5 }`)
  tab.click("Queue a")
  tab.type("Step", "5")
  expect place(tab) == "5 / 6" and tab.texts(css(".washer dd")) == ["-999999"]
  expect sentence(tab)
    == "The transition's action changes n from -999998 to -999999, the furthest that a number goes."
}

test "the drawing makes do with values beyond its range, and the variables show them as they are" {
  tab = open_tab("/")
  start_with_chart(tab, `var water = 250, speed = -700 state Program { state Centrifuging }`)
  expect description(tab)
    == "The washer's door is shut but unlocked. Its drum is racing, and 100% full."
  expect tab.texts(css(".display")) == ["Centrifugi"]
  expect tab.texts(css(".washer dd")) == ["250", "-700"]
}
