import test_tabs { BrowserTab, css, open_tab }

with test_tabs

fn description(tab: BrowserTab) -> Text {
  tab.attribute(css(".washer > svg"), "aria-label") else ""
}

fn working_parts(tab: BrowserTab) -> List<Str> {
  ["filling", "heating", "pumping"].filter(part => tab.count(css("svg.{part}")) == 1)
}

test "the washer and its variables follow the replay" {
  tab = open_tab("/")
  expect description(tab) == "The washer's door is open. Its drum is still, and 0% full."
  tab.type("Step", "34")
  expect working_parts(tab) == ["filling"]
  expect description(tab) == "The washer's door is locked. Its drum is still, and 40% full."
  tab.type("Step", "45")
  expect working_parts(tab) == ["heating"] and tab.texts(css(".display")) == ["Heating"]

  tab.type("Step", "52")
  expect working_parts(tab) == ["pumping"] and tab.texts(css(".being-set dt")) == ["pump"]
  expect tab.texts(css(".washer dt"))
    == ["water", "speed", "rinses", "valve", "heater", "pump", "locked"]
  expect tab.texts(css(".washer dd")) == ["100", "0", "1", "off", "off", "on", "on"]

  tab.type("Step", "71")
  expect description(tab).ends_with("100% full. Water is pouring onto the floor.")
}

test "the drum races in a spin, and slows at a pause" {
  tab = open_tab("/")
  tab.click("Clear")
  for event in [
    "door_closed", "start", "drum_full", "timer", "drum_empty", "drum_full", "timer", "drum_empty",
    "pause",
  ] {
    tab.click("Queue {event}")
  }

  for _ in 0..8 { tab.click("Finish an event") }
  expect tab.attribute(css(".washer > svg"), "data-motion") == "racing"
  tab.click("Finish an event")
  expect tab.attribute(css(".washer > svg"), "data-motion") == "spinning"
}
