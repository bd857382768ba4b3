// Follows README.md's steps, with the very chart that it gives.
import test_tabs { css, open_tab, wait }
import ./helpers { add_watch, place, sentence, start_with_chart, write_chart }

const readme: Str = embed "../../README.md"

fn is_quoted(text: Str) -> Bool { readme.contains("\"{text}\"") }

test "the steps for checking a chart run as they're written" with test_tabs {
  set_time_limit(120s)
  chart = readme.split_text("```").list()[1]
  tab = open_tab("/")
  for watch in tab.texts(css(".watches code")) { tab.click("Remove {watch}") }
  start_with_chart(tab, chart)
  add_watch(tab, "water > 0 and not locked")
  for event in ["start", "drum_full", "pause"] { tab.click("Queue {event}") }
  wait(15s)
  expect is_quoted(place(tab)) and is_quoted(sentence(tab))
  expect tab.texts(css(".alarm p")) is [alarm] and is_quoted(alarm)

  tab.click("Search for a way to trip water > 0 and not locked")
  expect tab.has_text(css(".finding"), "The shortest way is start → pause.")

  write_chart(tab, chart.replace("on pause", "on pause [water == 0]"))
  expect tab.texts(css(".trip-summary")) == ["Never true in this run"]
  tab.click("Search for a way to trip water > 0 and not locked")
  expect tab.has_text(css(".finding"), "No order of events can trip it.")
}
