import test_tabs { css, open_tab, wait }
import ../fixtures { run_text }
import ../helpers { lit_states, place, start_with_chart, write_chart }
import ../machine/random_charts { random_chart_text }

with test_tabs

test "the diagram picks out the guard, the transition, the state and the action of a step" {
  tab = open_tab("/")
  tab.type("Step", "15")
  expect tab.texts(css(".candidate > text")) == ["start", "[in Shut]", "/ rinses = 1"]

  tab.type("Step", "56")
  expect tab.texts(css(".winner > text")) == ["pause"]
  expect tab.texts(css(".state.lit > .name")) == ["Draining"]
  expect tab.texts(css(".note.lit")) == ["exit / pump = off"]

  tab.type("Step", "66")
  expect tab.count(css(".winner, .candidate, .lit")) == 0
}

test "a bookmark shows where a resume would go, and not what was active before that" {
  tab = open_tab("/")
  tab.type("Step", "53")
  expect tab.count(css(".bookmark")) == 0
  tab.type("Step", "66")
  expect tab.attribute(css(".bookmark"), "data-tip") == "Draining is remembered"
}

test "deep history is marked with a star, and has a bookmark at every level" {
  tab = open_tab("/")
  for _ in 0..2 { tab.click("Next experiment") }
  for _ in 0..5 { tab.click("Finish an event") }
  expect tab.texts(css(".state:has(.bookmark) > .name")) == ["Washing", "Tumbling"]
  expect tab.texts(css(".history text")) == ["H*"]
}

test "plain history has no star, and a bookmark on only the child" {
  tab = open_tab("/")
  start_with_chart(
    tab,
    `button a, b state Away { on a -> history Home } `
      + `state Home { on b -> Away state One { on a -> Two } state Two { state Inner } }`,
  )
  for event in ["a", "a", "b"] { tab.click("Queue {event}") }
  wait(15s)
  expect place(tab) == "21 / 21" and lit_states(tab) == ["Away"]
  expect tab.texts(css(".history text")) == ["H"]
  expect tab.texts(css(".state:has(.bookmark) > .name")) == ["Two"]
}

test "a long label is cut to six lines, and the trace still has every action" {
  tab = open_tab("/")
  start_with_chart(
    tab,
    `button a var n = 0 state A { on a [n < 9] / n = 1, n = 2, n = 3, n = 4, n = 5 -> B } state B`,
  )
  expect tab.texts(css(".arrow > text")) == ["a", "[n < 9]", "/ n = 1", "/ n = 2", "/ n = 3", "…"]
  tab.click("Queue a")
  tab.click("Trace")
  expect tab.texts(css("#trace [data-tag=action] .summary"))
    == ["n = 1", "n = 2", "n = 3", "n = 4", "n = 5"]
}

test "an outranked transition is shown beside the one that beat it" {
  tab = open_tab("/")
  for _ in 0..3 { tab.click("Next experiment") }
  for _ in 0..8 { tab.click("Finish an event") }
  for _ in 0..3 { tab.click("Step forward") }
  expect tab.texts(css("[data-tag=loses] .candidate > text")) == ["pause"]
  expect tab.texts(css(".note.lit")) == ["pause [speed > 400]", "/ speed = 400"]
}

test "an action that's too long to show in full is still picked out" {
  tab = open_tab("/")
  write_chart(
    tab,
    `var remaining_rinses = 2  state A { entry / remaining_rinses = remaining_rinses - 1 }`,
  )
  tab.type("Step", "2")
  expect tab.texts(css(".note.lit")) == ["entry / remaining_rinses = remaining_ri…"]
}

test "a state's actions light up one at a time, from the top, and only while they run" (seed: u64) {
  long_name = "a_variable_whose_name_leaves_little_room"
  run = run_text(random_chart_text(seed).replace("v1", long_name), "e0 e1 e2")
  notes =
    lay_out(run.chart).flat_map(box => box.notes).filter(note => note.owner is not :transition(_))

  var last_row = -1
  for at, step in run.steps {
    light = spotlight_at(run.steps, at)
    lit = List.filled_by(notes.size, row => row).filter(row => is_lit(notes[row], light))
    if step.happening is :act(_, owner) and owner is not :transition(_) {
      goes_on = last_row >= 0 and notes[last_row].owner == owner
      first = notes.find_where(note => note.owner == owner) else panic("an action has a note")
      last_row = if goes_on { last_row + 1 } else { first }
      expect lit == [last_row]
    } else {
      last_row = -1
      expect lit.is_empty()
    }
  }
}

test "the zoom buttons are clear of the fitted diagram" {
  (width, height) = each((1440, 900), (1100, 700), (375, 700))
  tab = open_tab("/")
  tab.resize(width, height)
  wait(1s)
  washer = tab.bounding_box(css(".state[data-kind=parallel] > rect"))
  for label in ["Zoom in", "Zoom out", "Show all"] {
    expect washer.x + washer.width <= tab.bounding_box(label).x
  }
}
