import ../fixtures { chart_of, runaway }
import ../replay/search { search }
import ../replay/watches { Watch }

test "a power-on that's given up is only said to leave nothing to search if it trips no watch" {
  chart = chart_of(runaway)
  (watch, opening) = each(
    ("n == 3", "It trips as the power comes on, before any event."),
    ("n < 0", "There's nothing to search"),
  )
  expect explain(search(chart, Watch { text: watch }.read_for(chart), 60)).starts_with(opening)
}

test "signals that would stop in the end aren't said to go on for ever" {
  chart = chart_of(
    `signal go  var n = 0  state A { entry / raise go  on go [n < 200] / n = n + 1, raise go }`
  )
  expect explain(search(chart, Watch { text: "not in A" }.read_for(chart), 60))
    == "There's nothing to search, since signals are still waiting 1,000 steps after the power comes on."
}
