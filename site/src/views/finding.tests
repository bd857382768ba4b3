import ../language/parser { parse_chart }
import ../replay/search { search }

test "signals that would stop in the end aren't said to go on for ever" {
  chart = parse_chart(
    `signal go  var n = 0  state A { entry / raise go  on go [n < 200] / n = n + 1, raise go }`
  )
  expect explain(search(Frozen.of(chart), :in_state(1), 60))
    == "There's nothing to search, since signals are still waiting 1,000 steps after the power comes on."
}
