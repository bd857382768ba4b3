import ../fixtures { run_text }

test "the bookmarks are on just the states that a resume brings back" {
  (history, expected) = each(("", ""), ("history", "B"), ("deep history", "B B2"))
  source = `button next, out, back  state Home { on out -> Away `
    + `state A { on next -> B2 }  state B { state B1  state B2 } } `
    + "state Away \{ on back -> {history} Home }"
  run = run_text(source, "next out")
  marked = List
    .filled_by(run.chart.states.size, id => id)
    .filter(id => is_remembered(run.chart, run.now, id))
  expect marked.map(id => run.chart.states[id].name).join(" ") == expected
}
