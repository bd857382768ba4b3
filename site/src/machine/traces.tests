import ../fixtures { chart_of }

test "each step keeps the machine as it was just after that step" {
  chart = chart_of(`signal ping  var n = 999998  state A { entry / n = n + 5, raise ping }`)
  var run = Trace(chart)
  run.record(:enter(1, :first_child))
  for action in chart.states[1].entry { run.record(:act(action, :entry(1))) }
  run.record(:take_signal("ping"))

  expect run.steps.map(step => step.after.active[1]) == [false, true, true, true, true]
  expect run.steps.map(step => step.after.values[0] - 999_990) == [8, 8, 9, 9, 9]
  expect run.steps.map(step => step.after.signals.size) == [0, 0, 0, 1, 0]
  expect run.offer.event == "ping" and not run.is_at_rest()
}
