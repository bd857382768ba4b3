import ../fixtures { run_text }

const lamp = `button go  var n = 0, lit = off  state A { on go / n = 2, lit = on -> B }  state B`

// How the end of `go` on an edited lamp differs from what it was on the lamp.
fn differences_on(source: Str) -> List<Difference> {
  run = run_text(source, "go")
  Expectation.of_run(run_text(lamp, "go")).differences(1, run.chart, run.now)
}

test "there's a rest for the power-on and for every event, even one that's ignored" {
  expect Expectation.of_run(run_text(lamp, "go go")) == Expectation {
    states: ["A", "B"],
    variables: [Gauge { name: "n", is_switch: false }, Gauge { name: "lit", is_switch: true }],
    rests: [
      Rest { active: [0], values: [0, 0] },
      Rest { active: [1], values: [2, 1] },
      Rest { active: [1], values: [2, 1] },
    ],
  }
}

test "nothing can be expected of a run with a refused event, or one that's given up" {
  endless = `button go  signal s  state A { on go / raise s  on s / raise s }`
  expect Expectation.of_run(run_text(lamp, "go stop go")) fails Obstacle.refused(2)
  expect Expectation.of_run(run_text(endless, "s go")) fails Obstacle.refused(1)
  expect Expectation.of_run(run_text(endless, "go s")) fails Obstacle.given_up(1)
  expect Expectation.of_run(
    run_text(`signal s  state A { entry / raise s  on s / raise s }`, "")
  ) fails Obstacle.given_up(0)
}

test "order makes no difference, and nor do new states and variables" {
  expect differences_on(
    `button go  var new = 5, lit = on, n = 2  parallel All { state New  state Old { state B  state A } }`
  ) == []
}

test "a state that's gone is inactive, which only matters if it was expected" {
  expect differences_on(lamp.replace("A", "First")) == []
  expect differences_on(lamp.replace("B", "Last")) == [:missing("B")]
}

test "every difference is listed" {
  expect differences_on(`button go  var n = 3, lit = off  state A  state B`) == [
    :missing("B"),
    :unexpected("A"),
    :changed("n", :number(2), :number(3)),
    :changed("lit", :switch(true), :switch(false)),
  ]
}

test "a variable that's gone differs, and so does a switch that has become a number" {
  expect differences_on(`button go  var lit = 1  state B`)
    == [:changed("n", :number(2), none), :changed("lit", :switch(true), :number(1))]
}
