// The root holds Door and Lamp, and Door holds Open.
fn nested() -> List<State> {
  [
    State { name: "", kind: :region, parent: 0, end: 4 },
    State { name: "Door", kind: :region, parent: 0, end: 3 },
    State { name: "Open", kind: :leaf, parent: 1, end: 3 },
    State { name: "Lamp", kind: :leaf, parent: 0, end: 4 },
  ]
}

fn leaving(source: StateId) -> Transition { Transition { source, event: "go" } }

test "a state encloses those inside it, and covers itself too" {
  chart = Chart.of(nested(), [leaving(2), leaving(1)], [], []) else panic("the chart is sound")
  expect chart.encloses(1, 2) and not chart.encloses(1, 1) and not chart.encloses(1, 3)
  expect chart.covers(1, 1) and chart.is_child(2, 1) and not chart.is_child(2, root)
}

test "parts that don't fit together make no chart" {
  var adopted = nested()
  adopted[3].parent = 1
  expect Chart.of(adopted, [], [], []) is none
  expect Chart.of([], [], [], []) is none
  expect Chart.of(nested(), [leaving(4)], [], []) is none
  expect Chart.of(nested(), [leaving(1), leaving(2)], [], []) is none
}
