import ../fixtures {
  chart_of, endless_at_b, passing_through, run_text, runaway, self_test, stuck_in_b, with_cancel,
}
import ../machine/engine { run_all }
import ../machine/model { Model }
import ../machine/random_charts { Node, chart_text, event_count, random_chart_text, random_nodes }
import ../samples { interlocked, without_interlock }
import ./watches { Watch, report_on }

fn finding_for(source: Str, text: Str, max_steps: Int = 200_000, at_rest: Bool = false) -> Finding {
  chart = chart_of(source)
  watch = Watch { text, is_only_at_rest: at_rest }
  search(chart, watch.read_for(chart), 60, max_steps: max_steps)
}

test "three events unlock a wet drum without the interlock, and none do with it" {
  expect finding_for(without_interlock, "water > 0 and not locked")
    == :reachable(["door_closed", "start", "pause"])
  expect finding_for(interlocked, "water > 0 and not locked") is :unreachable(_)
}

test "the interlock still holds once Program can be canceled" {
  expect finding_for(with_cancel(interlocked), "water > 0 and not locked") is :unreachable(_)
}

test "a hazard that comes and goes with the power-on's signals is found" {
  expect finding_for(self_test, "heater and water == 0") == :reachable([])
  expect finding_for(self_test, "in Boot") == :reachable([])
}

test "so is one in a power-on that's later given up" {
  expect finding_for(runaway, "n == 3") == :reachable([])
  expect finding_for(runaway, "n < 0") == :endless([])
}

test "a starting state that hasn't been entered yet is no hazard" {
  expect finding_for(without_interlock, "not in Dry") == :reachable(["door_closed", "start"])
}

test "a signal can't be sent from outside" {
  expect finding_for(
    `button go  signal jump  state A { on go -> B  on jump -> C }  state B  state C`,
    "in C",
  ) == :unreachable(2)
}

test "two situations that differ only in what's remembered are both followed" {
  chart = `button a, b  var n = 0  `
    + `state Away { on a [n == 0] -> Home  on b / n = 1 -> history Home } `
    + `state Home { on b -> Away  state One { on a [n == 0] -> Two }  state Two }`
  expect finding_for(chart, "in Two and n == 1") == :reachable(["a", "a", "b", "b"])
}

test "so are two that differ only in what's remembered further in" {
  chart = `button a, b  var n = 0  `
    + `state Away { on a [n == 0] -> Home  on b / n = 1 -> deep history Home } `
    + `state Home { on b -> Away  state Room { state One { on a [n == 0] -> Two }  state Two } }`
  expect finding_for(chart, "in Two and n == 1") == :reachable(["a", "a", "b", "b"])
}

test "which part of a parallel state was restarted last doesn't make another situation" {
  chart = `button a, b  parallel P { state L { on a -> L }  state R { on b -> R } }  state Out`
  expect finding_for(chart, "in Out") == :unreachable(1)
}

test "a condition that's true for only one step of an event is found" {
  chart = `sensor go  var n = 0  state A { on go / n = 1, n = 0 }`
  expect finding_for(chart, "n == 1") == :reachable(["go"])
}

test "for a watch that's only at rest, what's true between rests isn't found" {
  unlocked = "in Running and not in Locked"
  expect finding_for(interlocked, unlocked) == :reachable(["door_closed", "start"])
  expect finding_for(interlocked, unlocked, at_rest: true) is :unreachable(_)
  expect finding_for(passing_through, "in A", at_rest: true) == :unreachable(1)
  expect finding_for(passing_through, "in B", at_rest: true) == :reachable([])
}

test "the shortest way to a rest can be longer than the shortest to a step" {
  chart = `button a  var n = 0  state A { on a / n = 1, n = 0 -> B }  state B { on a / n = 1 }`
  expect finding_for(chart, "n == 1") == :reachable(["a"])
  expect finding_for(chart, "n == 1", at_rest: true) == :reachable(["a", "a"])
}

test "what's given up is no way to trip a watch that's only at rest" {
  expect finding_for(stuck_in_b, "in B", at_rest: true) == :endless(["a"])
  expect finding_for(runaway, "in A", at_rest: true) == :endless([])
}

test "a search that can't finish never says that the condition is unreachable" {
  counter = `button go  var n = 0  state A { on go / n = n + 1 }`
  expect finding_for(counter, "n == 60") == :reachable(List<Text>.filled(60, "go"))
  expect finding_for(counter, "n == 61") == :undecided(60)
  expect finding_for(counter, "n == 60", max_steps: 12) == :undecided(3)
  expect finding_for(`button go  state A { on go / raise go }  state B`, "in B") == :endless(["go"])
}

test "a queue that's said to be endless is given up in its last event" {
  expect finding_for(endless_at_b, "in A and in B") == :endless(["a", "b"])
  run = run_text(endless_at_b, "a b")
  expect run.last().happening is :give_up and run.last().turn == 2
}

test "whichever way the search ends, its queue has every event, in the order that's needed" {
  chart = `button a, b, c  signal s  var n = 0  state A { on b -> B }  state B { on c -> C } `
    + `state C { on c -> D }  state D { on a / n = 1, raise s  on s / raise s }`
  expect finding_for(chart, "n == 1") == :reachable(["b", "c", "c", "a"])
  expect finding_for(chart, "n == 2") == :endless(["b", "c", "c", "a"])
}

test "the search agrees with running every queue of three events" (seed: u64) {
  // The second is never true, so that the search goes on to any queue that's given up.
  watch = Watch { text: each("in S2", "v0 < 0"), is_only_at_rest: each(false, true) }
  source = random_chart_text(seed)
  chart = chart_of(source)
  var shortest = 4
  for code in 0..27 {
    run = run_all(chart, [code % 3, code / 3 % 3, code / 9].map(event => "e{event}"))
    if not run.is_at_rest() { shortest = min(shortest, run.last().turn) }
    trip = report_on(watch, run).trips.first() else continue
    shortest = min(shortest, run.steps[trip].turn)
  }

  match finding_for(source, watch.text, at_rest: watch.is_only_at_rest) {
    :reachable(events) => {
      expect min(events.size, 4) == shortest
      run = run_all(chart, events)
      expect report_on(watch, run).trips.first() is some(trip)
        and run.steps[trip].turn == events.size
    }
    :endless(events) => {
      expect min(events.size, 4) == shortest
      run = run_all(chart, events)
      expect not run.is_at_rest() and run.last().turn == events.size
    }
    else => expect shortest == 4
  }
}

// A state that's active, and what the two variables hold meanwhile.
data Sight { node: Int, values: List<Int> }

fn Sight.watch(self) -> Text { "in S{@node} and v0 == {@values[0]} and v1 == {@values[1]}" }

// The fewest events that bring the model to each sight, in the order that they're found, and how
// many situations it can rest in. This is none if some event never finishes.
fn sights_of(nodes: [Node], at_rest: Bool) -> (Map<Sight, Int>, Int)? {
  var sights = Map<Sight, Int>(), seen = Set<Text>(), turn = 0
  var models: List<Model> = [Model(nodes)]
  while not models.is_empty() {
    var next = List<Model>()
    for model in models {
      if model.is_stuck { return none }
      for entry in model.log[if turn == 0 { model.started_at } else { 0 }..] {
        if at_rest and entry.text != "finish" { continue }
        for node in entry.active {
          if node > 0 {
            _ = sights.get_or_insert(Sight { node, values: entry.values }, turn)
          }
        }
      }

      if not seen.add(model.situation()) { continue }
      for event in 0..event_count {
        next.push(model)
        next[next.size - 1].send(event)
      }
    }

    models = next
    turn += 1
  }

  (sights, seen.size)
}

test "the search finds what the model takes longest to reach, and rules out what it never does" (
  seed: u64,
) {
  nodes = random_nodes(seed)
  at_rest = each(false, true)
  (sights, situations) = sights_of(nodes, at_rest) else return
  source = chart_text(nodes)
  for sight in sights.keys().reversed()[..min(sights.size, 3)] {
    expect finding_for(source, sight.watch(), at_rest: at_rest) is :reachable(events)
      and events.size == sights[sight]
  }

  unseen = Sight { node: sights.keys().last()?.node else 1, values: [2, 1] }
  expect (finding_for(source, unseen.watch(), at_rest: at_rest) is :unreachable(_))
    == not sights.has(unseen)
  expect finding_for(source, "v0 < 0", at_rest: at_rest) == :unreachable(situations)
}
