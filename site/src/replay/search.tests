import ../language/expressions { parse_condition }
import ../language/parser { parse_chart }
import ../machine/engine { run_all }
import ../machine/random_charts { random_chart_text }
import ../samples { first_draft, interlocked }
import ./watches { Watch, report_on }

fn finding_for(source: Str, watch: Str, max_steps: Int = 200_000) -> Finding {
  chart = Frozen.of(parse_chart(source))
  search(chart, parse_condition(watch, chart).condition, 60, max_steps: max_steps)
}

test "three events unlock the first draft's wet drum, and none unlock the interlocked one's" {
  expect finding_for(first_draft, "water > 0 and not locked")
    == :reachable(["door_closed", "start", "pause"])
  expect finding_for(interlocked, "water > 0 and not locked") is :unreachable(_)
}

test "a signal can't be sent from outside" {
  expect finding_for(
    `button go  signal jump  state A { on go -> B  on jump -> C }  state B  state C`,
    "in C",
  ) == :unreachable(2)
}

test "a search that can't finish never says that the condition is unreachable" {
  counter = `button go  var n = 0  state A { on go / n = n + 1 }`
  expect finding_for(counter, "n == 60") == :reachable(List<Text>.filled(60, "go"))
  expect finding_for(counter, "n == 61") == :undecided(60)
  expect finding_for(counter, "n == 60", max_steps: 12) == :undecided(3)
  expect finding_for(`button go  state A { on go / raise go }  state B`, "in B") == :endless(["go"])
}

test "the search agrees with running every queue of three events" (seed: u64) {
  source = random_chart_text(seed)
  chart = Frozen.of(parse_chart(source))
  var shortest = 4
  for code in 0..27 {
    run = run_all(chart, [code % 3, code / 3 % 3, code / 9].map(event => "e{event}"))
    if not run.is_at_rest() { shortest = min(shortest, run.last().turn) }
    trip = report_on(Watch { text: "in S2" }, run).trips.first() else continue
    shortest = min(shortest, run.steps[trip].turn)
  }

  match finding_for(source, "in S2") {
    :reachable(events) => {
      expect min(events.size, 4) == shortest
      trips = report_on(Watch { text: "in S2" }, run_all(chart, events)).trips
      expect not trips.is_empty()
    }
    :endless(events) =>
      expect min(events.size, 4) == shortest and not run_all(chart, events).is_at_rest()
    else => expect shortest == 4
  }
}
