// The verdict on each scenario, for the chart that the trace shows and the present watches.
import ./bench
import ./scenarios/shelves { Scenario }
import ./scenarios/verdicts { Verdict, counted, judge }
import ./work { max_queue }

live watches = counted(bench.watches, bench.chart)
pub live uncounted = bench.watches.size - @watches.size

// While a check is under way, these are still the verdicts of the one before.
pub var by_name = Map<Text, Verdict>()
pub var is_checking = false
pub live failing = @by_name.count((_, verdict) => verdict is :fails_at(_))

// A few short scenarios are checked at once. Longer work pauses after each full queue's worth of
// events, so that keys are still heard.
task check_all {
  restart on bench.chart, bench.scenarios, @watches

  @is_checking = true
  var found = Map<Text, Verdict>(), events_run = 0
  for scenario in copy bench.scenarios.all {
    if events_run >= max_queue {
      await sleep(1ms)
      events_run = 0
    }

    found[scenario.name] = verdict_on(scenario)
    events_run += scenario.events.size
  }

  (@by_name, @is_checking) = (found, false)
}

pub fn verdict_on(scenario: Scenario) -> Verdict {
  judge(scenario.events, scenario.expected, bench.chart, @watches)
}
