// The verdict on each scenario, for the chart that the trace shows and the present watches.
import ./bench
import ./scenarios/shelves { Scenario }
import ./scenarios/verdicts { Verdict, counted, judge }

live watches = counted(bench.watches, bench.chart)
pub live uncounted = bench.watches.size - @watches.size

pub live by_name = Map.of(bench.scenarios.all, scenario => (scenario.name, verdict_on(scenario)))
pub live failing = @by_name.count((_, verdict) => verdict is :fails_at(_))

pub fn verdict_on(scenario: Scenario) -> Verdict {
  judge(scenario.events, scenario.expected, bench.chart, @watches)
}
