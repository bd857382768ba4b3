// The verdict on each scenario, for the chart that the trace shows and the present watches.
import ./bench
import ./scenarios/verdicts { counted, judge }

live watches = counted(bench.watches, bench.chart)
pub live uncounted = bench.watches.size - @watches.size

pub live by_name = Map.of(
  bench.scenarios.all,
  scenario => (scenario.name, judge(scenario.events, scenario.expected, bench.chart, @watches)),
)

pub live failing = @by_name.count((_, verdict) => verdict is :fails_at(_))
