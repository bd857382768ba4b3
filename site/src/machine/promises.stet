// What a designer can count on in any trace. Nothing calls these lemmas. They're worded from the
// brief and not from the engine, so that a slip in the rules of traces.stet would show up here.
import ./conditions { StateId }
import ./traces { Trace }

// A region remembers the child that it was last in, however long ago it left.
pub proof fn last_child_is_remembered(
  run: Trace,
  region: StateId,
  child: StateId,
  from: Size,
  to: Size,
) {
  require from <= to < run.steps.size
  require run.chart.is_child(child, region) and run.chart.states[region].kind == :region
  require run.steps[from].after.active[child]
  require every at in from..to + 1 {
    every other in 0..run.chart.states.size {
      if run.chart.is_child(other, region) and run.steps[at].after.active[other] { other == child }
    }
  }

  claim run.steps[to].after.last_child[region] == child
  decreases to

  if to > from { last_child_is_remembered(run, region, child, from, to - 1) }
}
