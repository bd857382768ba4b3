// Works out how far out a transition has to go, and which way it comes back in.
import ./charts { Chart, Target, root }
import ./conditions { StateId }
import ./traces { Reason }

// The child that a region starts in, if the region is entered.
pub data Way { child: StateId, reason: Reason }

// The innermost region that has both ends of a transition inside it. The transition leaves every
// active state in there, and touches nothing outside.
pub fn scope_of(chart: Chart, source: StateId, target: StateId) -> StateId {
  require root < source < chart.states.size and root < target < chart.states.size
  claim chart.encloses(result, source) and chart.encloses(result, target)
  claim chart.states[result].kind == :region

  for id in reverse 1..source {
    if chart.states[id].kind == :region
        and chart.encloses(id, source)
        and chart.encloses(id, target) {
      return id
    }
  }

  root
}

pub fn way_into(chart: Chart, region: StateId, target: Target, last_child: StateId?) -> Way {
  require region < chart.states.size
  proved require if last_child is some(last) { chart.is_child(last, region) }
  claim if chart.states[region].kind == :region { chart.is_child(result.child, region) }
  claim if chart.encloses(region, target.state) {
    chart.is_child(result.child, region) and chart.covers(result.child, target.state)
  }

  if chart.encloses(region, target.state) {
    child = child_toward(chart, region, target.state)
    return Way { child, reason: if child == target.state { :target } else { :on_the_way } }
  }

  uses_memory = match target.history {
    :fresh => false
    :shallow => region == target.state
    :deep => chart.covers(target.state, region)
  }

  if uses_memory and last_child is some(child) { return Way { child, reason: :remembered } }
  Way { child: region + 1, reason: :first_child }
}

fn child_toward(chart: Chart, outer: StateId, inner: StateId) -> StateId {
  require outer < chart.states.size and chart.encloses(outer, inner)
  claim chart.is_child(result, outer) and chart.covers(result, inner)

  var child = inner
  while chart.states[child].parent != outer { child = chart.states[child].parent }

  child
}
