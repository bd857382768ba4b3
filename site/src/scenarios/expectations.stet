// How a machine was at each rest of a run, to compare with a run of another chart. A rest is the
// end of the power-on, or of an event.
import ../machine/charts { Chart, root }
import ../machine/conditions { Number }
import ../machine/snapshots { Snapshot }
import ../machine/traces { Step, Trace, follows }

pub data Gauge { name: Text, is_switch: Bool }

// The states and the variables are known by their positions in the expectation's own lists, which
// keeps it small enough to save at every key.
pub data Rest { active: List<Size>, values: List<Number> }

// `states` and `variables` are all that the chart had. A rest's position is its turn.
pub data Expectation { states: List<Text>, variables: List<Gauge>, rests: List<Rest> }

// Whether it has just the rests of a queue this long, and they agree with its lists.
pub fn Expectation.fits(self, event_count: Int) -> Bool {
  @rests.size - 1 == event_count and @rests.all(rest => rest.fits(@states.size, @variables.size))
}

fn Rest.fits(self, state_count: Size, variable_count: Size) -> Bool {
  @values.size == variable_count and @active.all(place => place < state_count)
}

// Why nothing can be expected of a run. The turn is 0 for the power-on.
pub type Obstacle = refused(turn: Int) | given_up(turn: Int)

pub fn Expectation.of_run(run: Trace) -> Expectation {
  proved require run.is_whole()
  claim fails == any step in run.steps { step.happening is :refuse(_) | :give_up }
  claim if succeeds { result.fits(run.last().turn) and result.is_copy_of(run) }

  var rests = List<Rest>()
  for at, step in run.steps {
    invariant rests.size == if at == 0 { 0 } else { rests_by(run.steps[at - 1]) }
    invariant every rest in rests {
      rest.fits(run.chart.states.size - 1, run.chart.variables.size)
    }

    proof step_has_every_variable(run, at)
    prove if at > 0 { follows(run.chart, run.steps[at - 1], step) }
    match step.happening {
      :refuse(_) => fail Obstacle.refused(step.turn)
      :give_up => fail Obstacle.given_up(step.turn)
      :finish => rests.push(rest_of(step.after))
      else => {}
    }
  }

  Expectation {
    states: run.chart.states[root + 1..].map(state => state.name),
    variables: run.chart.variables.map(it => Gauge { name: it.name, is_switch: it.is_switch }),
    rests,
  }
}

// It has the chart's names, and just what the run had at each rest.
pub spec fn Expectation.is_copy_of(self, run: Trace) -> Bool {
  @states == run.chart.states[root + 1..].map(state => state.name)
    and @variables.size == run.chart.variables.size
    and (every id, variable in run.chart.variables {
      @variables[id].name == variable.name and @variables[id].is_switch == variable.is_switch
    })
    and every step in run.steps {
      if step.happening is :finish {
        @rests.get(step.turn) is some(rest) and rest.is_copy_of(step.after)
      }
    }
}

spec fn Rest.is_copy_of(self, now: Snapshot) -> Bool {
  @values == now.values
    and every place: Size { @active.has(place) == (now.active.get(place + 1) == true) }
}

// How many rests a run has had, up to and including this step.
spec fn rests_by(step: Step) -> Int {
  step.turn + (if step.happening is :finish { 1 } else { 0 })
}

proof fn step_has_every_variable(run: Trace, at: Size) {
  require run.is_from_power_on() and at < run.steps.size
  claim run.steps[at].after.values.size == run.chart.variables.size
  decreases at

  if at > 0 {
    prove follows(run.chart, run.steps[at - 1], run.steps[at])
    step_has_every_variable(run, at - 1)
  }
}

fn rest_of(now: Snapshot) -> Rest {
  claim result.is_copy_of(now)

  var active = List<Size>()
  for place, is_active in now.active[root + 1..] {
    if is_active { active.push(place) }
  }

  Rest { active, values: now.values }
}

// A switch that's off isn't the number 0.
pub type Value = number(Number) | switch(is_on: Bool)

fn value_of(number: Number, is_switch: Bool) -> Value {
  if is_switch { :switch(number != 0) } else { :number(number) }
}

pub type Difference =
  | missing(state: Text)
  | unexpected(state: Text)
  // Nothing is found if the variable is gone.
  | changed(variable: Text, expected: Value, found: Value?)

// A state that's gone isn't active.
spec fn is_active_in(chart: Chart, now: Snapshot, name: Str) -> Bool {
  chart.states.find_where(state => state.name == name) is some(id) and now.active.get(id) == true
}

spec fn is_value_in(chart: Chart, now: Snapshot, name: Str, value: Value?) -> Bool {
  id = chart.variables.find_where(variable => variable.name == name) else return value is none
  stands_for(value, now.values.get(id), chart.variables[id].is_switch)
}

spec fn stands_for(value: Value?, stored: Number?, is_switch: Bool) -> Bool {
  match value {
    none => false
    :number(number) => not is_switch and stored == number
    :switch(is_on) => is_switch and is_on == (stored != 0)
  }
}

// Only the expectation's own states and variables can differ from it.
pub spec fn Expectation.has_difference(
  self,
  turn: Int,
  chart: Chart,
  now: Snapshot,
  difference: Difference,
) -> Bool {
  rest = @rests.get(turn) else return false
  match difference {
    :missing(name) => not is_active_in(chart, now, name)
      and any place, state in @states { state == name and rest.active.has(place) }
    :unexpected(name) => is_active_in(chart, now, name)
      and any place, state in @states { state == name and not rest.active.has(place) }
    :changed(name, expected, found) => found != expected
      and is_value_in(chart, now, name, found)
      and any place, gauge in @variables {
        gauge.name == name and stands_for(expected, rest.values.get(place), gauge.is_switch)
      }
  }
}

// The states come first, and then the variables.
pub fn Expectation.differences(self, turn: Int, chart: Chart, now: Snapshot) -> List<Difference> {
  claim every difference: Difference {
    result.has(difference) == @has_difference(turn, chart, now, difference)
  }

  rest = @rests[turn]
  var missing = List<Difference>(), others = List<Difference>()
  for place, name in @states {
    is_active = chart.states.find_where(state => state.name == name) is some(id) and now.active[id]
    if is_active == rest.active.has(place) { continue }
    if is_active { others.push(:unexpected(name)) } else { missing.push(:missing(name)) }
  }

  for place, gauge in @variables {
    expected = value_of(rest.values[place], gauge.is_switch)
    found = chart.variables
      .find_where(variable => variable.name == gauge.name)
      .map(id => value_of(now.values[id], chart.variables[id].is_switch))
    if found != expected { others.push(:changed(gauge.name, expected, found)) }
  }

  missing + others
}

// The parser refuses a chart that uses a name twice.
pub spec fn has_distinct_names(chart: Chart) -> Bool {
  (every id, state in chart.states {
    chart.states.find_where(other => other.name == state.name) == id
  })
    and every id, variable in chart.variables {
      chart.variables.find_where(other => other.name == variable.name) == id
    }
}

// What has just been kept or accepted has no difference from the run that it came from.
pub proof fn copy_has_no_difference(
  expected: Expectation,
  run: Trace,
  at: Size,
  difference: Difference,
) {
  require expected.is_copy_of(run) and has_distinct_names(run.chart)
  require run.is_from_power_on()
  require at < run.steps.size and run.steps[at].happening is :finish
  claim not expected.has_difference(run.steps[at].turn, run.chart, run.steps[at].after, difference)
}
