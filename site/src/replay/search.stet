// Tries every order of buttons and sensors, shortest first, to see whether a condition can ever
// turn true. Orders that lead to a situation that's been seen before aren't followed further.
import ../machine/charts { Chart }
import ../machine/conditions { Condition }
import ../machine/engine { power_on, send }
import ../machine/snapshots { Snapshot }
import ../machine/traces { Trace }
import ./watches { holds_at }

pub type Finding =
  | reachable(events: List<Text>)
  | unreachable(situations: Int)
  // The last of these events never finishes, which the designer needs to hear of first.
  | endless(events: List<Text>)
  // The search was cut short, having tried every queue of up to this many events.
  | undecided(length: Int)

// A chart that counts has no end of situations, so `max_steps` keeps the search to about a second.
pub fn search(
  chart: Frozen<Chart>,
  condition: Condition,
  max_length: Int,
  max_steps: Int = 200_000,
) -> Finding {
  start = power_on(chart)
  if not start.is_at_rest() { return :endless([]) }
  if holds_at(condition, start.last()) { return :reachable([]) }

  var seen = Set<Snapshot>(), waiting = Deque<(Trace, List<Text>)>(), steps_taken = 0
  seen.add(start.now)
  waiting.push_back((start.without_past(), []))
  while waiting.pop_front() is some((before, events)) {
    for event in chart.events {
      if event.origin == :signal { continue }
      if events.size >= max_length or steps_taken > max_steps { return :undecided(events.size) }

      var run = before.without_past()
      send(edit run, event.name)
      steps_taken += run.steps.size
      if run.steps.any(step => holds_at(condition, step)) {
        return :reachable(events + [event.name])
      }

      if not run.is_at_rest() { return :endless(events + [event.name]) }
      if seen.has(run.now) { continue }
      seen.add(run.now)
      waiting.push_back((run.without_past(), events + [event.name]))
    }
  }

  :unreachable(seen.size)
}
