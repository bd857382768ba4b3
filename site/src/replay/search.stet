// Tries every order of buttons and sensors, shortest first, to see whether a condition can ever
// turn true. Orders that lead to a situation that's been seen before aren't followed further.
import ../machine/charts { Chart }
import ../machine/conditions { Condition }
import ../machine/determinism {
  are_alike, events_begin_alike, events_go_on_alike, runs_begin_alike, turns_only_rise,
}
import ../machine/engine { is_run_of, power_on, run_all, send }
import ../machine/snapshots { Snapshot }
import ../machine/traces { Step, Trace, follows }
import ./watches { holds_at, is_met_at, is_watched, only_entering_is_unwatched, trips_in }

part proofs/search

pub type Finding =
  | reachable(events: List<Text>)
  | unreachable(situations: Int)
  // The run is given up at the last of these events, which the designer needs to hear of first.
  | endless(events: List<Text>)
  // The search was cut short, having tried every queue of up to this many events.
  | undecided(length: Int)

// In no run, whatever was queued, is the condition true at a watched step of the first `length`
// events.
pub spec fn is_safe_for(chart: Chart, condition: Condition, length: Int) -> Bool {
  opaque
  every run: Trace {
    if is_run_of(chart, run) {
      every at, step in run.steps {
        if is_watched(run.steps, at) and step.turn <= length { not is_met_at(condition, step) }
      }
    }
  }
}

// A chart that counts has no end of situations, so `max_steps` keeps the search to about a second.
pub fn search(
  chart: Frozen<Chart>,
  condition: Condition,
  max_length: Int,
  max_steps: Int = 200_000,
) -> Finding {
  claim match result {
    :unreachable(_) => every length: Int { is_safe_for(chart, condition, length) }
    :undecided(length) => is_safe_for(chart, condition, length)
    // No shorter queue would do.
    :reachable(events) | :endless(events) =>
      events.is_empty() or is_safe_for(chart, condition, events.size - 1)
  }

  start = power_on(chart)
  if not trips_in(condition, start).is_empty() { return :reachable([]) }
  if not start.is_at_rest() { return :endless([]) }
  proof power_on_was_safe(chart, condition, start)

  var seen = Set<Snapshot>(), waiting = Deque<(Trace, List<Text>)>(), steps_taken = 0
  seen.add(start.now)
  waiting.push_back((start.without_past(), []))

  // For the proof, these are all that have been in `waiting`, and how many have been explored.
  spec var visits: [Visit] = [Visit { now: start.now, length: 0 }]
  spec var done = 0
  while waiting.pop_front() is some((before, events)) {
    invariant is_on_course(chart, condition, visits, done) and are_seen(visits, seen)
    invariant are_waiting(chart, visits, done, waiting.items())

    proof course_shows_safety(chart, condition, visits, done)
    for count, event in chart.events {
      invariant is_on_course(chart, condition, visits, done) and are_seen(visits, seen)
      invariant visits[done] == Visit { now: before.now, length: events.size }
      invariant is_explored(chart, condition, visits, visits[done], count)

      // The visit that's being explored has left the queue.
      invariant are_waiting(chart, visits, done + 1, waiting.items())

      if event.origin == :signal { continue }
      if events.size >= max_length or steps_taken > max_steps { return :undecided(events.size) }

      var run = before.without_past()
      send(edit run, event.name)
      steps_taken += run.steps.size
      if run.steps.any(step => holds_at(condition, step)) {
        return :reachable(events + [event.name])
      }

      if not run.is_at_rest() { return :endless(events + [event.name]) }
      proof event_was_safe(chart, condition, before.now, event.name, run)
      if seen.has(run.now) {
        proof old_visit_keeps_course(chart, condition, visits, done, count, run.now)
        continue
      }

      spec visit = Visit { now: run.now, length: events.size + 1 }
      proof new_visit_keeps_course(chart, condition, visits, done, count, visit)
      spec visits += [visit]
      seen.add(run.now)
      waiting.push_back((run.without_past(), events + [event.name]))
    }

    spec done += 1
  }

  proof course_shows_safety(chart, condition, visits, done)
  :unreachable(seen.size)
}

// If the search says that no order of events can trip a watch, then no replay does, whatever has
// been queued.
pub proof fn ruled_out_watch_never_trips(
  chart: Frozen<Chart>,
  condition: Condition,
  max_length: Int,
  max_steps: Int,
  queue: [Text],
) {
  require search(chart, condition, max_length, max_steps: max_steps) is :unreachable(_)
  require run_all(chart, queue) returns _ and trips_in(condition, run_all(chart, queue)) returns _
  claim trips_in(condition, run_all(chart, queue)).is_empty()

  run = run_all(chart, queue)
  trips = trips_in(condition, run)
  if trips.first() is some(trip) { safe_run_is_quiet(condition, run, trip) }
}
