// Tries every order of buttons and sensors, shortest first, to see whether a condition can ever
// turn true. Orders that lead to a situation that's been seen before aren't followed further.
import ../machine/charts { Chart }
import ../machine/determinism {
  are_alike, events_begin_alike, events_go_on_alike, runs_begin_alike, turns_only_rise,
}
import ../machine/engine { is_run_of, power_on, run_all, send }
import ../machine/snapshots { Snapshot }
import ../machine/traces { Step, Trace, arrivals, follows }
import ./watches { Lookout, holds_at, is_met_at, is_watched, only_entering_is_unwatched, trips_in }

part proofs/replays
part proofs/search

pub type Finding =
  | reachable(events: List<Text>)
  | unreachable(situations: Int)
  // The run is given up at the last of these events, which the designer needs to hear of first.
  | endless(events: List<Text>)
  // The search was cut short, having tried every queue of up to this many events.
  | undecided(length: Int)

// In no run, whatever was queued, is the condition true where the watch looks in the first `length`
// events.
pub spec fn is_safe_for(chart: Chart, lookout: Lookout, length: Int) -> Bool {
  opaque
  every run: Trace {
    if is_run_of(chart, run) {
      every at, step in run.steps {
        if is_watched(run.steps, at) and step.turn <= length { not is_met_at(lookout, step) }
      }
    }
  }
}

// The run has had the queue's events in order, and all of them unless it was given up.
pub spec fn is_replay_of(chart: Chart, queue: [Text], run: Trace) -> Bool {
  turn = run.last().turn
  is_run_of(chart, run)
    and not run.is_under_way()
    and 0 <= turn <= queue.size
    and arrivals(run.steps) == queue[..turn]
    and (turn == queue.size or not run.is_at_rest())
}

// The condition is true where the watch looks in the queue's last event, or in the power-on if it
// has none.
pub spec fn is_met_at_end(chart: Chart, lookout: Lookout, queue: [Text]) -> Bool {
  opaque
  every run: Trace {
    if is_replay_of(chart, queue, run) { is_met_in_turn(lookout, run, queue.size) }
  }
}

spec fn is_met_in_turn(lookout: Lookout, run: Trace, turn: Int) -> Bool {
  any at, step in run.steps {
    step.turn == turn and is_watched(run.steps, at) and is_met_at(lookout, step)
  }
}

pub spec fn is_given_up_at_end(chart: Chart, queue: [Text]) -> Bool {
  opaque
  every run: Trace {
    if is_replay_of(chart, queue, run) {
      run.last().happening is :give_up and run.last().turn == queue.size
    }
  }
}

// A chart that counts has no end of situations, so `max_steps` keeps the search to about a second.
pub fn search(
  chart: Frozen<Chart>,
  lookout: Lookout,
  max_length: Int,
  max_steps: Int = 200_000,
) -> Finding {
  claim match result {
    :unreachable(_) => every length: Int { is_safe_for(chart, lookout, length) }
    :undecided(length) => is_safe_for(chart, lookout, length)
    // No shorter queue would do.
    :reachable(events) | :endless(events) =>
      events.is_empty() or is_safe_for(chart, lookout, events.size - 1)
  }

  claim if result is :reachable(events) { is_met_at_end(chart, lookout, events) }
  claim if result is :endless(events) { is_given_up_at_end(chart, events) }

  start = power_on(chart)
  trips = trips_in(lookout, start)
  if not trips.is_empty() {
    prove trips.has(trips[0]) and is_sighting(lookout, [], start, trips[0])
    proof queue_meets_condition(chart, lookout, [], start, 0)
    return :reachable([])
  }

  if not start.is_at_rest() {
    proof queue_is_given_up(chart, [], start, 0)
    return :endless([])
  }

  proof power_on_was_safe(chart, lookout, start)
  proof queue_comes_to_rest(chart, [], start, 0)

  var seen = Set<Snapshot>(), waiting = Deque<(Trace, List<Text>)>(), steps_taken = 0
  seen.add(start.now)
  waiting.push_back((start.without_past(), []))

  // For the proof, these are all that have been in `waiting`, and how many have been explored.
  spec var visits: [Visit] = [Visit { now: start.now, length: 0 }]
  spec var done = 0
  while waiting.pop_front() is some((before, events)) {
    invariant is_on_course(chart, lookout, visits, done) and are_seen(visits, seen)
    invariant are_waiting(chart, visits, done, waiting.items())

    proof course_shows_safety(chart, lookout, visits, done)
    for count, event in chart.events {
      invariant is_on_course(chart, lookout, visits, done) and are_seen(visits, seen)
      invariant visits[done] == Visit { now: before.now, length: events.size }
      invariant comes_to(chart, events, before.now)
      invariant is_explored(chart, lookout, visits, visits[done], count)

      // The visit that's being explored has left the queue.
      invariant are_waiting(chart, visits, done + 1, waiting.items())

      if event.origin == :signal { continue }
      if events.size >= max_length or steps_taken > max_steps { return :undecided(events.size) }

      var run = before.without_past()
      send(edit run, event.name)
      steps_taken += run.steps.size
      spec queue = events + [event.name]
      prove queue[..queue.size - 1] == events
      prove is_last_turn(chart, queue, run, 1)

      // The first step is the rest that the event starts from, where the watch has already looked.
      if run.steps[1..].any(step => holds_at(lookout, step)) {
        proof queue_meets_condition(chart, lookout, queue, run, 1)
        return :reachable(events + [event.name])
      }

      if not run.is_at_rest() {
        proof queue_is_given_up(chart, queue, run, 1)
        return :endless(events + [event.name])
      }

      proof queue_comes_to_rest(chart, queue, run, 1)
      proof event_was_safe(chart, lookout, before.now, event.name, run)
      if seen.has(run.now) {
        proof old_visit_keeps_course(chart, lookout, visits, done, count, run.now)
        continue
      }

      spec visit = Visit { now: run.now, length: events.size + 1 }
      proof new_visit_keeps_course(chart, lookout, visits, done, count, visit)
      spec visits += [visit]
      seen.add(run.now)
      waiting.push_back((run.without_past(), events + [event.name]))
    }

    spec done += 1
  }

  proof course_shows_safety(chart, lookout, visits, done)
  :unreachable(seen.size)
}

// If the search says that no order of events can trip a watch, then no replay does, whatever has
// been queued.
pub proof fn ruled_out_watch_never_trips(
  chart: Frozen<Chart>,
  lookout: Lookout,
  max_length: Int,
  max_steps: Int,
  queue: [Text],
) {
  require search(chart, lookout, max_length, max_steps: max_steps) is :unreachable(_)
  require run_all(chart, queue) returns _ and trips_in(lookout, run_all(chart, queue)) returns _
  claim trips_in(lookout, run_all(chart, queue)).is_empty()

  run = run_all(chart, queue)
  trips = trips_in(lookout, run)
  if trips.first() is some(trip) { safe_run_is_quiet(lookout, run, trip) }
}

// If the search gives a way to trip a watch, then its replay does trip it, in its last event and no
// sooner.
pub proof fn found_way_trips_in_its_last_event(
  chart: Frozen<Chart>,
  lookout: Lookout,
  max_length: Int,
  max_steps: Int,
  queue: [Text],
) {
  require search(chart, lookout, max_length, max_steps: max_steps) is :reachable(events)
    and events == queue
  require run_all(chart, queue) returns _ and trips_in(lookout, run_all(chart, queue)) returns _

  spec run = run_all(chart, queue)
  spec trips = trips_in(lookout, run)
  claim not trips.is_empty()
  claim every trip in trips { trip < run.steps.size and run.steps[trip].turn == queue.size } by {
    turns_only_rise(run, 0, trip)
    turns_only_rise(run, trip, run.steps.size - 1)
  }

  prove is_replay_of(chart, queue, run)
}

// If the search says that a queue's signals keep coming, then its replay is given up in its last
// event.
pub proof fn endless_queue_is_given_up_in_its_last_event(
  chart: Frozen<Chart>,
  lookout: Lookout,
  max_length: Int,
  max_steps: Int,
  queue: [Text],
) {
  require search(chart, lookout, max_length, max_steps: max_steps) is :endless(events)
    and events == queue
  require run_all(chart, queue) returns _

  spec run = run_all(chart, queue)
  claim run.last().happening is :give_up and run.last().turn == queue.size
}
