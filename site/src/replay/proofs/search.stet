part of search

// The search only runs each event once from each snapshot. These lemmas carry what it saw over to
// every run that comes to that snapshot, by whatever way.

// A snapshot that the search has come to, and how many events that took.
spec data Visit { now: Snapshot, length: Int }

// From the step at `at` to the end of its turn, the watch doesn't trip, and the machine then rests
// in `to`.
spec fn ends_safely(lookout: Lookout, steps: [Step], at: Size, to: Snapshot) -> Bool {
  decreases steps.size - at

  if at >= steps.size { return true }
  if is_watched(steps, at) and is_met_at(lookout, steps[at]) { return false }
  match steps[at].happening {
    :finish => steps[at].after == to and not is_met_at(lookout, steps[at])
    :give_up => false
    else => ends_safely(lookout, steps, at + 1, to)
  }
}

spec fn starts_safely(chart: Chart, lookout: Lookout, to: Snapshot) -> Bool {
  opaque
  every run: Trace {
    if is_run_of(chart, run) { ends_safely(lookout, run.steps, 0, to) }
  }
}

spec fn leads_safely(
  chart: Chart,
  lookout: Lookout,
  from: Snapshot,
  event: Text,
  to: Snapshot,
) -> Bool {
  opaque
  every run: Trace {
    every at in 1..run.steps.size {
      if arrives_at(chart, run, at, from, event) { ends_safely(lookout, run.steps, at, to) }
    }
  }
}

spec fn arrives_at(chart: Chart, run: Trace, at: Size, from: Snapshot, event: Text) -> Bool {
  identical(run.chart.value, chart)
    and 0 < at < run.steps.size
    and run.steps[at - 1].after == from
    and run.steps[at].happening == :arrive(event)
}

// Each button and sensor among the chart's first `count` events leads safely to one of the visits.
spec fn is_explored(
  chart: Chart,
  lookout: Lookout,
  visits: [Visit],
  from: Visit,
  count: Int,
) -> Bool {
  every at in 0..count {
    chart.events[at].origin == :signal or any to in visits {
      to.length <= from.length + 1
        and leads_safely(chart, lookout, from.now, chart.events[at].name, to.now)
    }
  }
}

// `tried` is a run of the search's own, which has one turn from `from` on.
proof fn ends_as_tried(lookout: Lookout, tried: Trace, from: Size, run: Trace, at: Size) {
  require identical(tried.chart.value, run.chart.value)
    and from < tried.steps.size
    and at < run.steps.size
  require are_alike(tried.steps[from], run.steps[at])
  require tried.is_at_rest() and tried.steps[from].turn == tried.last().turn
  require not is_met_at(lookout, tried.last())
  require every later in from..tried.steps.size {
    not (is_watched(run.steps, at + later - from) and is_met_at(lookout, tried.steps[later]))
  }

  claim ends_safely(lookout, run.steps, at, tried.now)
  decreases tried.steps.size - from

  turns_only_rise(tried, from, tried.steps.size - 1)
  if from < tried.steps.size - 1 and at < run.steps.size - 1 {
    events_go_on_alike(tried, from + 1, run, at + 1)
    ends_as_tried(lookout, tried, from + 1, run, at + 1)
  }
}

proof fn power_on_was_safe(chart: Chart, lookout: Lookout, start: Trace) {
  require is_run_of(chart, start) and start.is_at_rest() and start.last().turn == 0
  require every at, step in start.steps {
    not (is_watched(start.steps, at) and is_met_at(lookout, step))
  }

  claim starts_safely(chart, lookout, start.now)

  only_entering_is_unwatched(start, start.steps.size - 1)
  prove every run: Trace {
    if is_run_of(chart, run) { ends_safely(lookout, run.steps, 0, start.now) }
  } by {
    // Every run begins as the search's own did, and so goes on as that did.
    runs_begin_alike(start, run)
    ends_as_tried(lookout, start, 0, run, 0)
  }
}

proof fn event_was_safe(chart: Chart, lookout: Lookout, from: Snapshot, event: Text, tried: Trace) {
  require arrives_at(chart, tried, 1, from, event)
  require tried.is_at_rest() and tried.last().turn == tried.steps[0].turn + 1
  require every at in 1..tried.steps.size { not is_met_at(lookout, tried.steps[at]) }
  claim leads_safely(chart, lookout, from, event, tried.now)

  prove every run: Trace {
    every at in 1..run.steps.size {
      if arrives_at(chart, run, at, from, event) { ends_safely(lookout, run.steps, at, tried.now) }
    }
  } by {
    events_begin_alike(tried, 1, run, at)
    ends_as_tried(lookout, tried, 1, run, at)
  }
}

// The search doesn't try an event that the machine refuses, since that changes nothing.
proof fn refusal_is_safe(lookout: Lookout, run: Trace, at: Size, event: Text) {
  require 1 < at < run.steps.size and run.steps[at].happening == :arrive(event)
  require not run.chart.has_input(event) and not is_met_at(lookout, run.steps[at - 1])
  claim ends_safely(lookout, run.steps, at, run.steps[at - 1].after)

  rest = run.steps[at - 1].after
  prove follows(run.chart, run.steps[at - 1], run.steps[at])
  prove follows(run.chart, run.steps[at - 2], run.steps[at - 1])
  changes_nothing(run, at - 1)
  prove rest.signals.is_empty()
  changes_nothing(run, at)
  if at + 1 < run.steps.size {
    prove follows(run.chart, run.steps[at], run.steps[at + 1])
    prove run.steps[at + 1].happening == :refuse(event) and run.steps[at + 1].due.is_empty()
    changes_nothing(run, at + 1)
    if at + 2 < run.steps.size {
      prove follows(run.chart, run.steps[at + 1], run.steps[at + 2])
      prove run.steps[at + 2].happening is :finish
      changes_nothing(run, at + 2)
    }

    prove ends_safely(lookout, run.steps, at + 2, rest)
  }

  prove ends_safely(lookout, run.steps, at + 1, rest)
}

proof fn changes_nothing(run: Trace, at: Size) {
  require 0 < at < run.steps.size and run.steps[at].happening is :arrive(_) | :refuse(_) | :finish
  claim run.steps[at].after == run.steps[at - 1].after

  prove follows(run.chart, run.steps[at - 1], run.steps[at])
}

// The search has explored every visit that it took fewer than `length` events to make.
spec fn has_explored(chart: Chart, lookout: Lookout, visits: [Visit], length: Int) -> Bool {
  visits.size > 0
    and visits[0].length == 0
    and starts_safely(chart, lookout, visits[0].now)
    and every from in visits {
      if from.length < length { is_explored(chart, lookout, visits, from, chart.events.size) }
    }
}

proof fn exploring_covers_every_run(chart: Chart, lookout: Lookout, visits: [Visit], length: Int) {
  require has_explored(chart, lookout, visits, length)
  claim is_safe_for(chart, lookout, length)

  prove every run: Trace {
    every at in 0..run.steps.size {
      if is_run_of(chart, run) and run.steps[at].turn <= length {
        not (is_watched(run.steps, at) and is_met_at(lookout, run.steps[at]))
      }
    }
  } by {
    run_keeps_to_visits(lookout, visits, length, run, at)
  }
}

proof fn run_keeps_to_visits(lookout: Lookout, visits: [Visit], length: Int, run: Trace, at: Size) {
  require has_explored(run.chart, lookout, visits, length)
  require is_run_of(run.chart, run)
  require at < run.steps.size and run.steps[at].turn <= length
  claim is_heading_for_visit(lookout, visits, run.steps, at)
  decreases at

  if at > 0 {
    prove follows(run.chart, run.steps[at - 1], run.steps[at])
    run_keeps_to_visits(lookout, visits, length, run, at - 1)
    if run.steps[at].happening is :arrive(event) {
      if run.chart.has_input(event) {
        prove any to in visits {
          to.length <= run.steps[at].turn
            and leads_safely(run.chart, lookout, run.steps[at - 1].after, event, to.now)
        }
      } else {
        refusal_is_safe(lookout, run, at, event)
      }
    }
  }
}

spec fn is_heading_for_visit(lookout: Lookout, visits: [Visit], steps: [Step], at: Size) -> Bool {
  any to in visits {
    to.length <= steps[at].turn and ends_safely(lookout, steps, at, to.now)
  }
}

// The first `done` visits have been explored. The rest are in order, and none is more than one
// event further out than the next to be explored.
spec fn is_on_course(chart: Chart, lookout: Lookout, visits: [Visit], done: Int) -> Bool {
  opaque
  0 <= done <= visits.size
    and visits.size > 0
    and visits[0].length == 0
    and starts_safely(chart, lookout, visits[0].now)
    and (every at in 0..done {
      is_explored(chart, lookout, visits, visits[at], chart.events.size)
    })
    and (every later in done..visits.size {
      every at in done..later { visits[at].length <= visits[later].length }
    })
    and (done == visits.size or every visit in visits { visit.length <= visits[done].length + 1 })
}

spec fn are_seen(visits: [Visit], seen: Set<Snapshot>) -> Bool {
  every now in seen {
    any visit in visits { visit.now == now }
  }
}

spec fn are_waiting(
  chart: Chart,
  visits: [Visit],
  first: Int,
  waiting: [(Trace, List<Text>)],
) -> Bool {
  0 <= first and first + waiting.size == visits.size and every at, entry in waiting {
    identical(entry.0.chart.value, chart)
      and visits[first + at] == Visit { now: entry.0.now, length: entry.1.size }
      and comes_to(chart, entry.1, entry.0.now)
  }
}

proof fn course_shows_safety(chart: Chart, lookout: Lookout, visits: [Visit], done: Int) {
  require is_on_course(chart, lookout, visits, done)
  claim every length: Int {
    if done == visits.size or length <= visits[done].length { is_safe_for(chart, lookout, length) }
  } by {
    exploring_covers_every_run(chart, lookout, visits, length)
  }
}

proof fn new_visit_keeps_course(
  chart: Chart,
  lookout: Lookout,
  visits: [Visit],
  done: Int,
  count: Int,
  visit: Visit,
) {
  require is_on_course(chart, lookout, visits, done) and 0 <= done < visits.size
  require 0 <= count < chart.events.size
    and is_explored(chart, lookout, visits, visits[done], count)
  require visit.length == visits[done].length + 1
  require leads_safely(chart, lookout, visits[done].now, chart.events[count].name, visit.now)
  claim is_on_course(chart, lookout, visits + [visit], done)
  claim is_explored(chart, lookout, visits + [visit], visits[done], count + 1)
}

proof fn old_visit_keeps_course(
  chart: Chart,
  lookout: Lookout,
  visits: [Visit],
  done: Int,
  count: Int,
  now: Snapshot,
) {
  require is_on_course(chart, lookout, visits, done) and 0 <= done < visits.size
  require 0 <= count < chart.events.size
    and is_explored(chart, lookout, visits, visits[done], count)
  require any visit in visits { visit.now == now }
  require leads_safely(chart, lookout, visits[done].now, chart.events[count].name, now)
  claim is_explored(chart, lookout, visits, visits[done], count + 1)
}

proof fn safe_run_is_quiet(lookout: Lookout, run: Trace, at: Size) {
  require is_run_of(run.chart, run) and at < run.steps.size
  require is_safe_for(run.chart, lookout, run.steps[at].turn)
  claim not (is_watched(run.steps, at) and is_met_at(lookout, run.steps[at]))
}
