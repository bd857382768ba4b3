part of search

// The search runs each event from a snapshot alone, and never a whole queue. These lemmas show that
// the queue which it keeps beside a snapshot does lead there, and goes on as the search's run did.

// The run's first events, as far as it goes, are those of the queue.
spec fn is_fed(chart: Chart, queue: [Text], run: Trace) -> Bool {
  is_run_of(chart, run) and every step in run.steps {
    if step.happening is :arrive(event) and step.turn <= queue.size {
      queue.get(step.turn - 1) == event
    }
  }
}

// No event of the queue is given up, and the machine rests in `to` after the last.
spec fn comes_to(chart: Chart, queue: [Text], to: Snapshot) -> Bool {
  opaque
  every run: Trace {
    every step in run.steps {
      if is_fed(chart, queue, run) and step.turn <= queue.size {
        step.happening is not :give_up
          and (step.turn < queue.size or step.happening is not :finish or step.after == to)
      }
    }
  }
}

// `tried` is a run of the search's own. From `from` on, it has one whole turn: the power coming on,
// or the queue's last event, from where the rest of the queue comes to.
spec fn is_last_turn(chart: Chart, queue: [Text], tried: Trace, from: Size) -> Bool {
  identical(tried.chart.value, chart)
    and from < tried.steps.size
    and not tried.is_under_way()
    and tried.steps[from].turn == tried.last().turn
    and if queue.last() is some(event) {
      from == 1
        and tried.steps[1].happening == :arrive(event)
        and comes_to(chart, queue[..queue.size - 1], tried.steps[0].after)
    } else {
      from == 0 and tried.is_from_power_on()
    }
}

proof fn step_goes_as_tried(
  chart: Chart,
  queue: [Text],
  tried: Trace,
  from: Size,
  run: Trace,
  at: Size,
) {
  require is_last_turn(chart, queue, tried, from) and is_fed(chart, queue, run)
  require at < run.steps.size and run.steps[at].turn <= queue.size

  spec step = run.steps[at]
  spec place = from + step.count - 1
  claim if step.turn < queue.size {
    step.happening is not :give_up
  } else {
    from <= place < tried.steps.size
      and are_alike(tried.steps[place], step)
      and (step.happening is not :finish | :give_up or place == tried.steps.size - 1)
  }

  decreases at

  turns_only_rise(run, 0, at)
  if not queue.is_empty() { prove is_fed(chart, queue[..queue.size - 1], run) }
  if step.turn == queue.size {
    if at == 0 {
      runs_begin_alike(tried, run)
    } else {
      prove follows(run.chart, run.steps[at - 1], step)
      turns_only_rise(run, 0, at - 1)
      if step.happening is :arrive(_) {
        events_begin_alike(tried, 1, run, at)
      } else {
        step_goes_as_tried(chart, queue, tried, from, run, at - 1)
        events_go_on_alike(tried, place, run, at)
      }
    }

    prove from <= place < tried.steps.size and are_alike(tried.steps[place], step)
    if place < tried.steps.size - 1 {
      prove follows(tried.chart, tried.steps[place], tried.steps[place + 1])
      turns_only_rise(tried, from, place)
      turns_only_rise(tried, place, tried.steps.size - 1)
    }
  }
}

proof fn queue_comes_to_rest(chart: Chart, queue: [Text], tried: Trace, from: Size) {
  require is_last_turn(chart, queue, tried, from) and tried.is_at_rest()
  claim comes_to(chart, queue, tried.now)

  prove every run: Trace {
    every at in 0..run.steps.size {
      step = run.steps[at]
      if is_fed(chart, queue, run) and step.turn <= queue.size {
        step.happening is not :give_up
          and (step.turn < queue.size or step.happening is not :finish or step.after == tried.now)
      }
    }
  } by {
    if is_fed(chart, queue, run) and run.steps[at].turn <= queue.size {
      step_goes_as_tried(chart, queue, tried, from, run, at)
    }
  }
}

proof fn queue_is_given_up(chart: Chart, queue: [Text], tried: Trace, from: Size) {
  require is_last_turn(chart, queue, tried, from) and not tried.is_at_rest()
  claim is_given_up_at_end(chart, queue)

  prove every run: Trace {
    if is_replay_of(chart, queue, run) {
      run.last().happening is :give_up and run.last().turn == queue.size
    }
  } by {
    replay_is_fed(chart, queue, run)
    step_goes_as_tried(chart, queue, tried, from, run, run.steps.size - 1)
  }
}

proof fn queue_meets_condition(
  chart: Chart,
  lookout: Lookout,
  queue: [Text],
  tried: Trace,
  from: Size,
) {
  require is_last_turn(chart, queue, tried, from)
  require any place in from..tried.steps.size { is_sighting(lookout, queue, tried, place) }
  claim is_met_at_end(chart, lookout, queue)

  prove every run: Trace {
    every place in from..tried.steps.size {
      if is_replay_of(chart, queue, run) and is_sighting(lookout, queue, tried, place) {
        is_met_in_turn(lookout, run, queue.size)
      }
    }
  } by {
    replay_meets_condition(chart, lookout, queue, tried, from, place, run)
  }
}

spec fn is_sighting(lookout: Lookout, queue: [Text], tried: Trace, place: Int) -> Bool {
  is_met_at(lookout, tried.steps[place])
    and (not queue.is_empty() or is_watched(tried.steps, place))
}

proof fn replay_meets_condition(
  chart: Chart,
  lookout: Lookout,
  queue: [Text],
  tried: Trace,
  from: Size,
  place: Size,
  run: Trace,
) {
  require is_last_turn(chart, queue, tried, from) and is_replay_of(chart, queue, run)
  require from <= place < tried.steps.size and is_sighting(lookout, queue, tried, place)
  claim is_met_in_turn(lookout, run, queue.size)

  last = run.steps.size - 1
  replay_is_fed(chart, queue, run)
  step_goes_as_tried(chart, queue, tried, from, run, last)
  steps_are_counted(run, last, tried.steps.size - 1 - place)

  at = last - (tried.steps.size - 1 - place)
  step_goes_as_tried(chart, queue, tried, from, run, at)
  only_entering_is_unwatched(run, at)
}

// The step that's `back` before this one, within its turn.
proof fn steps_are_counted(run: Trace, at: Size, back: Size) {
  require run.is_from_power_on() and at < run.steps.size
  require back < run.steps[at].count
  claim back <= at
    and run.steps[at - back].turn == run.steps[at].turn
    and run.steps[at - back].count == run.steps[at].count - back
  claim run.steps[at].count <= at + 1
  decreases at

  if at > 0 and run.steps[at - 1].count > 0 and run.steps[at].happening is not :arrive(_) {
    steps_are_counted(run, at - 1, max(back - 1, 0))
  }
}

proof fn replay_is_fed(chart: Chart, queue: [Text], run: Trace) {
  require is_replay_of(chart, queue, run)
  claim is_fed(chart, queue, run)

  prove every at in 0..run.steps.size {
    if run.steps[at].happening is :arrive(event) {
      arrivals(run.steps).get(run.steps[at].turn - 1) == event
    }
  } by {
    turns_count_arrivals(run, at)
    prove run.steps == run.steps[..at + 1] + run.steps[at + 1..]
  }
}

proof fn turns_count_arrivals(run: Trace, at: Size) {
  require run.is_from_power_on() and at < run.steps.size

  spec so_far = arrivals(run.steps[..at + 1])
  claim so_far.size == run.steps[at].turn
  claim if run.steps[at].happening is :arrive(event) { so_far.last() == event }

  decreases at

  if at > 0 { turns_count_arrivals(run, at - 1) }
}
