// Each experiment has to do what its story says.
import ./fixtures { chart_of, run_text }
import ./replay/narration { narrate }
import ./replay/watches { report_on }

fn summaries(experiment: Experiment) -> List<Text> {
  run = run_text(experiment.chart, experiment.events)
  List.filled_by(run.steps.size, at => "{narrate(run, at).tag.name} {narrate(run, at).summary}")
}

test "only the first draft trips a watch" {
  trips = experiments.map(experiment => {
    run = run_text(experiment.chart, experiment.events)
    experiment.work().watches.sum(watch => report_on(watch, run).trips.size)
  })

  expect trips == [1, 0, 0, 0, 0]
}

test "the interlock holds the door, and the drain can still be resumed" {
  expect summaries(pause_with_interlock).has("guard Locked: [water == 0] is false")
    and summaries(pause_with_interlock).has("ignored door_opened")
  expect summaries(pause_with_interlock).last() == "done Draining · Locked · Wet"
}

test "a resumed wash isn't heated twice" {
  expect summaries(resumed_wash).count(summary => summary == "action heater = on") == 1
  expect summaries(resumed_wash).has("enter Tumbling (remembered)")
}

test "Running loses the first pause of a spin, and gets the second" {
  expect summaries(inner_state_wins).filter(summary => summary.ends_with("Running → Paused"))
    == ["loses Running → Paused", "fire Running → Paused"]
}

test "a whole wash fills twice, and ends where it began" {
  expect summaries(whole_wash).has("ignored start")
    and summaries(whole_wash).count(summary => summary == "enter Filling") == 2
  expect summaries(whole_wash).last() == "done Idle · Open · Dry"
}

fn lost_parts(work: Work, fresh: Work) -> List<Text> { loss_of(work, fresh).parts() }

test "only what the designer has made counts as lost" {
  (first, last) = (pause_in_drain.work(), whole_wash.work())
  expect lost_parts(first, last).is_empty() and lost_parts(last, first).is_empty()
  expect lost_parts(Work { ..first, queue: [], watches: [] }, last).is_empty()

  own = Work {
    ..first,
    draft: "state Half typed",
    queue: queue_of(["cancel"]),
    watches: first.watches + [Watch { text: "pump", is_on: false }],
  }

  expect lost_parts(own, last) == ["edited chart", "queue", "watches"]
  expect lost_parts(own, Work { ..own, queue: queue_of(["start"]) }) == ["queue"]
  expect lost_parts(own, own).is_empty()
}

test "the last good chart counts as lost, unless an experiment could bring it back" {
  emptied = Work { ..pause_in_drain.work(), draft: "" }
  own = Work { ..emptied, source: "state Mine" }
  expect lost_parts(own, emptied) == ["edited chart"] and lost_parts(emptied, own).is_empty()
}

test "a box that would change counts as lost, unless an experiment could bring it back" {
  plain = pause_in_drain.work()
  var ticked = copy plain
  ticked.set_only_at_rest("heater and water == 0", true)
  expect lost_parts(ticked, plain) == ["watches"]
  expect lost_parts(ticked, ticked).is_empty() and lost_parts(plain, ticked).is_empty()

  own = Work { ..plain, watches: [Watch { text: "pump" }] }
  expect lost_parts(own, Work { ..own, watches: [Watch { text: "pump", is_only_at_rest: true }] })
    == ["watches"]
  expect lost_parts(own, Work { ..own, watches: [Watch { text: "pump", is_on: false }] }).is_empty()
}

test "an experiment leaves the scenarios, so a queue that one holds isn't lost" {
  var own = Work { ..pause_in_drain.work(), queue: queue_of(["cancel", "cancel"]) }
  own.scenarios.keep("Twice", own.events(), chart_of(first_draft))
  var fresh = copy own
  whole_wash.load_into(edit fresh)
  expect fresh.scenarios == own.scenarios and fresh.queue == whole_wash.work().queue
  expect lost_parts(own, fresh).is_empty()

  own.enqueue("cancel")
  expect lost_parts(own, fresh) == ["queue"]
}
