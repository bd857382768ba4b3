import ./fixtures { chart_of }
import ./samples { pause_in_drain, whole_wash, without_interlock }
import ./work { queue_of }

// The parts of `work` that a question would name, before `fresh` took its place.
fn asked_about(work: Work, fresh: Work) -> List<Text> { loss_of(work, fresh).parts() }

test "only what the designer has made counts as lost" {
  (first, last) = (pause_in_drain.work(), whole_wash.work())
  expect asked_about(first, last).is_empty() and asked_about(last, first).is_empty()
  expect asked_about(Work { ..first, queue: [], watches: [] }, last).is_empty()

  own = Work {
    ..first,
    draft: "state Half typed",
    queue: queue_of(["cancel"]),
    watches: first.watches + [Watch { text: "pump", is_on: false }],
  }

  expect asked_about(own, last) == ["edited chart", "queue", "watches"]
  expect asked_about(own, Work { ..own, queue: queue_of(["start"]) }) == ["queue"]
  expect asked_about(own, own).is_empty()
}

test "the last good chart counts as lost, unless an experiment could bring it back" {
  emptied = Work { ..pause_in_drain.work(), draft: "" }
  own = Work { ..emptied, source: "state Mine" }
  expect asked_about(own, emptied) == ["edited chart"] and asked_about(emptied, own).is_empty()
}

test "a change to “Only at rest” is a loss, unless an experiment could bring the watch back" {
  plain = pause_in_drain.work()
  var ticked = copy plain
  ticked.set_only_at_rest("heater and water == 0", true)
  expect asked_about(ticked, plain) == ["watches"]
  expect asked_about(ticked, ticked).is_empty() and asked_about(plain, ticked).is_empty()

  own = Work { ..plain, watches: [Watch { text: "pump" }] }
  expect asked_about(own, Work { ..own, watches: [Watch { text: "pump", is_only_at_rest: true }] })
    == ["watches"]
  expect asked_about(own, Work { ..own, watches: [Watch { text: "pump", is_on: false }] })
    .is_empty()
}

test "an experiment leaves the scenarios, so a queue that one holds isn't lost" {
  var own = Work { ..pause_in_drain.work(), queue: queue_of(["cancel", "cancel"]) }
  own.scenarios.keep("Twice", own.events(), chart_of(without_interlock))
  var fresh = copy own
  whole_wash.load_into(edit fresh)
  expect fresh.scenarios == own.scenarios and fresh.queue == whole_wash.work().queue
  expect asked_about(own, fresh).is_empty()

  own.enqueue("cancel")
  expect asked_about(own, fresh) == ["queue"]
}
