// Each experiment has to do what its story says.
import ./fixtures { run_text }
import ./replay/narration { narrate }
import ./replay/watches { report_on }

fn summaries(experiment: Experiment) -> List<Text> {
  run = run_text(experiment.chart, experiment.events)
  List.filled_by(run.steps.size, at => "{narrate(run, at).tag.name} {narrate(run, at).summary}")
}

test "only the experiment without the interlock trips a watch" {
  trips = experiments.map(experiment => {
    run = run_text(experiment.chart, experiment.events)
    experiment.work().watches.sum(watch => report_on(watch, run).trips.size)
  })

  expect trips == [1, 0, 0, 0, 0]
}

test "the interlock holds the door, and the drain can still be resumed" {
  expect summaries(pause_with_interlock).has("guard Locked: [water == 0] is false")
    and summaries(pause_with_interlock).has("ignored door_opened")
  expect summaries(pause_with_interlock).last() == "done Draining · Locked · Wet"
}

test "a resumed wash isn't heated twice" {
  expect summaries(resumed_wash).count(summary => summary == "action heater = on") == 1
  expect summaries(resumed_wash).has("enter Tumbling (remembered)")
}

test "Running loses the first pause of a spin, and gets the second" {
  expect summaries(inner_state_wins).filter(summary => summary.ends_with("Running → Paused"))
    == ["loses Running → Paused", "fire Running → Paused"]
}

test "a whole wash fills twice, and ends where it began" {
  expect summaries(whole_wash).has("ignored start")
    and summaries(whole_wash).count(summary => summary == "enter Filling") == 2
  expect summaries(whole_wash).last() == "done Idle · Open · Dry"
}
