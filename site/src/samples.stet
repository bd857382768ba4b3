// The charts and the experiments that the page comes with.
import ./replay/watches { Watch }
import ./work { Work, queue_of }

// This chart has a flaw on purpose: a pause unlocks the door, whatever is in the drum.
pub const without_interlock: Str = embed "washer.chart"

pub const interlocked: Text = without_interlock.replace("on unlock", "on unlock [water == 0]")

pub data Experiment { key title: Text, story: Text, chart: Text, events: Text }

pub const pause_in_drain = Experiment {
  title: "Pause during a drain",
  story: "Someone pauses with the drum still full, and pulls the door. Will it open? Press Play, or step through with the arrows.",
  chart: without_interlock,
  events: "door_closed start drum_full timer pause door_opened",
}

pub const pause_with_interlock = Experiment {
  title: "The same, with an interlock",
  story: "Locked now has the guard [water == 0]. The pause still raises unlock, but the guard fails, and the door holds.",
  chart: interlocked,
  events: "door_closed start drum_full timer pause door_opened start",
}

pub const resumed_wash = Experiment {
  title: "Resume where it left off",
  story: "A pause leaves bookmarks on Washing and Tumbling. Start goes to Running's deep history, so the water isn't heated twice.",
  chart: interlocked,
  events: "door_closed start drum_full water_hot pause start",
}

pub const inner_state_wins = Experiment {
  title: "The inner state wins",
  story: "Spinning and Running both listen for pause. Spinning takes the first, and brakes. At the second its guard fails, so Running gets it.",
  chart: interlocked,
  events: "door_closed start drum_full timer drum_empty drum_full timer drum_empty pause pause",
}

pub const whole_wash = Experiment {
  title: "A whole wash",
  story: "A start with the door open is refused. Then comes a wash, a rinse and a spin, and the door opens on a dry floor.",
  chart: interlocked,
  events: "start door_closed start drum_full water_hot timer drum_empty drum_full water_hot timer drum_empty timer door_opened",
}

// The menu has them in this order, and a new visitor starts with the first.
pub const experiments: List<Experiment> = [
  pause_in_drain,
  pause_with_interlock,
  resumed_wash,
  inner_state_wins,
  whole_wash,
]

pub fn Experiment.work(self) -> Work {
  Work {
    draft: @chart,
    source: @chart,
    queue: queue_of(@events.words().list().map(event => "{event}")),
    watches: [Watch { text: "water > 0 and not locked" }, Watch { text: "heater and water == 0" }],
  }
}

// An experiment has no scenarios of its own, and leaves the designer's in place.
pub fn Experiment.load_into(self, edit work: Work) {
  claim identical(work.scenarios, old work.scenarios)

  work = Work { ..@work(), scenarios: work.scenarios }
}

// Which experiment has this work's chart and queue, if any has.
pub fn position_of(work: Work) -> Size? {
  experiments.find_where(
    experiment => experiment.chart == work.source and experiment.work().queue == work.queue
  )
}
