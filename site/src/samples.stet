// The charts and the experiments that the page comes with.
import ./replay/watches { Watch }
import ./scenarios/shelves { Scenario }
import ./work { Work, queue_of }

// This draft has a flaw on purpose: a pause unlocks the door, whatever is in the drum.
pub const first_draft: Str = embed "washer.chart"

pub const interlocked: Text = first_draft.replace("on unlock", "on unlock [water == 0]")

pub data Experiment { key title: Text, story: Text, chart: Text, events: Text }

pub const pause_in_drain = Experiment {
  title: "Pause during a drain",
  story: "Someone pauses with the drum still full, and pulls the door. Will it open? Press Play, or step through with the arrows.",
  chart: first_draft,
  events: "door_closed start drum_full timer pause door_opened",
}

pub const pause_with_interlock = Experiment {
  title: "The same, with an interlock",
  story: "Locked now has the guard [water == 0]. The pause still raises unlock, but the guard fails, and the door holds.",
  chart: interlocked,
  events: "door_closed start drum_full timer pause door_opened start",
}

pub const resumed_wash = Experiment {
  title: "Resume where it left off",
  story: "A pause leaves bookmarks on Washing and Tumbling. Start goes to Running's deep history, so the water isn't heated twice.",
  chart: interlocked,
  events: "door_closed start drum_full water_hot pause start",
}

pub const inner_state_wins = Experiment {
  title: "The inner state wins",
  story: "Spinning and Running both listen for pause. Spinning takes the first, and brakes. At the second its guard fails, so Running gets it.",
  chart: interlocked,
  events: "door_closed start drum_full timer drum_empty drum_full timer drum_empty pause pause",
}

pub const whole_wash = Experiment {
  title: "A whole wash",
  story: "A start with the door open is refused. Then comes a wash, a rinse and a spin, and the door opens on a dry floor.",
  chart: interlocked,
  events: "start door_closed start drum_full water_hot timer drum_empty drum_full water_hot timer drum_empty timer door_opened",
}

// The menu has them in this order, and a new visitor starts with the first.
pub const experiments: List<Experiment> = [
  pause_in_drain,
  pause_with_interlock,
  resumed_wash,
  inner_state_wins,
  whole_wash,
]

pub fn Experiment.work(self) -> Work {
  Work {
    draft: @chart,
    source: @chart,
    queue: queue_of(@events.words().list().map(event => "{event}")),
    watches: [Watch { text: "water > 0 and not locked" }, Watch { text: "heater and water == 0" }],
  }
}

// An experiment has no scenarios of its own, and leaves the designer's in place.
pub fn Experiment.load_into(self, edit work: Work) {
  claim identical(work.scenarios, old work.scenarios)

  work = Work { ..@work(), scenarios: work.scenarios }
}

// Which experiment has this work's chart and queue, if any has.
pub fn position_of(work: Work) -> Size? {
  experiments.find_where(
    experiment => experiment.chart == work.source and experiment.work().queue == work.queue
  )
}

// What a designer would lose of their own. `charts` may have the editor's text and the last good
// chart, and a queue goes as a whole.
pub data Loss {
  charts: List<Text> = [],
  queue: List<Text> = [],
  watches: List<Watch> = [],
  scenarios: List<Scenario> = [],
}

// What `work` has that `fresh` hasn't got, and that no experiment could bring back.
pub fn loss_of(work: Work, fresh: Work) -> Loss {
  kept = [fresh] + experiments.map(experiment => experiment.work())
  var loss = Loss {}
  if not kept.any(other => other.draft == work.draft) { loss.charts.push(work.draft) }
  if not kept.any(other => other.source == work.source) { loss.charts.push(work.source) }
  queues = kept.map(other => other.events()) + fresh.scenarios.all.map(scenario => scenario.events)
  if not queues.any(events => events.starts_with(work.events())) { loss.queue = work.events() }
  loss.watches = work.watches.filter(watch => not kept.any(other => watch.is_among(other.watches)))
  loss.scenarios = work.scenarios.all.filter(scenario => not fresh.scenarios.all.has(scenario))
  loss
}

// Whether someone who has agreed to this has also agreed to lose all of `other`.
pub fn Loss.covers(self, other: Loss) -> Bool {
  other.charts.all(chart => @charts.has(chart))
    and @queue.starts_with(other.queue)
    and other.watches.all(watch => watch.is_among(@watches))
    and other.scenarios.all(scenario => @scenarios.has(scenario))
}

// What a question calls them.
pub fn Loss.parts(self) -> List<Text> {
  var parts = List<Text>()
  if not @charts.is_empty() { parts.push("edited chart") }
  if not @queue.is_empty() { parts.push("queue") }
  if not @watches.is_empty() { parts.push("watches") }
  if not @scenarios.is_empty() { parts.push("scenarios") }
  parts
}

// Where a part of the work can still be had from, once `fresh` has taken its place.
spec fn still_to_hand(fresh: Work) -> [Work] {
  [fresh] + experiments.map(experiment => experiment.work())
}

// Every part of the work can still be had, unless the question named it and it was agreed to.
pub proof fn nothing_goes_unasked(work: Work, fresh: Work, agreed: Loss) {
  require agreed.covers(loss_of(work, fresh))

  spec named = agreed.parts()
  claim (named.has("edited chart") and agreed.charts.has(work.draft))
    or any other in still_to_hand(fresh) { other.draft == work.draft }
  claim (named.has("edited chart") and agreed.charts.has(work.source))
    or any other in still_to_hand(fresh) { other.source == work.source }
  claim (named.has("queue") and agreed.queue.starts_with(work.events()))
    or (any other in still_to_hand(fresh) { other.events().starts_with(work.events()) })
    or any scenario in fresh.scenarios.all { scenario.events.starts_with(work.events()) }
  claim every watch in work.watches {
    (named.has("watches") and has_either_way(agreed.watches, watch))
      or any other in still_to_hand(fresh) { has_either_way(other.watches, watch) }
  }

  claim every scenario in work.scenarios.all {
    (named.has("scenarios") and agreed.scenarios.has(scenario)) or fresh.scenarios.all.has(scenario)
  }
}

// A watch isn't lost by being switched on or off.
spec fn has_either_way(watches: [Watch], watch: Watch) -> Bool {
  watches.has(Watch { ..watch, is_on: true }) or watches.has(Watch { ..watch, is_on: false })
}

// Nothing is asked if nothing would change, and one yes is enough while the work stays as it is.
pub proof fn nothing_is_asked_in_vain(work: Work, fresh: Work) {
  claim Loss {}.covers(loss_of(work, work))
  claim loss_of(work, fresh).covers(loss_of(work, fresh))
}
