// The rule that guards a designer's work. It works out what an experiment, a file or a ready-made
// queue would replace, so that `start_over` in edits.stet can ask first.
import ./replay/watches { Watch }
import ./samples { experiments }
import ./scenarios/shelves { Scenario }
import ./work { Work }

// What a designer would lose of their own. `charts` may have the editor's text and the last good
// chart, and a queue goes as a whole.
pub data Loss {
  charts: List<Text> = [],
  queue: List<Text> = [],
  watches: List<Watch> = [],
  scenarios: List<Scenario> = [],
}

// What `work` has that `fresh` hasn't got, and that no experiment could bring back.
pub fn loss_of(work: Work, fresh: Work) -> Loss {
  kept = [fresh] + experiments.map(experiment => experiment.work())
  var loss = Loss {}
  if not kept.any(other => other.draft == work.draft) { loss.charts.push(work.draft) }
  if not kept.any(other => other.source == work.source) { loss.charts.push(work.source) }
  queues = kept.map(other => other.events()) + fresh.scenarios.all.map(scenario => scenario.events)
  if not queues.any(events => events.starts_with(work.events())) { loss.queue = work.events() }
  loss.watches = work.watches.filter(watch => not kept.any(other => watch.is_among(other.watches)))
  loss.scenarios = work.scenarios.all.filter(scenario => not fresh.scenarios.all.has(scenario))
  loss
}

// Whether someone who has agreed to this has also agreed to lose all of `other`.
pub fn Loss.covers(self, other: Loss) -> Bool {
  other.charts.all(chart => @charts.has(chart))
    and @queue.starts_with(other.queue)
    and other.watches.all(watch => watch.is_among(@watches))
    and other.scenarios.all(scenario => @scenarios.has(scenario))
}

// What a question calls them.
pub fn Loss.parts(self) -> List<Text> {
  var parts = List<Text>()
  if not @charts.is_empty() { parts.push("edited chart") }
  if not @queue.is_empty() { parts.push("queue") }
  if not @watches.is_empty() { parts.push("watches") }
  if not @scenarios.is_empty() { parts.push("scenarios") }
  parts
}

// Where a part of the work can still be had from, once `fresh` has taken its place.
spec fn still_to_hand(fresh: Work) -> [Work] {
  [fresh] + experiments.map(experiment => experiment.work())
}

// Every part of the work can still be had, unless the question named it and it was agreed to.
pub proof fn nothing_goes_unasked(work: Work, fresh: Work, agreed: Loss) {
  require agreed.covers(loss_of(work, fresh))

  spec named = agreed.parts()
  claim (named.has("edited chart") and agreed.charts.has(work.draft))
    or any other in still_to_hand(fresh) { other.draft == work.draft }
  claim (named.has("edited chart") and agreed.charts.has(work.source))
    or any other in still_to_hand(fresh) { other.source == work.source }
  claim (named.has("queue") and agreed.queue.starts_with(work.events()))
    or (any other in still_to_hand(fresh) { other.events().starts_with(work.events()) })
    or any scenario in fresh.scenarios.all { scenario.events.starts_with(work.events()) }
  claim every watch in work.watches {
    (named.has("watches") and has_either_way(agreed.watches, watch))
      or any other in still_to_hand(fresh) { has_either_way(other.watches, watch) }
  }

  claim every scenario in work.scenarios.all {
    (named.has("scenarios") and agreed.scenarios.has(scenario)) or fresh.scenarios.all.has(scenario)
  }
}

// A watch isn't lost by being switched on or off.
spec fn has_either_way(watches: [Watch], watch: Watch) -> Bool {
  watches.has(Watch { ..watch, is_on: true }) or watches.has(Watch { ..watch, is_on: false })
}

// Nothing is asked if nothing would change, and one yes is enough while the work stays as it is.
pub proof fn nothing_is_asked_in_vain(work: Work, fresh: Work) {
  claim Loss {}.covers(loss_of(work, work))
  claim loss_of(work, fresh).covers(loss_of(work, fresh))
}
