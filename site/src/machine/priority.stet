// Decides which transitions an event takes. An inner state's enabled transition wins over those of
// the states round it, and among one state's own, the first that's written wins.
import ./charts { Chart, TransitionId }
import ./conditions { Number }

pub type Verdict =
  | unconcerned  // It's for another event, or its state isn't active.
  | chosen
  | guard_failed
  | outranked(winner: TransitionId)

// An event, and what's true as it arrives.
pub data Offer { event: Text, active: List<Bool>, values: List<Number> }

pub spec fn is_enabled(chart: Chart, offer: Offer, id: Int) -> Bool {
  transition = chart.transitions[id]
  transition.event == offer.event
    and offer.active[transition.source]
    and if transition.guard is some(guard) {
      guard.condition.is_met(offer.active, offer.values)
    } else {
      true
    }
}

spec fn has_priority(chart: Chart, first: Int, second: Int) -> Bool {
  (inner, outer) = (chart.transitions[first].source, chart.transitions[second].source)
  chart.encloses(outer, inner) or (inner == outer and first < second)
}

pub spec fn wins(chart: Chart, offer: Offer, id: Int) -> Bool {
  opaque
  is_enabled(chart, offer, id) and every rival in 0..chart.transitions.size {
    not (has_priority(chart, rival, id) and is_enabled(chart, offer, rival))
  }
}

// A transition that's outranked loses to the first winner that has priority over it.
pub spec fn verdict_on(chart: Chart, offer: Offer, id: TransitionId) -> Verdict {
  opaque

  require id < chart.transitions.size and offer.active.size == chart.states.size
  claim if result == :chosen { is_enabled(chart, offer, id) }
  claim if result == :guard_failed {
    chart.transitions[id].guard is not none and not is_enabled(chart, offer, id)
  }

  transition = chart.transitions[id]
  if transition.event != offer.event or not offer.active[transition.source] { return :unconcerned }
  if outranker(chart, offer, id, 0) is some(winner) { return :outranked(winner) }
  if is_enabled(chart, offer, id) { :chosen } else { :guard_failed }
}

spec fn outranker(
  chart: Chart,
  offer: Offer,
  id: TransitionId,
  rival: TransitionId,
) -> TransitionId? {
  require id < chart.transitions.size and offer.active.size == chart.states.size
  decreases id - rival

  if rival >= id { return none }
  if has_priority(chart, rival, id) and wins(chart, offer, rival) { return rival }
  outranker(chart, offer, id, rival + 1)
}

// Some transition is chosen whenever one is enabled.
pub spec fn are_verdicts(chart: Chart, offer: Offer, verdicts: [Verdict]) -> Bool {
  verdicts.size == chart.transitions.size
    and (every id in 0..verdicts.size { verdicts[id] == verdict_on(chart, offer, id) })
    and verdicts.has(:chosen) == any id in 0..verdicts.size { is_enabled(chart, offer, id) }
}

spec fn winner_of(verdicts: [Verdict], id: Int) -> Int {
  if verdicts[id] is :outranked(winner) { winner } else { id }
}

// Returns a verdict for each of the chart's transitions.
pub fn judge(chart: Chart, offer: Offer) -> List<Verdict> {
  require offer.active.size == chart.states.size
  claim result.size == chart.transitions.size
  claim every id in 0..result.size { (result[id] == :chosen) == wins(chart, offer, id) }
  claim are_verdicts(chart, offer, result)

  var verdicts = List<Verdict>()
  for id in 0..chart.transitions.size {
    // A verdict never has to be taken back, since nothing that comes later can outrank it.
    invariant verdicts.size == id
      and every done in 0..id { (verdicts[done] == :chosen) == wins(chart, offer, done) }

    invariant every done in 0..id { verdicts[done] == verdict_on(chart, offer, done) }

    // Each enabled transition has a chosen one in its own state, or in a state inside that.
    invariant every done in 0..id {
      if is_enabled(chart, offer, done) {
        winner = winner_of(verdicts, done)
        0 <= winner <= done
          and verdicts[winner] == :chosen
          and chart.covers(chart.transitions[done].source, chart.transitions[winner].source)
      }
    }

    verdicts.push(judge_next(chart, offer, verdicts))
  }

  verdicts
}

// A chart lists a transition after all that could outrank it, so the earlier verdicts are enough.
fn judge_next(chart: Chart, offer: Offer, earlier: [Verdict]) -> Verdict {
  proved require earlier.size < chart.transitions.size and offer.active.size == chart.states.size
  proved require every id, verdict in earlier { (verdict == :chosen) == wins(chart, offer, id) }
  claim result == verdict_on(chart, offer, earlier.size)

  transition = chart.transitions[earlier.size]
  if transition.event != offer.event or not offer.active[transition.source] { return :unconcerned }

  for rival, verdict in earlier {
    invariant outranker(chart, offer, earlier.size, rival)
      == outranker(chart, offer, earlier.size, 0)

    if verdict == :chosen and chart.covers(transition.source, chart.transitions[rival].source) {
      return :outranked(rival)
    }
  }

  guard = transition.guard else return :chosen
  if guard.condition.holds(offer.active, offer.values) { :chosen } else { :guard_failed }
}
