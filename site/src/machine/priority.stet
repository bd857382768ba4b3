// Decides which transitions an event takes. An inner state's enabled transition wins over those of
// the states round it, and among one state's own, the first that's written wins.
import ./charts { Chart, TransitionId }
import ./conditions { Number }

// What comes of weighing one transition against an event.
pub type Ruling =
  | unconcerned  // It's for another event, or its state isn't active.
  | chosen
  | guard_failed
  | outranked(winner: TransitionId)

// An event, and what's true as it arrives.
pub data Offer { event: Text, active: List<Bool>, values: List<Number> }

pub spec fn is_enabled(chart: Chart, offer: Offer, id: Int) -> Bool {
  transition = chart.transitions[id]
  transition.event == offer.event
    and offer.active[transition.source]
    and if transition.guard is some(guard) {
      guard.condition.is_met(offer.active, offer.values)
    } else {
      true
    }
}

spec fn has_priority(chart: Chart, first: Int, second: Int) -> Bool {
  (inner, outer) = (chart.transitions[first].source, chart.transitions[second].source)
  chart.encloses(outer, inner) or (inner == outer and first < second)
}

pub spec fn wins(chart: Chart, offer: Offer, id: Int) -> Bool {
  opaque
  is_enabled(chart, offer, id) and every rival in 0..chart.transitions.size {
    not (has_priority(chart, rival, id) and is_enabled(chart, offer, rival))
  }
}

// A transition that's outranked loses to the first winner that has priority over it.
pub spec fn ruling_on(chart: Chart, offer: Offer, id: TransitionId) -> Ruling {
  opaque

  require id < chart.transitions.size and offer.active.size == chart.states.size
  claim if result == :chosen { is_enabled(chart, offer, id) }
  claim if result == :guard_failed {
    chart.transitions[id].guard is not none and not is_enabled(chart, offer, id)
  }

  transition = chart.transitions[id]
  if transition.event != offer.event or not offer.active[transition.source] { return :unconcerned }
  if outranker(chart, offer, id, 0) is some(winner) { return :outranked(winner) }
  if is_enabled(chart, offer, id) { :chosen } else { :guard_failed }
}

spec fn outranker(
  chart: Chart,
  offer: Offer,
  id: TransitionId,
  rival: TransitionId,
) -> TransitionId? {
  require id < chart.transitions.size and offer.active.size == chart.states.size
  decreases id - rival

  if rival >= id { return none }
  if has_priority(chart, rival, id) and wins(chart, offer, rival) { return rival }
  outranker(chart, offer, id, rival + 1)
}

// Some transition is chosen whenever one is enabled.
pub spec fn are_rulings(chart: Chart, offer: Offer, rulings: [Ruling]) -> Bool {
  rulings.size == chart.transitions.size
    and (every id in 0..rulings.size { rulings[id] == ruling_on(chart, offer, id) })
    and rulings.has(:chosen) == any id in 0..rulings.size { is_enabled(chart, offer, id) }
}

spec fn winner_of(rulings: [Ruling], id: Int) -> Int {
  if rulings[id] is :outranked(winner) { winner } else { id }
}

// Returns a ruling for each of the chart's transitions.
pub fn weigh(chart: Chart, offer: Offer) -> List<Ruling> {
  require offer.active.size == chart.states.size
  claim result.size == chart.transitions.size
  claim every id in 0..result.size { (result[id] == :chosen) == wins(chart, offer, id) }
  claim are_rulings(chart, offer, result)

  var rulings = List<Ruling>()
  for id in 0..chart.transitions.size {
    // A ruling never has to be taken back, since nothing that comes later can outrank it.
    invariant rulings.size == id
      and every done in 0..id { (rulings[done] == :chosen) == wins(chart, offer, done) }

    invariant every done in 0..id { rulings[done] == ruling_on(chart, offer, done) }

    // Each enabled transition has a chosen one in its own state, or in a state inside that.
    invariant every done in 0..id {
      if is_enabled(chart, offer, done) {
        winner = winner_of(rulings, done)
        0 <= winner <= done
          and rulings[winner] == :chosen
          and chart.covers(chart.transitions[done].source, chart.transitions[winner].source)
      }
    }

    rulings.push(weigh_next(chart, offer, rulings))
  }

  rulings
}

// A chart lists a transition after all that could outrank it, so the earlier rulings are enough.
fn weigh_next(chart: Chart, offer: Offer, earlier: [Ruling]) -> Ruling {
  proved require earlier.size < chart.transitions.size and offer.active.size == chart.states.size
  proved require every id, ruling in earlier { (ruling == :chosen) == wins(chart, offer, id) }
  claim result == ruling_on(chart, offer, earlier.size)

  transition = chart.transitions[earlier.size]
  if transition.event != offer.event or not offer.active[transition.source] { return :unconcerned }

  for rival, ruling in earlier {
    invariant outranker(chart, offer, earlier.size, rival)
      == outranker(chart, offer, earlier.size, 0)

    if ruling == :chosen and chart.covers(transition.source, chart.transitions[rival].source) {
      return :outranked(rival)
    }
  }

  guard = transition.guard else return :chosen
  if guard.condition.holds(offer.active, offer.values) { :chosen } else { :guard_failed }
}
