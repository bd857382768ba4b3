// Picks out the parts of the diagram that a step is about.
import ../machine/charts { Chart, TransitionId }
import ../machine/conditions { StateId }
import ../machine/snapshots { Snapshot }
import ../machine/traces { Owner, Step }
import ./places { firing_at }

pub data Spotlight {
  // The state that's being left or entered, or whose action is running.
  state: StateId? = none,
  // The transition that's being weighed, or that has lost.
  candidate: TransitionId? = none,
  // The transition that has won, or is under way.
  winner: TransitionId? = none,
  // Whose action is running, and how many of theirs come before it.
  action: (Owner, Size)? = none,
}

pub fn spotlight_at(steps: [Step], at: Size) -> Spotlight {
  winner = firing_at(steps, at)
  match steps[at].happening {
    :test_guard(id, _) => Spotlight { candidate: id }
    :outrank(loser, by) | :preempt(loser, by) => Spotlight { candidate: loser, winner: by }
    :exit(state) | :enter(state, _) => Spotlight { state, winner }
    :act(_, owner) => {
      state: StateId? = if owner is :entry(id) | :exit(id) { id } else { none }
      cause = steps[..at].find_last_where(
        step => not (step.happening is :act(_, other) and other == owner)
      ) else panic("a run begins with the power coming on")
      Spotlight { state, winner, action: (owner, at - cause - 1) }
    }
    else => Spotlight { winner }
  }
}

// Whether a state isn't active, but a transition to some state's history would bring it back.
pub fn is_remembered(chart: Chart, now: Snapshot, id: StateId) -> Bool {
  chart.transitions.any(transition => {
    target = transition.target else return false
    is_in_reach = match target.history {
      :fresh => false
      :shallow => chart.is_child(id, target.state)
      :deep => chart.encloses(target.state, id)
    }

    is_in_reach and not now.active[target.state] and was_last_active(chart, now, id, target.state)
  })
}

fn was_last_active(chart: Chart, now: Snapshot, id: StateId, outer: StateId) -> Bool {
  if id == outer { return true }
  parent = chart.states[id].parent
  last = now.last_child[parent] else return false
  (last == id or chart.states[parent].kind == :parallel)
    and was_last_active(chart, now, parent, outer)
}
