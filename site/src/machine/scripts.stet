// Lists the steps that a transition has to take, in order. A trace is proved to follow these
// scripts, with nothing left out and nothing added. None of this is ever run.
import ./charts { Action, Chart, Target, TransitionId, root }
import ./conditions { StateId }
import ./entering { scope_of }
import ./history { Descent, is_entered, reason_for }
import ./snapshots { Snapshot }
import ./traces { Happening, Owner }

// The steps that have to come straight after this one, which has left the machine as `now`.
pub spec fn script_after(chart: Chart, happening: Happening, now: Snapshot) -> [Happening] {
  match happening {
    :power_on => {
      descent = Descent { scope: root, target: Target { state: root }, memory: now.last_child }
      entry_script(chart, descent, root + 1)
    }
    :fire(id) => transition_script(chart, id, now)
    else => []
  }
}

pub spec fn transition_script(chart: Chart, id: TransitionId, now: Snapshot) -> [Happening] {
  opaque
  transition = chart.transitions[id]
  own_actions = action_script(transition.actions, :transition(id))
  target = transition.target else return own_actions

  scope = scope_of(chart, transition.source, target.state)
  exit_script(chart, now.active, scope, chart.states[scope].end)
    + own_actions
    + entry_script(chart, Descent { scope, target, memory: now.last_child }, scope + 1)
}

// Each active state between `scope` and `end`, last first, runs its exit actions and is then left.
pub spec fn exit_script(chart: Chart, active: [Bool], scope: StateId, end: StateId) -> [Happening] {
  require end <= chart.states.size == active.size
  decreases end

  if end <= scope + 1 { return [] }
  id = end - 1
  rest = exit_script(chart, active, scope, id)
  if not active[id] { return rest }
  action_script(chart.states[id].exit, :exit(id)) + [Happening.exit(id)] + rest
}

// Each state from `id` on that's to be entered is entered, and then runs its entry actions.
pub spec fn entry_script(chart: Chart, descent: Descent, id: StateId) -> [Happening] {
  require descent.scope < chart.states.size == descent.memory.size
  decreases chart.states.size - id

  if id >= chart.states[descent.scope].end { return [] }
  rest = entry_script(chart, descent, id + 1)
  reason =
    reason_for(chart, descent.target, id, descent.memory[chart.states[id].parent]) else return rest
  if not is_entered(chart, descent, id) { return rest }
  [Happening.enter(id, reason)] + action_script(chart.states[id].entry, :entry(id)) + rest
}

pub spec fn action_script(actions: [Action], owner: Owner) -> [Happening] {
  actions.map(action => Happening.act(action, owner))
}
