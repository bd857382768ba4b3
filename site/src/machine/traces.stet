// A trace is the record of a run, one small step after another. The machine can only change by
// having a step recorded, and `record` only takes a step that's proved to keep the rules.
import ./charts { Action, Chart, TransitionId, root }
import ./conditions { StateId, max_number }
import ./priority { Offer, wins }
import ./scripts { action_script, script_after }
import ./snapshots { Snapshot, has_active_child, has_no_gaps, has_room, is_sound, is_switched_off }

// Signals can raise one another for ever, so the run is given up if one event takes this many steps
// and still has signals waiting.
pub const max_steps_per_event = 1000

pub type Owner = entry(StateId) | exit(StateId) | transition(TransitionId)

// Why a state was entered.
pub type EntryReason = target | on_the_way | first_child | remembered | parallel

pub type Happening =
  | power_on
  | arrive(Text)
  // The event that has arrived isn't a button or a sensor, so no state hears of it.
  | refuse(Text)
  | take_signal(Text)
  | test_guard(TransitionId, passed: Bool)
  | outrank(loser: TransitionId, winner: TransitionId)
  | ignore(Text)
  | fire(TransitionId)
  | preempt(loser: TransitionId, winner: TransitionId)
  | exit(StateId)
  | act(Action, Owner)
  | enter(StateId, EntryReason)
  | finish
  | give_up

pub data Step {
  happening: Happening,
  after: Snapshot,
  // This counts the events that have arrived from the queue, so it's 0 while the power comes on.
  turn: Int,
  // This counts the turn's steps, up to and including this one.
  count: Int,
  // The steps that have to come next, in order.
  due: ProofOnly<List<Happening>>,
}

pub type Trace {
  pub readonly chart: Frozen<Chart>,
  pub readonly steps: List<Step>,
  pub readonly now: Snapshot,
  // The latest event or signal, with what was true as it came.
  pub readonly offer: Offer,
}
  claim @steps.size > 0 and @now == @steps[@steps.size - 1].after
  claim @offer.active.size == @chart.states.size
  claim every step in @steps { is_sound(@chart, step.after) }
  // With the line above, this gives every active region exactly one active child after each event.
  claim every step in @steps {
    if step.happening is :finish {
      has_no_gaps(@chart, step.after.active) and step.due.is_empty()
    }
  }
  claim every step in @steps {
    if step.happening is :power_on {
      is_switched_off(@chart, step.after)
        and step.turn == 0
        and step.count == 1
        and step.due == script_after(@chart, :power_on, step.after)
    }
  }
  claim is_chain(@chart, @steps)

// The latest steps are these actions, in order.
pub spec fn has_just_run(steps: [Step], actions: [Action], owner: Owner) -> Bool {
  actions.size <= steps.size and every at, action in actions {
    steps[steps.size - actions.size + at].happening == :act(action, owner)
  }
}

pub spec fn is_chain(chart: Chart, steps: [Step]) -> Bool {
  opaque
  every at in 1..steps.size { follows(chart, steps[at - 1], steps[at]) }
}

pub spec fn follows(chart: Chart, last: Step, next: Step) -> Bool {
  may_follow(chart, last, next.happening)
    and is_due(last.due, next.happening)
    and next.due == script_after(chart, next.happening, next.after) + after_first(last.due)
    and does_as_it_says(last.after, next)
    and acts_as_it_says(last.after, next)
    and remembers_entry(chart, last.after, next)
    and if next.happening is :arrive(_) {
      next.turn == last.turn + 1 and next.count == 1
    } else {
      next.turn == last.turn and next.count == last.count + 1
    }
}

// The events that have come from the queue, in order.
pub spec fn arrivals(steps: [Step]) -> [Text] {
  opaque
  steps.flat_map(step => if step.happening is :arrive(event) { [event] } else { [] })
}

// A run only moves on from an event or a signal once nothing is due. Any other step is the next
// due.
pub spec fn is_due(due: [Happening], next: Happening) -> Bool {
  if next is :arrive(_) | :take_signal(_) | :finish | :give_up {
    due.is_empty()
  } else {
    due.first() == next
  }
}

spec fn after_first(due: [Happening]) -> [Happening] { due[min(due.size, 1)..] }

pub spec fn may_follow(chart: Chart, last: Step, next: Happening) -> Bool {
  active = last.after.active
  if last.happening is :give_up { return false }

  // An event only arrives once the last has finished, and nothing else happens between the two.
  (next is :arrive(_)) == (last.happening is :finish) and match next {
    // No transition fires from a state that has been left.
    :fire(id) => id < chart.transitions.size and active[chart.transitions[id].source]

    // Exits run from the inside out.
    :exit(id) => root < id < active.size and active[id] and not has_active_child(chart, active, id)

    // Entries run from the outside in.
    :enter(id, _) => root < id < active.size
      and not active[id]
      and has_room(chart, active, chart.states[id].parent)

    // An event isn't finished until every signal that it raised has had its turn, in order.
    :finish => has_no_gaps(chart, active) and last.after.signals.is_empty()
    :take_signal(event) => last.after.signals.first() == event and last.count < max_steps_per_event
    :give_up => not last.after.signals.is_empty() and last.count >= max_steps_per_event
    :power_on => false
    else => true
  }
}

// No state is left or entered without a step that says so.
spec fn does_as_it_says(before: Snapshot, step: Step) -> Bool {
  every id, is_active in step.after.active {
    is_active == match step.happening {
      :exit(left) => before.active[id] and id != left
      :enter(entered, _) => before.active[id] or id == entered
      else => before.active[id]
    }
  }
}

// A variable only changes, and a signal is only raised, by an action that says so. A signal waits
// until it's taken.
spec fn acts_as_it_says(before: Snapshot, step: Step) -> Bool {
  opaque
  (values, signals) = (step.after.values, step.after.signals)
  match step.happening {
    :act(Action { effect: :assign(variable, sum), .. }, _) => signals == before.signals
      and values.size == before.values.size
      and every id, value in values {
        value
          == if id == variable {
            sum.worth(before.values).clamp(-max_number, max_number)
          } else {
            before.values[id]
          }
      }
    :act(Action { effect: :raise(event), .. }, _) =>
      values == before.values and signals == before.signals + [event]
    :take_signal(event) => values == before.values and [event] + signals == before.signals
    else => values == before.values and signals == before.signals
  }
}

// A region remembers the child that was entered last, and nothing else changes what it remembers.
// A parallel state only notes its first part, so that restarting another makes no new situation.
spec fn remembers_entry(chart: Chart, before: Snapshot, step: Step) -> Bool {
  every id, last in step.after.last_child {
    if step.happening is :enter(child, _) and chart.is_child(child, id) {
      last == if chart.states[id].kind == :parallel { id + 1 } else { child }
    } else {
      last == before.last_child[id]
    }
  }
}

pub fn Trace.new(take chart: Frozen<Chart>) -> Trace {
  now = Snapshot.switched_off(chart)
  spec due = script_after(chart, :power_on, now)
  offer = Offer { event: "", active: now.active, values: now.values }
  Trace {
    chart,
    steps: [Step { happening: :power_on, after: now, turn: 0, count: 1, due: proof_only(due) }],
    now,
    offer,
  }
}

pub fn Trace.last(self) -> read Step { @steps[@steps.size - 1] }

pub spec fn Trace.due(self) -> [Happening] { @last().due }

// The same machine, with only its latest step on record.
pub fn Trace.without_past(self) -> Trace {
  Trace { chart: @chart, steps: [@last()], now: @now, offer: @offer }
}

// Whether the machine is waiting for its next event.
pub fn Trace.is_at_rest(self) -> Bool { @last().happening is :finish }

pub spec fn Trace.is_under_way(self) -> Bool { @last().happening is not :finish | :give_up }

// Its record goes back to when the power came on. One that `without_past` has cut short doesn't.
pub spec fn Trace.is_from_power_on(self) -> Bool { @steps[0].happening is :power_on }

// It has every step from the power-on to a rest, or to where it's given up.
pub spec fn Trace.is_whole(self) -> Bool { @is_from_power_on() and not @is_under_way() }

pub fn Trace.record(edit self, take happening: Happening) {
  proved require may_follow(@chart, @last(), happening) and is_due(@due(), happening)
  proved require if happening is :fire(id) {
    id < @chart.transitions.size and wins(@chart, @offer, id)
  }

  // Whatever the scripts say, no state is left or entered without all of its own actions.
  proved require if happening is :exit(id) {
    has_just_run(@steps, @chart.states[id].exit, :exit(id))
  }

  proved require if happening is :enter(id, _) {
    action_script(@chart.states[id].entry, :entry(id)).is_prefix_of(after_first(@due()))
  }

  claim identical(@chart, old @chart) and identical(@last().happening, happening)
  claim identical(@steps, old @steps + [@last()])
  claim if happening is :arrive(event) {
    @last().turn == old @last().turn + 1 and arrivals(@steps) == arrivals(old @steps) + [event]
  } else {
    @last().turn == old @last().turn and arrivals(@steps) == arrivals(old @steps)
  }

  claim @due() == script_after(@chart, happening, @now) + after_first(old @due())
  claim does_as_it_says(old @now, @last()) and remembers_entry(@chart, old @now, @last())
  claim if happening is :arrive(event) | :take_signal(event) {
    @offer == Offer { event, active: @now.active, values: @now.values }
  } else {
    identical(@offer, old @offer)
  }

  var turn = @last().turn, count = @last().count + 1
  match happening {
    :arrive(_) => (turn, count) = (turn + 1, 1)
    :take_signal(_) => _ = @now.signals.remove(0)
    :act(action, _) => @now.apply(action.effect)
    :exit(id) => @now.active[id] = false
    :enter(id, _) => {
      @now.active[id] = true
      parent = @chart.states[id].parent
      @now.last_child[parent] = if @chart.states[parent].kind == :parallel {
        parent + 1
      } else {
        id
      }
    }
    else => {}
  }

  if happening is :arrive(event) | :take_signal(event) {
    @offer = Offer { event, active: @now.active, values: @now.values }
  }

  spec due = script_after(@chart, happening, @now) + after_first(old @due())
  @steps.push(Step { happening, after: @now, turn, count, due: proof_only(due) })
}
