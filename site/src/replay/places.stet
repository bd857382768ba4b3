// Finds places in a run for the replay to go to.
import ../machine/charts { TransitionId }
import ../machine/traces { Step, Trace }

// The last step of a turn, or of the run if it doesn't get that far.
pub fn end_of_turn(steps: [Step], turn: Int) -> Size {
  steps.find_last_where(step => step.turn <= turn) else 0
}

// The next step at which an event finishes, or else the run's last.
pub fn next_rest(steps: [Step], at: Size) -> Size {
  for place in at + 1..steps.size {
    if steps[place].happening is :finish { return place }
  }

  steps.size - 1
}

// The previous step at which an event finished, or else the run's first.
pub fn previous_rest(steps: [Step], at: Size) -> Size {
  steps[..at].find_last_where(step => step.happening is :finish) else 0
}

// The transition that a step is part of, if it's part of one.
pub fn firing_at(steps: [Step], at: Size) -> TransitionId? {
  cause = try steps[..at + 1].last_where(
    step => step.happening is not :exit(_) | :act(_, _) | :enter(_, _)
  )
  if cause.happening is :fire(id) { id } else { none }
}

// Where a replay that was at `at` belongs in a changed run. It stays put if all that led up to it
// is the same, and otherwise goes back to the end of the last event that both runs had finished.
pub fn carried_over(before: Trace, at: Size, after: Trace) -> Size {
  (seen, coming) = (arrivals(before.steps[..at + 1]), arrivals(after.steps))
  var shared = 0
  while shared < seen.size and coming.get(shared) == seen[shared] { shared += 1 }
  if shared == seen.size and before.chart == after.chart { return at }

  finished = if before.steps[at].happening is :finish { seen.size } else { seen.size - 1 }
  end_of_turn(after.steps, finished.clamp(0, shared))
}

fn arrivals(steps: [Step]) -> List<Text> {
  steps.filter_map(step => if step.happening is :arrive(event) { some(event) } else { none })
}
