// Puts verdicts and refusals into words.
import ./expectations { Difference, Value }
import ./shelves { Refusal, max_name, max_scenarios }
import ./verdicts { Failure }

fn turn_text(turn: Int, event: Text?) -> Text {
  if event is some(name) { "event {turn}, {name}" } else { "the power-on" }
}

pub fn place_text(failure: Failure) -> Text {
  "Fails at step {failure.step.with_commas()}, in {turn_text(failure.turn, failure.event)}"
}

// A sentence for each watch or difference.
pub fn reason_texts(failure: Failure) -> List<Text> {
  match failure.reason {
    :trips(watches) => watches.map(watch => "The watch “{watch}” trips.")
    :refused => ["The event is refused, since it isn't a button or a sensor."]
    :given_up => ["The run is given up, since signals keep coming."]
    :differs(differences) => differences.map(difference_text)
  }
}

fn difference_text(difference: Difference) -> Text {
  match difference {
    :missing(state) => "{state} was expected and isn't active."
    :unexpected(state) => "{state} is active and wasn't expected."
    :changed(name, expected, none) =>
      "{name} is gone, and was expected to be {value_text(expected)}."
    :changed(name, expected, some(found)) =>
      "{name} is {value_text(found)} and not {value_text(expected)}."
  }
}

fn value_text(value: Value) -> Text {
  match value {
    :number(number) => "{number}"
    :switch(is_on) => if is_on { "on" } else { "off" }
  }
}

// `events` is the queue that was to be kept or accepted.
pub fn refusal_text(refusal: Refusal, events: [Text]) -> Text {
  match refusal {
    :blank_name => "A scenario needs a name."
    :long_name => "A name can have at most {max_name} characters."
    :taken_name(name) => "There's already a scenario called “{name}”."
    :full => "There can be at most {max_scenarios} scenarios. Remove one first."
    :cannot_run(:refused(turn)) => "This run can't be kept: {turn_text(turn, events.get(turn - 1))}, is refused, since it isn't a button or a sensor."
    :cannot_run(:given_up(turn)) => "This run can't be kept: it's given up in {turn_text(turn, events.get(turn - 1))}, since signals keep coming."
  }
}
