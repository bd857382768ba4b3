// The work as a file, to hand to a colleague.
import json { Json }
import ./replay/watches { Watch }
import ./scenarios/shelves { Scenario, Shelf, max_name, max_scenarios }
import ./work { Flaw, Work, max_queue, queue_of }

const our_kind = "washer-statechart-work"

// No field has a default, so that a file which has lost one isn't taken for whole. `source` is what
// the verdicts are for, if the draft has a mistake.
data Contents {
  kind: Text,
  draft: Text,
  source: Text,
  queue: List<Text>,
  watches: List<Watch>,
  scenarios: List<Scenario>,
}

Contents is Json { is_saved = true }

pub type Problem = other_kind | damaged | many_scenarios | long_name | flawed(Flaw)

pub fn write_file(work: Work) -> Text {
  json.encode(Contents {
    kind: our_kind,
    draft: work.draft,
    source: work.source,
    queue: work.events(),
    watches: work.watches,
    scenarios: work.scenarios.all,
  })
}

pub fn read_file(text: Str) -> Work fails Problem {
  claim if succeeds { result.flaw() is none }

  contents = json.decode_strict<Contents>(text) catch _ {
    fail if text.contains(our_kind) { Problem.damaged } else { Problem.other_kind }
  }

  if contents.kind != our_kind { fail :other_kind }
  if contents.scenarios.size > max_scenarios { fail :many_scenarios }
  if contents.scenarios.any(scenario => scenario.name.char_count() > max_name) { fail :long_name }

  work = Work {
    draft: contents.draft,
    source: contents.source,
    queue: queue_of(contents.queue),
    watches: contents.watches,
    scenarios: Shelf.of(contents.scenarios) else fail :damaged,
  }

  if work.flaw() is some(flaw) { fail :flawed(flaw) }
  work
}

pub fn problem_text(problem: Problem) -> Text {
  match problem {
    :other_kind => "It isn't a file that “Save to a file” made."
    :damaged | :flawed(:repeats) => "It's damaged."
    :many_scenarios => "It has more than {max_scenarios} scenarios."
    :long_name => "It has a scenario's name of more than {max_name} characters."
    :flawed(:long_queue) => "It has a queue of more than {max_queue} events."
    :flawed(:bad_chart(mistake)) => "Its chart can't run. {mistake.message}"
  }
}
