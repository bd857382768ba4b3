// The work as a file, to hand to a colleague.
import json { Json }
import ./replay/watches { Watch }
import ./scenarios/shelves { Scenario, Shelf, max_name, max_scenarios }
import ./work { Flaw, Work, max_queue, queue_of }

const our_kind = "washer-statechart-work"

// No field has a default, so that a file which has lost one isn't taken for whole. `source` is what
// the verdicts are for, if the draft has a mistake.
data Contents {
  kind: Text,
  draft: Text,
  source: Text,
  queue: List<Text>,
  watches: List<Watch>,
  scenarios: List<Scenario>,
}

Contents is Json { is_saved = true }

pub type Problem = other_kind | damaged | many_scenarios | long_name | flawed(Flaw)

// It has all of the work but the queue's ids, which only tell its events apart on the page.
spec fn Contents.holds(self, work: Work) -> Bool {
  @kind == our_kind
    and @draft == work.draft
    and @source == work.source
    and @queue == work.queue.map(queued => queued.event)
    and @watches == work.watches
    and @scenarios == work.scenarios.all
}

// A verdict depends only on the source, the watches and the scenario, so those come back the same.
pub proof fn file_gives_back_the_work(work: Work) {
  require work.flaw() is none
  require write_file(work) returns _

  spec text = write_file(work)
  claim not (read_file(text) fails _)
  claim if read_file(text) returns opened {
    opened == Work { ..work, queue: opened.queue }
      and opened.queue.map(queued => queued.event) == work.queue.map(queued => queued.event)
  }
}

pub fn write_file(work: Work) -> Text {
  claim any contents: Contents { json.spells(result, contents) and contents.holds(work) }

  json.encode(Contents {
    kind: our_kind,
    draft: work.draft,
    source: work.source,
    queue: work.events(),
    watches: work.watches,
    scenarios: work.scenarios.all,
  })
}

pub fn read_file(text: Str) -> Work fails Problem {
  claim if succeeds { result.flaw() is none }
  claim every contents: Contents {
    every work: Work {
      if json.spells(text, contents) and contents.holds(work) and work.flaw() returns none {
        succeeds and contents.holds(result)
      }
    }
  }

  contents = json.decode_strict<Contents>(text) catch _ {
    fail if text.contains(our_kind) { Problem.damaged } else { Problem.other_kind }
  }

  contents.unpack()
}

fn Contents.unpack(self) -> Work fails Problem {
  claim if succeeds { @holds(result) and result.flaw() is none }
  claim every work: Work {
    if @holds(work) and work.flaw() returns none { succeeds }
  }

  if @kind != our_kind { fail :other_kind }
  if @scenarios.size > max_scenarios { fail :many_scenarios }
  if @scenarios.any(scenario => scenario.name.char_count() > max_name) { fail :long_name }

  work = Work {
    draft: @draft,
    source: @source,
    queue: queue_of(@queue),
    watches: @watches,
    scenarios: Shelf.of(@scenarios) else fail :damaged,
  }

  if work.flaw() is some(flaw) { fail :flawed(flaw) }
  work
}

pub fn problem_text(problem: Problem) -> Text {
  match problem {
    :other_kind => "It isn't a file that “Save to a file” made."
    :damaged | :flawed(:repeats) => "It's damaged."
    :many_scenarios => "It has more than {max_scenarios} scenarios."
    :long_name => "It has a scenario's name of more than {max_name} characters."
    :flawed(:long_queue) => "It has a queue of more than {max_queue} events."
    :flawed(:bad_chart(mistake)) => "Its chart can't run. {mistake.message}"
  }
}
