// All that a designer has set up: a chart's text, the events to feed it, what to watch for, and the
// scenarios to check it against.
import json { Json }
import ./language/parser { parse_chart }
import ./language/tokens { Mistake }
import ./replay/watches { Watch }
import ./scenarios/shelves { Shelf }

pub const max_queue = 60

// The id tells two presses of the same button apart, as they're moved about.
pub data Queued { key id: Int, event: Text }

// `draft` is the text as it's being typed, and `source` is the last good draft that was applied.
pub data Work {
  draft: Text,
  source: Text,
  queue: List<Queued> = [],
  watches: List<Watch> = [],
  scenarios: Shelf = Shelf(),
}

pub Work is Json

pub fn queue_of(events: [Text]) -> List<Queued> {
  List.filled_by(events.size, id => Queued { id, event: events[id] })
}

pub fn Work.events(self) -> List<Text> { @queue.map(queued => queued.event) }

pub fn Work.has_watch(self, text: Str) -> Bool { @watches.any(watch => watch.text == text) }

pub fn Work.is_queue_full(self) -> Bool { @queue.size >= max_queue }

pub fn Work.enqueue(edit self, event: Str) {
  claim identical(@scenarios, old @scenarios)

  if @is_queue_full() { return }
  id = (@queue.map(queued => queued.id).max() else 0) + 1
  @queue.push(Queued { id, event })
}

pub fn Work.switch_watch(edit self, text: Str, is_on: Bool) {
  claim identical(@scenarios, old @scenarios)
  claim @watches.size == old @watches.size and every at, watch in old @watches {
    @watches[at] == if watch.text == text { Watch { ..watch, is_on } } else { watch }
  }

  for edit watch in @watches {
    if watch.text == text { watch.is_on = is_on }
  }
}

pub fn Work.set_only_at_rest(edit self, text: Str, is_only_at_rest: Bool) {
  claim identical(self, Work { ..old self, watches: @watches })
  claim @watches.size == old @watches.size and every at, watch in old @watches {
    @watches[at] == if watch.text == text { Watch { ..watch, is_only_at_rest } } else { watch }
  }

  for edit watch in @watches {
    if watch.text == text { watch.is_only_at_rest = is_only_at_rest }
  }
}

pub fn Work.with_draft_applied(self) -> Work {
  claim identical(result.scenarios, @scenarios)

  if @draft != @source and @mistake() is none { Work { ..self, source: @draft } } else { self }
}

// Where a line of the source has got to in the draft. One that has itself been changed keeps its
// number.
pub fn Work.draft_line(self, line: Size) -> Size {
  lines = @source.lines()
  var twins_above = lines[..line - 1].count(text => text == lines[line - 1])
  for index, text in @draft.lines() {
    if text != lines[line - 1] { continue }
    if twins_above == 0 { return index + 1 }
    twins_above -= 1
  }

  line
}

pub fn Work.mistake(self) -> Mistake? {
  _ = parse_chart(@draft) catch mistake { return mistake }
  none
}

pub type Flaw = bad_chart(Mistake) | long_queue | repeats

// Why the page couldn't have made this work, if it couldn't.
pub fn Work.flaw(self) -> Flaw? {
  _ = parse_chart(@source) catch mistake { return :bad_chart(mistake) }
  if @queue.size > max_queue or @scenarios.all.any(scenario => scenario.events.size > max_queue) {
    return :long_queue
  }

  has_repeats = Set.of(@queue.map(queued => queued.id)).size < @queue.size
    or Set.of(@watches.map(watch => watch.text)).size < @watches.size
  if has_repeats { :repeats } else { none }
}

// Saved text may have been written by hand, so it's only taken if the page could have made it.
pub fn read_saved(text: Str) -> Work? {
  work = try json.try_decode<Work>(text)
  if work.flaw() is none { work } else { none }
}
