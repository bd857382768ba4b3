// All that a designer has set up: a chart's text, and the events to feed it.

pub const max_queue = 60

// The id tells two presses of the same button apart, as they're moved about.
pub data Queued { key id: Int, event: Text }

pub data Work { source: Text, queue: List<Queued> = [] }

pub fn queue_of(events: [Text]) -> List<Queued> {
  List.filled_by(events.size, id => Queued { id, event: events[id] })
}

pub fn Work.is_queue_full(self) -> Bool { @queue.size >= max_queue }

pub fn Work.enqueue(edit self, event: Str) {
  if @is_queue_full() { return }
  id = (@queue.map(queued => queued.id).max() else 0) + 1
  @queue.push(Queued { id, event })
}
