// The buttons that queue events, and the queue itself.
import icons { Icon }
import page
import extra/sortable { Sortable }
import ../bench
import ../edits
import ../machine/charts { Origin }
import ../player
import ../work { Queued, max_queue }

pub view Events() {
  <section class="events" aria-label="Events">
    <EventButtons title="Buttons" origin={:button}/>
    <EventButtons title="Sensors" origin={:sensor}/>
    <Queue/>
  </section>
}

action press(event: Text) {
  restart if running

  edits.press(event)
  await reveal_event(bench.current.queue.size)
}

// Scrolls the queue, and nothing round it, to the row that has an event.
fn reveal_event(turn: Int) {
  await next_draw()
  list = page.rect("#belt ul") else return
  item = page.rect("#belt li:nth-child({turn})") else return
  Window.scroll("belt", 0, (item.y - list.y).to_int() else 0)
}

view EventButtons(title: Str, origin: Origin) {
  if not bench.chart.events.any(known => known.origin == origin) { return }

  <div class="keys" role="group" aria-label={title} data-origin={origin.name}>
    <h2>{title}</h2>
    for known in bench.chart.events if known.origin == origin key known.name {
      <button
        class="small"
        aria-label="Queue {known.name}"
        disabled={bench.current.is_queue_full()}
        on.click={press(known.name)}
      >
        {known.name}
      </button>
    }
  </div>
}

view Queue() {
  live queue = bench.current.queue
  live begun = player.step.turn

  task follow_replay {
    restart on @begun

    await reveal_event(max(@begun, 1))
  }

  fn keep_first(count: Int) { edits.change(work => work.queue.truncate(count)) }

  <div class="queue">
    <header>
      <h2>"Queue"</h2>
      <span class="hint">
        if not player.step.after.signals.is_empty() {
          "Signals go first: " <strong>{player.step.after.signals.join(", ")}</strong>
        } else if bench.current.is_queue_full() {
          "It's full, at {max_queue} events."
        } else if @queue.size > 1 {
          "Drag to reorder."
        }
      </span>
      <button class="ghost small" disabled={@begun >= @queue.size} on.click={keep_first(@begun)}>
        "Drop the rest"
      </button>
      <button class="ghost small" disabled={@queue.is_empty()} on.click={keep_first(0)}>
        "Clear"
      </button>
    </header>
    <div id="belt" class="belt" tabindex="-1">
      if @queue.is_empty() {
        <p>"Nothing is queued. Press a button or a sensor above, and the machine runs it."</p>
      }
      <Sortable
        items={@queue}
        id={queued => queued.id}
        name={queued => queued.event}
        label="Queued events"
        flow={:across}
        on.move={edits.change(work => value.apply(edit work.queue, queued => queued.id))}
      >
        view row(queued) { <QueuedEvent queued={queued}/> }
      </Sortable>
    </div>
  </div>
}

view QueuedEvent(queued: Queued) {
  live turn = (bench.current.queue.find(queued) else 0) + 1
  live is_running = @turn == player.step.turn and player.step.happening is not :finish

  // An edit to the chart can leave an event in the queue that's no longer a button or a sensor.
  live origin = bench.chart.events.first_where(known => known.name == queued.event)?.origin

  <span class="queued" class.begun={@turn <= player.step.turn} class.running={@is_running}>
    <span class="event">
      {queued.event}
      if @origin is none { <em>" (not in the chart)"</em> }
      if @origin == :signal { <em>" (now a signal)"</em> }
    </span>
    <button
      class="plain"
      aria-label="Remove event {@turn}, {queued.event}"
      on.click={edits.change(work => work.queue.retain(other => other.id != queued.id))}
    >
      <Icon name={icons.x}/>
    </button>
  </span>
}
