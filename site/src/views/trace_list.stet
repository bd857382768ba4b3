// Every small step of the run, in order. Those that the replay hasn't reached are dimmed.
import icons { Icon }
import page
import ../bench
import ../player
import ../replay/narration { narrate }

// The pixels to keep in sight from the top of the current step down, so that the next few show.
const room_below = 100.0

pub view TraceList() {
  task follow_replay {
    restart on player.at

    // This scrolls only the list. On a phone, `reveal_row` would take the diagram off the screen.
    await next_draw()
    list = page.rect("#trace") else return
    lowest = max(list.height - room_below, 0.0)
    is_in_sight =
      page.rect("#trace [aria-current=step]") is some(row) and 0.0 <= row.y - list.y <= lowest
    if not is_in_sight { Window.scroll_to_row("trace", "{player.at}", -lowest) }
  }

  <ol id="trace" aria-label="Small steps">
    for at in 0..=player.last row_height 25 { <StepRow at={at}/> }
  </ol>
}

view StepRow(at: Size) {
  live narration = narrate(bench.run, at)
  live is_current = at == player.at
  live trips = bench.stops.has(at)

  <li data-tag={@narration.tag.name} class.ahead={at > player.at} class.trips={@trips}>
    <button
      class="plain"
      aria-current={if @is_current { "step" } else { "false" }}
      tabindex={if @is_current { 0 } else { -1 }}
      on.click={player.go_to(at)}
    >
      <span class="index">{at}</span>
      <span class="tag">{@narration.tag.name}</span>
      <span class="summary">{@narration.summary}</span>
      if @trips {
        <span class="siren"><Icon name={icons.siren}/>"watch"</span>
      }
    </button>
  </li>
}
