// Every small step of the run, in order. Those that the replay hasn't reached are dimmed.
import icons { Icon }
import ../bench
import ../player
import ../replay/narration { narrate }

// How many of the coming steps to keep in sight.
const rows_ahead = 3

pub view TraceList() {
  task follow_replay {
    restart on player.at

    Window.reveal_row("trace", "{min(player.at + rows_ahead, player.last)}")
    _ = await Window.next_frame()
    Window.reveal_row("trace", "{player.at}")
  }

  <ol id="trace" aria-label="Small steps">
    for at in 0..=player.last row_height 25 { <StepRow at={at}/> }
  </ol>
}

view StepRow(at: Size) {
  live narration = narrate(bench.run, at)
  live is_current = at == player.at
  live trips = bench.stops.has(at)

  <li data-tag={@narration.tag.name} class.ahead={at > player.at} class.trips={@trips}>
    <button
      class="plain"
      aria-current={if @is_current { "step" } else { "false" }}
      tabindex={if @is_current { 0 } else { -1 }}
      on.click={player.go_to(at)}
    >
      <span class="index">{at}</span>
      <span class="tag">{@narration.tag.name}</span>
      <span class="summary">{@narration.summary}</span>
      if @trips {
        <span class="siren"><Icon name={icons.siren}/>"watch"</span>
      }
    </button>
  </li>
}
