// The controls that move the replay, and the sentence about the step that it's on.
import icons { Icon }
import ../bench
import ../player { Pace }
import ../replay/narration
import ./icon_button { IconButton }

pub view Transport() {
  <section class="transport" aria-label="Replay controls">
    <div class="controls">
      <Buttons/>
      <Timeline/>
      <span class="count">"{player.at} / {player.last}"</span>
      <select aria-label="Pace" value={player.pace} on.change={player.set_pace(value)}>
        for pace in Pace.all { <option value={pace.name}>{pace.label}</option> }
      </select>
    </div>
    <Caption/>
  </section>
}

view Buttons() {
  live is_first = player.at == 0
  live is_last = player.at == player.last

  <div class="buttons">
    <IconButton
      label="Rewind an event"
      icon={icons.chevrons_left}
      disabled={@is_first}
      on.click={player.rewind_event()}
    />
    <IconButton
      label="Step back"
      icon={icons.chevron_left}
      disabled={@is_first}
      on.click={player.go_to(player.at - 1)}
    />
    <button class="primary play" on.click={player.play_or_stop()}>
      if player.is_playing {
        <Icon name={icons.square}/>"Stop"
      } else if @is_last {
        <Icon name={icons.rotate_ccw}/>"Replay"
      } else {
        <Icon name={icons.play}/>"Play"
      }
    </button>
    <IconButton
      label="Step forward"
      icon={icons.chevron_right}
      disabled={@is_last}
      on.click={player.go_to(player.at + 1)}
    />
    <IconButton
      label="Finish an event"
      icon={icons.chevrons_right}
      disabled={@is_last}
      on.click={player.finish_event()}
    />
  </div>
}

view Timeline() {
  <div class="timeline">
    <input
      type="range"
      aria-label="Step"
      min="0"
      max={player.last}
      value={Int(player.at)}
      on.input={player.go_to(value)}
    />
    <div class="marks">
      for index, stop in bench.stops key index {
        <span class="trip-mark" style.left="{F64(stop) * 100.0 / F64(player.last)}%"></span>
      }
    </div>
  </div>
}

view Caption() {
  narration = player.narration

  // A screen reader couldn't keep up with a replay, so it only hears where that stops.
  <p
    class="caption"
    data-tag={narration.tag.name}
    aria-live={if player.is_playing { "off" } else { "polite" }}
  >
    <span class="tag">{narration.tag.name}</span>
    <span class="sentence">{narration.sentence}</span>
  </p>
}
