// Draws the statechart as it is at the replay's step. A click on a name or an arrow is only a short
// cut to its line in the editor, so those aren't controls for the keyboard to stop at.
import extra/zoomable { Zoomable }
import ../bench
import ../diagram/arrows { Arrow, draw_arrows, history_radius }
import ../diagram/boxes {
  Note, StateBox, lay_out, name_height, name_size, note_height, note_size, shortened,
}
import ../diagram/geometry { Rect }
import ../machine/charts { root }
import ../machine/conditions { StateId }
import ../player
import ../replay/spotlight { Spotlight, is_remembered, spotlight_at }
import ./side { edit_line }

// A smaller chart gets a margin, so that it isn't blown up to fill the frame.
const least_height = 300

live boxes = lay_out(bench.chart)
live arrows = draw_arrows(bench.chart, @boxes)
live spotlight = spotlight_at(bench.run.steps, player.at)

// The diagram is of the last text that made sense, whose lines may since have moved.
fn show_line(line: Size) { edit_line(bench.current.draft_line(line)) }

pub view Diagram() {
  live whole = @boxes[root].frame.grown(max(least_height - @boxes[root].frame.height, 0) / 2)

  <Zoomable label="Statechart" fills>
    <svg
      viewBox="{@whole.x} {@whole.y} {@whole.width} {@whole.height}"
      font-size={note_size}
      data-tag={player.narration.tag.name}
    >
      for id, box in @boxes if id != root key id { <StateShape id={id} box={box}/> }
      for arrow in @arrows key arrow.transition { <ArrowShape arrow={arrow}/> }
    </svg>
  </Zoomable>
}

view StateShape(id: StateId, box: StateBox) {
  state = bench.chart.states[id]
  frame = box.frame
  is_concurrent = bench.chart.states[state.parent].kind == :parallel

  <g
    class="state"
    data-kind={state.kind.name}
    class.concurrent={is_concurrent}
    class.active={player.step.after.active[id]}
    class.lit={@spotlight.state == id}
  >
    <rect x={frame.x} y={frame.y} width={frame.width} height={frame.height} rx="9"/>
    <text
      class="name"
      role="presentation"
      on.click={show_line(state.line)}
      x={frame.x + 10}
      y={frame.y + 20}
      font-size={name_size}
    >
      {shortened(state.name)}
    </text>
    for row, note in box.notes key row {
      baseline = frame.y + name_height + (row + 1) * note_height - 3
      <text class="note" class.lit={is_lit(note, @spotlight)} x={frame.x + 10} y={baseline}>
        {note.text}
      </text>
    }
    if id == state.parent + 1 and not is_concurrent { <InitialMark frame={frame}/> }
    if is_remembered(bench.chart, player.step.after, id) {
      <path
        class="bookmark"
        d="M {frame.right() - 20} {frame.y - 2} h 11 v 17 l -5.5 -4.5 l -5.5 4.5 Z"
        data-tip="{state.name} is remembered"
      />
    }
  </g>
}

fn is_lit(note: Note, light: Spotlight) -> Bool {
  if note.owner is :transition(id) { return light.candidate == id or light.winner == id }
  light.action == (note.owner, note.place)
}

view InitialMark(frame: Rect) {
  <g class="initial" transform="translate({frame.x} {frame.y + 10})">
    <circle cx="-13" r="3"/>
    <path d="M -13 0 H -5 V -2.5 L -1 0 L -5 2.5 V 0"/>
  </g>
}

view ArrowShape(arrow: Arrow) {
  <g
    class="arrow"
    role="presentation"
    on.click={show_line(bench.chart.transitions[arrow.transition].line)}
    class.candidate={@spotlight.candidate == arrow.transition}
    class.winner={@spotlight.winner == arrow.transition}
  >
    <path class="shaft" d={arrow.shaft()}/>
    <path class="head" d={arrow.head()}/>
    for row, line in arrow.lines key row {
      <text x={arrow.label.center().x} y={arrow.label.y + (row + 1) * note_height - 3}>{line}</text>
    }
    if arrow.history != :fresh {
      <g class="history" transform="translate({arrow.end().x} {arrow.end().y})">
        <circle r={history_radius}/>
        <text y="3.5">
          if arrow.history == :deep { "H*" } else { "H" }
        </text>
      </g>
    }
  </g>
}
