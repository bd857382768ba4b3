// Draws the statechart.
import extra/zoomable { Zoomable }
import ../diagram/arrows { Arrow, draw_arrows, history_radius }
import ../diagram/boxes {
  StateBox, lay_out, name_height, name_size, note_height, note_size, shortened,
}
import ../diagram/geometry { Rect }
import ../machine/charts { Chart, root }
import ../machine/conditions { StateId }
import ../machine/traces { Step }

pub view Diagram(chart: Frozen<Chart>, step: Step) {
  live boxes = lay_out(chart)
  live arrows = draw_arrows(chart, @boxes)
  live whole = @boxes[root].frame

  <Zoomable label="Statechart" fills>
    <svg viewBox="0 0 {@whole.width} {@whole.height}" font-size={note_size}>
      for id in 1..@boxes.size {
        <StateShape chart={chart} id={id} box={@boxes[id]} step={step}/>
      }
      for arrow in @arrows key arrow.transition { <ArrowShape arrow={arrow}/> }
    </svg>
  </Zoomable>
}

view StateShape(chart: Frozen<Chart>, id: StateId, box: StateBox, step: Step) {
  state = chart.states[id]
  frame = box.frame
  is_concurrent = chart.states[state.parent].kind == :parallel

  <g
    class="state"
    data-kind={state.kind.name}
    class.concurrent={is_concurrent}
    class.active={step.after.active[id]}
  >
    <rect x={frame.x} y={frame.y} width={frame.width} height={frame.height} rx="9"/>
    <text class="name" x={frame.x + 10} y={frame.y + 20} font-size={name_size}>
      {shortened(state.name)}
    </text>
    for row, note in box.notes key row {
      <text class="note" x={frame.x + 10} y={frame.y + name_height + (row + 1) * note_height - 3}>
        {note.text}
      </text>
    }
    if id == state.parent + 1 and not is_concurrent { <InitialMark frame={frame}/> }
  </g>
}

view ArrowShape(arrow: Arrow) {
  <g class="arrow">
    <path class="shaft" d={arrow.shaft()}/>
    <path class="head" d={arrow.head()}/>
    for row, line in arrow.lines key row {
      <text x={arrow.label.center().x} y={arrow.label.y + (row + 1) * note_height - 3}>{line}</text>
    }
    if arrow.history != :fresh {
      <g class="history" transform="translate({arrow.end().x} {arrow.end().y})">
        <circle r={history_radius}/>
        <text y="3.5">
          if arrow.history == :deep { "H*" } else { "H" }
        </text>
      </g>
    }
  </g>
}

view InitialMark(frame: Rect) {
  <g class="initial" transform="translate({frame.x} {frame.y + 10})">
    <circle cx="-13" r="3"/>
    <path d="M -13 0 H -5 V -2.5 L -1 0 L -5 2.5 V 0"/>
  </g>
}
