// Gives each state a box. A state's children are stacked in columns, in the order they're written.
import ../machine/charts { Chart, Kind, Transition, root }
import ../machine/conditions { StateId }
import ../machine/traces { Owner }
import ./geometry { Point, Rect, cell, round_up_to_grid, text_width }

pub const name_size = 14
pub const name_height = 24
pub const note_size = 11
pub const note_height = 13

// A line under a state's name, such as "entry / pump = on". `place` counts its owner's earlier
// lines.
pub data Note { text: Text, owner: Owner, place: Size }

// The heading is the part at the top left that has the name and the notes.
pub data StateBox { frame: Rect, heading: Rect, notes: List<Note> }

// Returns a box for each state. The root's is the whole diagram.
pub fn lay_out(chart: Chart) -> List<StateBox> {
  var boxes = List.filled_by(chart.states.size, id => bare_box(chart, id))
  for id in reverse 0..boxes.size {
    if chart.states[id].kind != :leaf { arrange_children(chart, id, edit boxes) }
  }

  // Until now, each box's place has been measured from its parent's corner.
  for id in 1..boxes.size {
    parent = boxes[chart.states[id].parent].frame
    edit box = boxes[id]
    box.frame = Rect { ..box.frame, x: box.frame.x + parent.x, y: box.frame.y + parent.y }
    box.heading = Rect { ..box.heading, x: box.frame.x, y: box.frame.y }
  }

  boxes
}

// The words beside a transition's arrow.
pub fn label_lines(transition: Transition) -> List<Text> {
  var lines: List<Text> = [transition.event]
  if transition.guard is some(guard) { lines.push("[{guard.text}]") }
  for action in transition.actions { lines.push("/ {action.text}") }
  if lines.size > max_lines { lines = lines[..max_lines - 1] + ["…"] }
  lines.map(shortened)
}

pub fn label_size(lines: [Text]) -> Rect {
  Rect { width: widest(lines), height: lines.size * note_height }
}

fn widest(lines: [Text]) -> Int { lines.map(line => text_width(line, note_size)).max() else 0 }

// These keep one wordy state or transition from swamping the picture. The trace has it in full.
const max_letters = 40
const max_lines = 6

pub fn shortened(text: Str) -> Text {
  if text.size > max_letters { "{text.first_bytes(max_letters - 1)}…" } else { text }
}

fn bare_box(chart: Chart, id: StateId) -> StateBox {
  if id == root {
    nothing = Rect { width: 0, height: 0 }
    return StateBox { frame: nothing, heading: nothing, notes: [] }
  }

  notes = notes_of(chart, id)
  name_width = text_width(shortened(chart.states[id].name), name_size + 1)
  heading = Rect {
    width: round_up_to_grid(max(name_width, widest(notes.map(note => note.text))) + 2 * cell),
    height: round_up_to_grid(name_height + notes.size * note_height + 4),
  }

  StateBox { frame: Rect { ..heading, width: max(heading.width, 9 * cell) }, heading, notes }
}

fn notes_of(chart: Chart, id: StateId) -> List<Note> {
  state = chart.states[id]
  var notes = List<Note>()
  for place, action in state.entry {
    notes.push(Note { text: "entry / {action.text}", owner: :entry(id), place })
  }

  for place, action in state.exit {
    notes.push(Note { text: "exit / {action.text}", owner: :exit(id), place })
  }

  // A transition with no target has no arrow, so it's written in its state.
  for index, transition in chart.transitions {
    if transition.source != id or transition.target is not none { continue }
    owner = Owner.transition(index)
    guard = transition.guard.map(it => " [{it.text}]") else ""
    notes.push(Note { text: "{transition.event}{guard}", owner, place: 0 })
    for at, action in transition.actions {
      notes.push(Note { text: "/ {action.text}", owner, place: at + 1 })
    }
  }

  notes.map(note => Note { ..note, text: shortened(note.text) })
}

// Places a state's children, whose sizes are known, and makes its own box fit round them.
fn arrange_children(chart: Chart, parent: StateId, edit boxes: List<StateBox>) {
  columns = columns_of(chart, parent)
  room = room_for(chart, parent, columns)
  padding = if chart.states[parent].kind == :parallel { cell } else { 2 * cell }
  margin = max(padding, room.at_border)
  top = max(boxes[parent].heading.height, margin)

  var x = padding, bottom = top
  for column in columns {
    width = max(room.column_width, column.map(id => boxes[id].frame.width).max() else 0)
    var y = top
    for id in column {
      center_children(chart, id, width, edit boxes)
      boxes[id].frame = Rect { x, y, width, height: boxes[id].frame.height }
      bottom = max(bottom, boxes[id].frame.bottom())
      y = boxes[id].frame.bottom() + room.between_rows
    }

    x += width + room.between_columns
  }

  for column in columns {
    fill_height(chart.states[parent].kind, column, bottom, edit boxes)
  }

  width = max(x - room.between_columns + padding, boxes[parent].heading.width)
  boxes[parent].frame = Rect { width, height: bottom + margin }
}

// Makes a short column reach the bottom. A parallel state's parts tile it, and a region's states
// spread out, which leaves more room for arrows.
fn fill_height(parent: Kind, column: [StateId], bottom: Int, edit boxes: List<StateBox>) {
  last = column[column.size - 1]
  slack = bottom - boxes[last].frame.bottom()
  if parent == :parallel {
    boxes[last].frame.height += slack
  } else {
    for row in 1..column.size {
      boxes[column[row]].frame.y += slack / cell * row / (column.size - 1) * cell
    }
  }
}

// Keeps a state's children in its middle as it's widened to match its column.
fn center_children(chart: Chart, parent: StateId, width: Int, edit boxes: List<StateBox>) {
  shift = (width - boxes[parent].frame.width) / (2 * cell) * cell
  for id in 0..boxes.size {
    if chart.is_child(id, parent) { boxes[id].frame.x += shift }
  }
}

fn columns_of(chart: Chart, parent: StateId) -> List<List<StateId>> {
  var columns = List<List<StateId>>()
  for id, state in chart.states {
    if not chart.is_child(id, parent) { continue }
    if state.starts_column or columns.is_empty() { columns.push([]) }
    columns[columns.size - 1].push(id)
  }

  columns
}

// The room that a state's children have to leave for the labels of the arrows between them.
type Room { between_columns: Int, between_rows: Int, at_border: Int = 0, column_width: Int = 0 }

fn room_for(chart: Chart, parent: StateId, columns: [List<StateId>]) -> Room {
  least = if chart.states[parent].kind == :parallel { cell } else { 3 * cell }
  var room = Room { between_columns: least, between_rows: least }
  for transition in chart.transitions {
    // An arrow between the parent and a state inside it meets the parent's top or its bottom.
    if joins_inside(chart, transition, parent) {
      size = label_size(label_lines(transition))
      room.at_border = max(room.at_border, round_up_to_grid(size.height + cell))
      if columns.size == 1 {
        room.column_width = max(room.column_width, round_up_to_grid(2 * (size.width + cell)))
      }
    }

    from = place_in(chart, columns, transition.source) else continue
    to = place_in(chart, columns, transition.target?.state else continue) else continue
    label = label_size(label_lines(transition))
    if from.x != to.x {
      room.between_columns = max(room.between_columns, round_up_to_grid(label.width + 3 * cell))
    } else if from.y != to.y or is_loop_on(transition, columns[from.x][from.y]) {
      room.between_rows = max(room.between_rows, round_up_to_grid(label.height + cell))

      // With no other column to spill toward, a label has to fit on each side of its arrow.
      if columns.size == 1 {
        room.column_width = max(room.column_width, round_up_to_grid(2 * (label.width + cell)))
      }
    }
  }

  room
}

fn joins_inside(chart: Chart, transition: Transition, outer: StateId) -> Bool {
  target = transition.target?.state else return false
  min(transition.source, target) == outer and chart.encloses(outer, max(transition.source, target))
}

fn is_loop_on(transition: Transition, state: StateId) -> Bool {
  transition.source == state and transition.target?.state == state
}

// The column and the row of the child that is this state, or has it inside.
fn place_in(chart: Chart, columns: [List<StateId>], state: StateId) -> Point? {
  for x, column in columns {
    if column.find_where(child => chart.covers(child, state)) is some(y) { return Point { x, y } }
  }

  none
}
