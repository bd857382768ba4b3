// Routes an arrow for each transition round the boxes, and finds a clear place for its label.
import ../machine/charts { Chart, History, TransitionId, root }
import ../machine/conditions { StateId }
import ./boxes { StateBox, label_lines, label_size }
import ./geometry { Point, Rect, cell }
import ./routes { Grid, Heading, Port }

// `corners` begins on the source's edge, and ends on the target's.
pub data Arrow {
  transition: TransitionId,
  corners: List<Point>,
  history: History,
  lines: List<Text>,
  label: Rect,
}

// What it costs to pass over each kind of thing.
const words_toll = 160
const arrow_toll = 40
const edge_toll = 20
const stranger_toll = 12
const nearness_toll = 2

pub fn draw_arrows(chart: Chart, boxes: [StateBox]) -> List<Arrow> {
  var grid = grid_of(chart, boxes), arrows = List<Arrow>()
  for id in shortest_first(chart, boxes) {
    transition = chart.transitions[id]
    target = transition.target else continue
    corners = route_between(edit grid, chart, boxes, transition.source, target.state)
    for at in 1..corners.size { grid.add_toll(Rect.around(corners[at - 1..=at]), arrow_toll) }

    lines = label_lines(transition)
    label = place_label(grid, corners, label_size(lines))
    grid.add_toll(label.grown(4), words_toll)
    for at in 1..corners.size {
      grid.add_toll(Rect.around(corners[at - 1..=at]).grown(cell), 2 * nearness_toll)
    }

    arrows.push(Arrow { transition: id, corners, history: target.history, lines, label })
  }

  arrows
}

// A short arrow has the fewest good routes, so it gets the first pick.
fn shortest_first(chart: Chart, boxes: [StateBox]) -> List<TransitionId> {
  List<TransitionId>.filled_by(chart.transitions.size, id => id).sorted_by(id => {
    transition = chart.transitions[id]
    target = transition.target?.state else transition.source
    boxes[transition.source].frame.center().distance_to(boxes[target].frame.center())
  })
}

fn grid_of(chart: Chart, boxes: [StateBox]) -> Grid {
  var grid = Grid(boxes[root].frame)
  for id, box in boxes {
    frame = box.frame
    words = if chart.states[id].kind == :leaf { frame } else { box.heading }
    grid.add_toll(words.grown(-1), words_toll)
    for side in Heading.all {
      grid.add_toll(side_of(frame, side), edge_toll)
      grid.add_toll(side_of(frame, side).grown(cell), nearness_toll)
    }

    // This keeps the dot that marks a region's first child clear.
    if id == chart.states[id].parent + 1 {
      grid.add_toll(
        Rect { x: frame.x - cell, y: frame.y + cell, width: cell, height: 0 },
        words_toll,
      )
    }
  }

  grid
}

fn side_of(frame: Rect, side: Heading) -> Rect {
  match side {
    :north => Rect { ..frame, height: 0 }
    :south => Rect { ..frame, y: frame.bottom(), height: 0 }
    :west => Rect { ..frame, width: 0 }
    :east => Rect { ..frame, x: frame.right(), width: 0 }
  }
}

fn route_between(
  edit grid: Grid,
  chart: Chart,
  boxes: [StateBox],
  source: StateId,
  target: StateId,
) -> List<Point> {
  var starts = ports_of(boxes[source].frame, points_inward: chart.encloses(source, target))
  var ends = ports_of(boxes[target].frame, points_inward: not chart.encloses(target, source))

  // An arrow back to its own state goes round one of the corners.
  if source == target {
    starts.retain(port => port.heading.dy == 0)
    ends.retain(port => port.heading.dx == 0)
  }

  // Just inside a state's sides, there's no room for a label.
  if chart.encloses(source, target) { starts.retain(port => port.heading.dx == 0) }
  if chart.encloses(target, source) { ends.retain(port => port.heading.dx == 0) }

  // An arrow that cut through a state it has nothing to do with would seem to enter it.
  var strangers = List<Rect>()
  for id, box in boxes {
    if not chart.encloses(id, source) and not chart.encloses(id, target) {
      strangers.push(box.frame.grown(-1))
    }
  }

  for frame in strangers { grid.add_toll(frame, stranger_toll) }
  corners = grid.route(starts, ends)
  for frame in strangers { grid.add_toll(frame, -stranger_toll) }
  corners
}

// The points round a box where an arrow can meet it. The middle of each side is the cheapest.
fn ports_of(frame: Rect, points_inward: Bool = false) -> List<Port> {
  Heading.all.flat_map(side => {
    edge = side_of(frame, side)
    heading = if points_inward { side.reversed() } else { side }
    points_between(Point { x: edge.x, y: edge.y }, Point { x: edge.right(), y: edge.bottom() })
      .map(point => Port { point, heading, toll: point.distance_to(edge.center()) / cell })
  })
}

fn points_between(from: Point, to: Point) -> List<Point> {
  List.filled_by(from.distance_to(to) / cell - 1, index => from.toward(to, (index + 1) * cell))
}

// Picks the clearest place beside the arrow, and among equals the nearest to the middle of a leg.
fn place_label(grid: Grid, corners: [Point], size: Rect) -> Rect {
  var places = List<(Int, Rect)>()
  for at in 1..corners.size {
    (from, to) = (corners[at - 1], corners[at])
    middle = from.toward(to, from.distance_to(to) / 2)
    for point in points_between(from, to) + [middle] {
      for label in places_beside(point, size, from.x == to.x) {
        is_on_page = grid.area.has(Point { x: label.x, y: label.y })
          and grid.area.has(Point { x: label.right(), y: label.bottom() })
        crowding = if is_on_page { grid.toll_in(label.grown(2)) } else { 1_000_000 }
        places.push((crowding + 2 * point.distance_to(middle) / cell, label))
      }
    }
  }

  (places.min_by(place => place.0) else panic("an arrow has at least one leg")).1
}

fn places_beside(point: Point, size: Rect, is_upright: Bool) -> List<Rect> {
  centered = Rect { ..size, x: point.x - size.width / 2, y: point.y - size.height / 2 }
  if is_upright {
    [Rect { ..centered, x: point.x + 5 }, Rect { ..centered, x: point.x - 5 - size.width }]
  } else {
    [Rect { ..centered, y: point.y - 3 - size.height }, Rect { ..centered, y: point.y + 3 }]
  }
}

pub const history_radius = 9

pub fn Arrow.end(self) -> Point { @corners[@corners.size - 1] }

// The point that's `distance` back from the tip, which stops short of a history's circle.
fn Arrow.behind_tip(self, distance: Int) -> Point {
  @end().toward(
    @corners[@corners.size - 2],
    distance + (if @history == :fresh { 1 } else { history_radius }),
  )
}

// The arrow's line as an SVG path, with its corners rounded.
pub fn Arrow.shaft(self) -> Text {
  var path = "M {@corners[0].x} {@corners[0].y}"
  for at in 1..@corners.size - 1 {
    corner = @corners[at]
    (before, after) = (corner.toward(@corners[at - 1], 5), corner.toward(@corners[at + 1], 5))
    path += " L {before.x} {before.y} Q {corner.x} {corner.y} {after.x} {after.y}"
  }

  end = @behind_tip(3)
  "{path} L {end.x} {end.y}"
}

pub fn Arrow.head(self) -> Text {
  (tip, base) = (@behind_tip(0), @behind_tip(7))
  (dx, dy) = if tip.x == base.x { (3, 0) } else { (0, 3) }
  "M {tip.x} {tip.y} L {base.x + dx} {base.y + dy} L {base.x - dx} {base.y - dy} Z"
}
