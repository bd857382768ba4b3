// Finds the cheapest way across a grid whose points each have a toll. Nothing is ever walled off,
// so there's a route however crowded the diagram is.
import ./geometry { Point, Rect, cell }

pub table Heading | dx: Int | dy: Int {
  north           | 0       | -1
  east            | 1       | 0
  south           | 0       | 1
  west            | -1      | 0
}

pub fn Heading.reversed(self) -> Heading { Heading.all[(Int(self) + 2) % 4] }

// A place where a route may begin or end, and the way that it has to be going there.
pub data Port { point: Point, heading: Heading, toll: Int = 0 }

const stride_cost = 4
const turn_cost = 16
const careful_strides = 15
const hurry_cost = 30

pub type Grid { pub readonly area: Rect, tolls: List<Int> }

pub fn Grid.new(area: Rect) -> Grid {
  Grid { area, tolls: List.filled((area.width / cell + 1) * (area.height / cell + 1), 0) }
}

fn Grid.index_of(self, point: Point) -> Int {
  point.y / cell * (@area.width / cell + 1) + point.x / cell
}

fn Grid.indexes_in(self, rect: Rect) -> List<Int> {
  var indexes = List<Int>()
  for row in max(rect.y, 0).ceil_div(cell)..=min(rect.bottom(), @area.height).floor_div(cell) {
    for column in max(rect.x, 0).ceil_div(cell)..=min(rect.right(), @area.width).floor_div(cell) {
      indexes.push(@index_of(Point { x: column * cell, y: row * cell }))
    }
  }

  indexes
}

pub fn Grid.add_toll(edit self, rect: Rect, toll: Int) {
  for index in @indexes_in(rect) { @tolls[index] += toll }
}

pub fn Grid.toll_in(self, rect: Rect) -> Int { @indexes_in(rect).sum(index => @tolls[index]) }

// A point that the search has come to. `previous` is a position in the list of those it has left.
type Visit {
  point: Point,
  heading: Heading,
  cost: Int,
  estimate: Int,
  previous: Int?,
  is_end: Bool = false,
}

fn is_sooner(a: Visit, b: Visit) -> Bool { a.estimate < b.estimate }

// Returns the route's two ends and the corners between them. This is the A* search.
pub fn Grid.route(self, starts: [Port], ends: [Port]) -> List<Point> {
  goal = bounds_of(ends)
  end_tolls = Map.of(ends, end => (@slot_of(end.point, end.heading), end.toll))
  var is_done = List.filled(@tolls.size * 4, false), done = List<Visit>(), open = Heap<Visit>()
  for start in starts {
    estimate = start.toll + cost_to_go(start.point, goal)
    open.push(
      Visit {
        point: start.point,
        heading: start.heading,
        cost: start.toll,
        estimate,
        previous: none,
      },
      is_sooner,
    )
  }

  loop {
    visit = open.pop(is_sooner) else panic("every point can be reached")
    if visit.is_end { return corners_to(visit, done) }
    slot = @slot_of(visit.point, visit.heading)
    if is_done[slot] { continue }
    is_done[slot] = true
    done.push(visit)

    if visit.previous is not none and end_tolls.get(slot) is some(toll) {
      open.push(Visit { ..visit, estimate: visit.cost + toll, is_end: true }, is_sooner)
    }

    for heading in Heading.all {
      next = @stride(visit, done.size - 1, heading, goal) else continue
      if not is_done[@slot_of(next.point, heading)] { open.push(next, is_sooner) }
    }
  }
}

fn Grid.slot_of(self, point: Point, heading: Heading) -> Int { @index_of(point) * 4 + Int(heading) }

// A route can't double back, or turn before it has left its port.
fn Grid.stride(self, from: Visit, position: Int, heading: Heading, goal: Rect) -> Visit? {
  is_turn = heading != from.heading
  if heading == from.heading.reversed() or (is_turn and from.previous is none) { return none }

  point = Point { x: from.point.x + heading.dx * cell, y: from.point.y + heading.dy * cell }
  if not @area.has(point) { return none }

  cost = from.cost + stride_cost + @tolls[@index_of(point)] + (if is_turn { turn_cost } else { 0 })
  Visit { point, heading, cost, estimate: cost + cost_to_go(point, goal), previous: position }
}

// Far from the goal this guesses high, so that a long route is found quickly, if less exactly.
fn cost_to_go(point: Point, goal: Rect) -> Int {
  nearest = Point {
    x: point.x.clamp(goal.x, goal.right()),
    y: point.y.clamp(goal.y, goal.bottom()),
  }

  strides = point.distance_to(nearest) / cell
  strides * stride_cost + max(strides - careful_strides, 0) * hurry_cost
}

fn bounds_of(ports: [Port]) -> Rect { Rect.around(ports.map(port => port.point)) }

fn corners_to(end: Visit, done: [Visit]) -> List<Point> {
  var corners: List<Point> = [end.point], visit = end
  while visit.previous is some(position) {
    if done[position].heading != visit.heading { corners.push(done[position].point) }
    visit = done[position]
  }

  corners.push(visit.point)
  corners.reversed()
}
