// Points and rectangles, in the diagram's own units.

// Every box's edges and every arrow's corners lie on a grid with this spacing.
pub const cell = 10

pub data Point { x: Int, y: Int }
pub data Rect { x: Int = 0, y: Int = 0, width: Int, height: Int }

pub fn Rect.around(points: [Point]) -> Rect {
  (xs, ys) = (points.map(point => point.x).sorted(), points.map(point => point.y).sorted())
  Rect { x: xs[0], y: ys[0], width: xs[xs.size - 1] - xs[0], height: ys[ys.size - 1] - ys[0] }
}

pub fn Rect.right(self) -> Int { @x + @width }
pub fn Rect.bottom(self) -> Int { @y + @height }
pub fn Rect.center(self) -> Point { Point { x: @x + @width / 2, y: @y + @height / 2 } }

pub fn Rect.grown(self, margin: Int) -> Rect {
  Rect { x: @x - margin, y: @y - margin, width: @width + 2 * margin, height: @height + 2 * margin }
}

// A point on the edge counts.
pub fn Rect.has(self, point: Point) -> Bool {
  @x <= point.x <= @right() and @y <= point.y <= @bottom()
}

pub fn Rect.overlaps(self, other: Rect) -> Bool {
  @x < other.right() and other.x < @right() and @y < other.bottom() and other.y < @bottom()
}

// The distance along the grid's lines.
pub fn Point.distance_to(self, other: Point) -> Int { (@x - other.x).abs() + (@y - other.y).abs() }

// The point that's `distance` along the grid line from this one to `other`.
pub fn Point.toward(self, other: Point, distance: Int) -> Point {
  Point {
    x: @x + (other.x - @x).clamp(-1, 1) * distance,
    y: @y + (other.y - @y).clamp(-1, 1) * distance,
  }
}

pub fn round_up_to_grid(length: Int) -> Int { length.ceil_div(cell) * cell }

// About how wide some text is in Arial, which is near enough to leave room for it.
pub fn text_width(text: Str, font_size: Int) -> Int {
  percents = text.bytes.sum(letter => match letter {
    ' ' | 'i' | 'j' | 'l' | 'f' | 't' | 'r' | '[' | ']' | '(' | ')' | '/' => 30
    'm' | 'w' | 'M' | 'W' => 88
    'A'..='Z' => 72
    else => 57
  })

  (percents * font_size).ceil_div(100)
}
