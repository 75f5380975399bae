// Points, rectangles and directions. As in SVG, y grows downward.

pub data Point { x: Int, y: Int }

pub fn Point.distance(self, other: Point) -> Int { (@x - other.x).abs() + (@y - other.y).abs() }

pub fn Point.scaled(self, factor: Int) -> Point { Point { x: @x * factor, y: @y * factor } }

// A rectangle includes its edges.
pub data Rect { left: Int, top: Int, right: Int, bottom: Int }

pub fn Rect.at(point: Point) -> Rect {
  Rect { left: point.x, top: point.y, right: point.x, bottom: point.y }
}

pub fn Rect.between(a: Point, b: Point) -> Rect {
  Rect { left: min(a.x, b.x), top: min(a.y, b.y), right: max(a.x, b.x), bottom: max(a.y, b.y) }
}

pub fn Rect.width(self) -> Int { @right - @left }

pub fn Rect.height(self) -> Int { @bottom - @top }

pub fn Rect.center(self) -> Point { Point { x: @left + @width() / 2, y: @top + @height() / 2 } }

pub fn Rect.has(self, point: Point) -> Bool {
  @left <= point.x <= @right and @top <= point.y <= @bottom
}

pub fn Rect.overlaps(self, other: Rect) -> Bool {
  @left <= other.right and other.left <= @right and @top <= other.bottom and other.top <= @bottom
}

// The part that's in another rectangle, which it has to overlap.
pub fn Rect.within(self, other: Rect) -> Rect {
  Rect.between(
    other.nearest(Point { x: @left, y: @top }),
    other.nearest(Point { x: @right, y: @bottom }),
  )
}

// Whether the straight line between two points touches the rectangle.
pub fn Rect.meets(self, from: Point, to: Point) -> Bool {
  if not @overlaps(Rect.between(from, to)) { return false }

  // The line's distance from the center, and the corners', are both measured across the line.
  (across, down) = (to.x - from.x, to.y - from.y)
  aside = across * (@top + @bottom - 2 * from.y) - down * (@left + @right - 2 * from.x)
  aside.abs() <= across.abs() * @height() + down.abs() * @width()
}

// Returns the smallest rectangle that has all of the points.
pub fn Rect.around(points: [Point]) -> Rect? {
  xs = points.map(point => point.x)
  ys = points.map(point => point.y)
  Rect { left: try xs.min(), top: try ys.min(), right: try xs.max(), bottom: try ys.max() }
}

pub fn Rect.nearest(self, point: Point) -> Point {
  Point { x: point.x.clamp(@left, @right), y: point.y.clamp(@top, @bottom) }
}

pub fn Rect.distance(self, point: Point) -> Int { @nearest(point).distance(point) }

// Clockwise, from the top right.
pub fn Rect.corners(self) -> List<Point> {
  [(@right, @top), (@right, @bottom), (@left, @bottom), (@left, @top)].map(((x, y)) => Point {
    x,
    y,
  })
}

pub fn Rect.scaled(self, factor: Int) -> Rect {
  Rect {
    left: @left * factor,
    top: @top * factor,
    right: @right * factor,
    bottom: @bottom * factor,
  }
}

pub fn Rect.grown(self, by: Int) -> Rect {
  Rect { left: @left - by, top: @top - by, right: @right + by, bottom: @bottom + by }
}

pub table Side | dx: Int | dy: Int {
  left         | -1      | 0
  right        | 1       | 0
  top          | 0       | -1
  bottom       | 0       | 1
}

pub table opposite(side: Side) -> Side {
  :left   => :right
  :right  => :left
  :top    => :bottom
  :bottom => :top
}

pub fn Point.moved(self, side: Side, steps: Int) -> Point {
  Point { x: @x + side.dx * steps, y: @y + side.dy * steps }
}

// A point on a diagonal counts as being to the left or the right, since those edges of a page have
// more squares.
pub fn side_toward(from: Point, to: Point) -> Side {
  // Going that way brings you closer, and no other way is more direct.
  claim every side: Side { progress(from, to, result) >= progress(from, to, side) }
  claim if from != to { progress(from, to, result) > 0 }

  across = to.x - from.x
  down = to.y - from.y
  if across.abs() >= down.abs() {
    if across < 0 { :left } else { :right }
  } else {
    if down < 0 { :top } else { :bottom }
  }
}

// How far `to` lies beyond `from`, in the direction of `side`.
pub spec fn progress(from: Point, to: Point, side: Side) -> Int {
  match side {
    :left => from.x - to.x
    :right => to.x - from.x
    :top => from.y - to.y
    :bottom => to.y - from.y
  }
}

test "two points face each other" (a: (i8, i8), b: (i8, i8)) {
  from = Point { x: a.0, y: a.1 }
  to = Point { x: b.0, y: b.1 }
  expect from == to or side_toward(to, from) == opposite(side_toward(from, to))
}

expect Rect { left: 2, top: 2, right: 6, bottom: 4 }.center() == Point { x: 4, y: 3 }
expect Rect { left: 2, top: 2, right: 6, bottom: 4 }.grown(1).has(Point { x: 7, y: 1 })

test "a line meets a rectangle just if one of its points is in it" {
  rect = Rect { left: 2, top: 2, right: 4, bottom: 3 }
  for from in List.filled_by(49, at => Point { x: at % 7, y: at / 7 }) {
    for to in List.filled_by(49, at => Point { x: at % 7, y: at / 7 }) {
      // It can only cross an edge at a multiple of a sixtieth of its way.
      points = List.filled_by(61, at => Point {
        x: from.x * (60 - at) + to.x * at,
        y: from.y * (60 - at) + to.y * at,
      })

      expect rect.meets(from, to) == points.any(point => rect.scaled(60).has(point))
    }
  }
}
