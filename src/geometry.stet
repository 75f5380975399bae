// Points, rectangles and directions. As in SVG, y grows downward.

pub data Point { x: Int, y: Int }

pub fn Point.distance(self, other: Point) -> Int { (@x - other.x).abs() + (@y - other.y).abs() }

// A rectangle includes its edges.
pub data Rect { left: Int, top: Int, right: Int, bottom: Int }

pub fn Rect.width(self) -> Int { @right - @left }

pub fn Rect.height(self) -> Int { @bottom - @top }

pub fn Rect.center(self) -> Point { Point { x: @left + @width() / 2, y: @top + @height() / 2 } }

pub fn Rect.has(self, point: Point) -> Bool {
  @left <= point.x <= @right and @top <= point.y <= @bottom
}

pub fn Rect.grown(self, by: Int) -> Rect {
  Rect { left: @left - by, top: @top - by, right: @right + by, bottom: @bottom + by }
}

expect Rect { left: 2, top: 2, right: 6, bottom: 4 }.center() == Point { x: 4, y: 3 }
expect Rect { left: 2, top: 2, right: 6, bottom: 4 }.grown(1).has(Point { x: 7, y: 1 })
