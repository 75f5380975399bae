const area = Rect { left: 0, top: 0, right: 60, bottom: 40 }

fn box_at(x: Int, y: Int) -> Shape {
  Shape { body: Rect { left: x - 4, top: y - 2, right: x + 4, bottom: y + 2 }, tip: none }
}

test "boxes in a row are joined by a straight wire" {
  (a, b) = (box_at(10, 20), box_at(50, 20))
  var board = Board.new(area, [a, b])
  expect board.connect(0, a.ports(), [], b.ports()) is some(route)
    and Rect.around(route.points) == Rect { left: 14, top: 20, right: 46, bottom: 20 }
}

test "a wire keeps clear of a box that's in its way" {
  (a, between, b) = (box_at(10, 20), box_at(30, 20), box_at(50, 20))
  var board = Board.new(area, [a, between, b])
  expect board.connect(0, a.ports(), [], b.ports()) is some(route)
    and route.points.all(point => between.body.distance(point) >= 2)
}

test "another bundle crosses a wire, and its own bundle branches from it" {
  (west, east, north, south) = (box_at(6, 20), box_at(54, 20), box_at(30, 6), box_at(30, 34))
  var board = Board.new(area, [west, east, north, south])
  trunk = board.connect(0, west.ports(), [], east.ports()) else panic("the board is empty")
  _ = board.connect(1, north.ports(), [], south.ports())
  expect board.crossing_count() == 1

  board.lift(1)
  expect board.connect(0, west.ports(), trunk.points, south.ports()) is some(branch)
    and branch.is_branch
    and branch.points[0] == Point { x: 30, y: 20 }
}

test "there's no route through a wall" {
  wall = Shape { body: Rect { left: 28, top: 1, right: 32, bottom: 39 }, tip: none }
  (a, b) = (box_at(10, 20), box_at(50, 20))
  var board = Board.new(area, [a, wall, b])
  expect board.connect(0, a.ports(), [], b.ports()) is none
}
