import ./geometry { Rect }

const five_by_seven = Grid {
  area: Rect { left: 0, top: 0, right: 120, bottom: 77 },
  columns: 5,
  rows: 7,
  name_width: 16,
}

test "each tab is at the edge that it points to" {
  arrows = List.filled_by(4, tab => Arrow { from: 4, to: tab })
  squares = place(five_by_seven, [:left, :right, :top, :bottom, none], arrows, each(0..3))
  expect (squares[0].column, squares[1].column, squares[2].row, squares[3].row) == (0, 4, 0, 6)
}

test "a chain of calls runs through adjacent squares" {
  arrows = List.filled_by(5, from => Arrow { from, to: from + 1 })
  squares = place(five_by_seven, List.filled(6, none), arrows, 0)
  for arrow in arrows {
    (from, to) = (squares[arrow.from], squares[arrow.to])
    expect (from.column - to.column).abs() + (from.row - to.row).abs() == 1
  }
}

test "pinned figures stay put, and a loose one settles beside its callee" {
  (a1, b1, e7) =
    (five_by_seven.square_at(0), five_by_seven.square_at(1), five_by_seven.square_at(34))
  pins = Map.of_pairs([(Size(0), b1), (Size(1), a1), (Size(3), e7)])
  arrows = [Arrow { from: 0, to: 3 }, Arrow { from: 2, to: 3 }]
  squares = place(five_by_seven, [:right, none, none, none], arrows, each(0..3), pins: pins)
  expect squares == [b1, a1, Square { column: 4, row: 5 }, e7]
}

test "a full page uses every square" {
  expect Set.of(place(five_by_seven, List.filled(35, none), [], 0)).size == 35
}

test "lines cross if they meet anywhere but at a shared end" {
  [a, b, c, d] = [0, 10, 20, 30].map(x => Point { x, y: 0 }) else panic("there are four")
  expect do_cross(a, c, b, Point { x: 10, y: 9 })
  expect not do_cross(a, b, b, c) and not do_cross(a, b, c, d)
}
