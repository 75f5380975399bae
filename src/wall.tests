import ./geometry { Rect }

const six_by_nine = Grid {
  area: Rect { left: 0, top: 0, right: 150, bottom: 99 },
  columns: 6,
  rows: 9,
  name_width: 16,
}

expect [1, 2, 5, 36, 50, 100].map(pages => Wall.new(pages, six_by_nine).columns)
  == [1, 2, 3, 6, 6, 10]

expect ties([(0, 1), (1, 0), (2, 2), (2, 1)])
  == [Tie { a: 0, b: 1, count: 2 }, Tie { a: 1, b: 2, count: 1 }]

test "a shuffled mesh of pages is put back with every tie between neighbors" {
  wall = Wall { page_count: 16, columns: 4 }
  var ends = List<(Size, Size)>()
  for page in 0..16 {
    if page % 4 < 3 { ends.push((page * 7 % 16, (page + 1) * 7 % 16)) }
    if page < 12 { ends.push((page * 7 % 16, (page + 4) * 7 % 16)) }
  }

  places = wall.arrange(ties(ends))
  expect places.sorted() == List.filled_by(16, page => page)
  expect wall.strain(ties(ends), places) == ends.size
}
