import ./sheet { Paper }

expect [0, 25, 26, 27, 701, 702].map(column => column_name(column))
  == ["A", "Z", "AA", "AB", "ZZ", "AAA"]

expect Square { column: 2, row: 9 }.name() == "C10"

fn named(names: List<Text>) -> Network { Network { title: "", names, calls: [], groups: [] } }

test "a name and a caption fit in every square, with room around them" {
  name = each("db", "order-history-api", "A service whose name goes on and on", "x".repeat(70))
  grid = Grid.new(Sheet.new(each(Paper.all), each(false, true), each(6, 11)), named([name]))
  lines = lettering.wrap(name, grid.name_width)
  for index in 0..grid.square_count() {
    square = grid.square_at(index)
    room = grid.box_in(square, box_size(lettering.widest(lines), lines.size + 1)).grown(2)
    expect grid.bounds(square).has(Point { x: room.left, y: room.top })
    expect grid.bounds(square).has(Point { x: room.right, y: room.bottom })
  }
}

test "larger text gives fewer squares" {
  network = named(["checkout"])
  small = Grid.new(Sheet.new(:a4, false, 8), network)
  large = Grid.new(Sheet.new(:a4, false, 12), network)
  expect small.square_count() > 2 * large.square_count()
}

test "a name that no page can hold is refused" {
  expect Grid.new(Sheet.new(:a4, false, 12), named(["x".repeat(5000)])) fails NameTooLong {}
}

test "a grid depends on just the names that it's for" {
  names: List<Text> = ["db", "order-history-api", "x".repeat(70)]
  (sheet, service) = (Sheet.new(each(Paper.all), each(false, true), 8), each(0..3))
  expect Sizing.new(sheet, named(names)).grid_for([service])
    == Grid.new(sheet, named([names[service]]))
}
