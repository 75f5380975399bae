import ./sheet { Paper }

expect [0, 25, 26, 27, 701, 702].map(column => column_name(column))
  == ["A", "Z", "AA", "AB", "ZZ", "AAA"]

expect Square { column: 2, row: 9 }.name() == "C10"

fn named(names: List<Text>) -> Network { Network { title: "", names, calls: [], groups: [] } }

fn lone_grid(sheet: Sheet, name: Str) -> Grid { Sizing.new(sheet, named([name])).grid_for([0]) }

test "a name and a caption fit in every square, with room around them" {
  name = each("db", "order-history-api", "A service whose name goes on and on", "x".repeat(70))
  grid = lone_grid(Sheet.new(each(Paper.all), each(false, true), each(6, 11)), name)
  lines = lettering.wrap(name, grid.name_width)
  for index in 0..grid.square_count() {
    square = grid.square_at(index)
    room = grid.box_in(square, box_size(lettering.widest(lines), lines.size + 1)).grown(2)
    expect grid.bounds(square).has(Point { x: room.left, y: room.top })
    expect grid.bounds(square).has(Point { x: room.right, y: room.bottom })
  }
}

test "larger text gives fewer squares" {
  small = lone_grid(Sheet.new(:a4, false, 8), "checkout")
  large = lone_grid(Sheet.new(:a4, false, 12), "checkout")
  expect small.square_count() > 2 * large.square_count()
}

test "a name that no page can hold is refused" {
  expect Sizing.new(Sheet.new(:a4, false, 12), named(["x".repeat(5000)])) fails NameTooLong {}
}

test "a grid depends on just the names that it's for" {
  names: List<Text> = ["db", "order-history-api", "x".repeat(70)]
  (sheet, service) = (Sheet.new(each(Paper.all), each(false, true), 8), each(0..3))
  expect Sizing.new(sheet, named(names)).grid_for([service]) == lone_grid(sheet, names[service])
}

// So a group that had room beside a longer name still has it on a page of its own.
test "a page has room for as many boxes as it would with another name on it" {
  names: List<Text> = ["db", "order-history", "catalog-importer", "storefront-image-proxy"]
  sizing = Sizing.new(Sheet.new(each(Paper.all), each(false, true), each(6, 8, 11)), named(names))
  (own, other) = (each(0..4), each(0..4))
  count = sizing.grid_for([own, other]).square_count()
  expect sizing.grid_for(List.filled(count, own)).square_count() >= count
}

test "a grid that's spread out keeps a square for each box, and has no column or row to spare" {
  (usual, count) = (lone_grid(Sheet.new(:a4, each(false, true), 8), "order-history"), each(1..=48))
  spread = usual.spread_out(count)
  expect spread.columns <= usual.columns and spread.rows <= usual.rows
  expect spread.square_count() - min(spread.columns, spread.rows) < count <= spread.square_count()
}

test "a network that has grown keeps its grids, but for a page whose own tabs need more room" {
  sheet = Sheet.new(:a4, false, 8)
  before = Sizing.new(sheet, named(["a"]))
  grown = named(List.filled_by(1000, at => "s{at}"))
  after = Sizing.new(sheet, grown, before.tab_width)
  expect Sizing.new(sheet, grown).grid_for([0]) != before.grid_for([0])
  expect after.grid_for([0], "#9 p9".size) == before.grid_for([0])
  expect after.grid_for([0], "#1000 p10".size).name_width >= "#1000 p10 A1".size
}
