// The grid of squares that every map page has. A square holds at most one box, and is large enough
// for any of them, with room around it for wires.
import ./geometry { Point, Rect }
import ./lettering
import ./network { Network }
import ./sheet { Sheet, TextTooLarge, line_height }

pub data Square { column: Size, row: Size }

// Columns are lettered as in a spreadsheet: A to Z, and then AA.
pub fn column_name(column: Size) -> Text {
  letter = "{Char(u8(65 + column % 26))}"
  if column < 26 { letter } else { column_name(column / 26 - 1) + letter }
}

pub fn Square.name(self) -> Text { "{column_name(@column)}{@row + 1}" }

pub data Grid {
  area: Rect,
  columns: Size,
  rows: Size,
  name_width: Int,  // Names are wrapped to this many characters.
}

// The page would have a square if the names were shorter.
pub data NameTooLong {}

pub const ruler_width = 4  // The band around the grid, for its letters and numbers.
const gap_across = 6
const gap_down = 5
const longest_unbroken_word = 24

// The size of a box that holds some lines of text. Both sides are even, so that boxes in one row or
// column share a center line, and a wire between them can be straight.
pub fn box_size(text_width: Int, line_count: Int) -> Point {
  Point { x: text_width.round_up(2) + 2, y: line_count * line_height + 2 }
}

// The width of the longest caption that a tab could need, such as "#120 p48 F10". Its real numbers
// aren't known until the pages have been cut, which needs the grid.
fn caption_width(network: Network, area: Rect) -> Int {
  smallest = box_size("#1 p1 A1".size, 2)
  corner = Square {
    column: area.width() / (smallest.x + gap_across),
    row: area.height() / (smallest.y + gap_down),
  }

  "#{network.calls.size} p{network.names.size} {corner.name()}".size
}

fn grid_for_width(names: [Text], area: Rect, name_width: Int) -> Grid {
  name_lines = names.map(name => lettering.wrap(name, name_width).size).max() else 1
  largest = box_size(name_width, name_lines + 1)
  Grid {
    area,
    columns: area.width() / (largest.x + gap_across),
    rows: area.height() / (largest.y + gap_down),
    name_width,
  }
}

// Wrapping the names more tightly can give more squares, but they're easier to read unbroken. So
// this takes the greatest width that gives up no more than an eighth of the squares.
pub fn Grid.new(sheet: Sheet, network: Network) -> Grid {
  area = sheet.body().grown(-ruler_width)
  if area.height() < 0
      or grid_for_width([], area, caption_width(network, area)).square_count() == 0 {
    fail TextTooLarge {}
  }

  longest_word = network.names.map(name => lettering.longest_word(name)).max() else 0
  narrowest = max(caption_width(network, area), min(longest_word, longest_unbroken_word))
  widest = max(narrowest, min(lettering.widest(network.names), area.width()))
  var grids = List<Grid>()
  for name_width in narrowest..=widest {
    grids.push(grid_for_width(network.names, area, name_width))
  }

  most = grids.map(grid => grid.square_count()).max() else panic("there's at least one width")
  if most == 0 { fail NameTooLong {} }
  grids.last_where(grid => 8 * grid.square_count() >= 7 * most) else panic("one has the most")
}

pub fn Grid.square_count(self) -> Int { @columns * @rows }

pub spec fn Grid.has(self, square: Square) -> Bool {
  square.column < @columns and square.row < @rows
}

// Squares are counted in reading order.
pub fn Grid.square_at(self, index: Size) -> Square {
  Square { column: index % @columns, row: index / @columns }
}

pub fn Grid.bounds(self, square: Square) -> Rect {
  Rect {
    left: @area.left + @area.width() * square.column / @columns,
    top: @area.top + @area.height() * square.row / @rows,
    right: @area.left + @area.width() * (square.column + 1) / @columns,
    bottom: @area.top + @area.height() * (square.row + 1) / @rows,
  }
}

// Centers a box in a square.
pub fn Grid.box_in(self, square: Square, size: Point) -> Rect {
  center = @bounds(square).center()
  left = center.x - size.x / 2
  top = center.y - size.y / 2
  Rect { left, top, right: left + size.x, bottom: top + size.y }
}
