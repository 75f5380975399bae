// The grid of squares that a map page has. A square holds at most one box, and is large enough for
// any of that page's, with room around it for wires.
import ./geometry { Point, Rect }
import ./lettering
import ./network { Network }
import ./sheet { Sheet, TextTooLarge, line_height }

pub data Square { column: Size, row: Size }

// Columns are lettered as in a spreadsheet: A to Z, and then AA.
pub fn column_name(column: Size) -> Text {
  letter = "{Char(u8(65 + column % 26))}"
  if column < 26 { letter } else { column_name(column / 26 - 1) + letter }
}

pub fn Square.name(self) -> Text { "{column_name(@column)}{@row + 1}" }

pub data Grid {
  area: Rect,
  columns: Size,
  rows: Size,
  name_width: Int,  // Names are wrapped to this many characters.
}

// The page would have a square if the names were shorter.
pub data NameTooLong {}

pub const ruler_width = 4  // The band around the grid, for its letters and numbers.
const gap_across = 6
const gap_down = 5
const longest_unbroken_word = 24

// The size of a box that holds some lines of text. Both sides are even, so that boxes in one row or
// column share a center line, and a wire between them can be straight.
pub fn box_size(text_width: Int, line_count: Int) -> Point {
  Point { x: text_width.round_up(2) + 2, y: line_count * line_height + 2 }
}

// The width of a tab's caption that starts with so many characters, whichever square it names.
fn caption_width(tab_width: Int, area: Rect) -> Int {
  smallest = box_size("#1 p1 A1".size, 2)
  corner = Square {
    column: area.width() / (smallest.x + gap_across),
    row: area.height() / (smallest.y + gap_down),
  }

  tab_width + " {corner.name()}".size
}

fn grid_for_width(area: Rect, name_width: Int, name_lines: Int) -> Grid {
  largest = box_size(name_width, name_lines + 1)
  Grid {
    area,
    columns: area.width() / (largest.x + gap_across),
    rows: area.height() / (largest.y + gap_down),
    name_width,
  }
}

// The room that one name needs.
data Measure {
  narrowest: Int,          // It's never wrapped more tightly than this.
  line_counts: List<Int>,  // at each width from there, until it takes one line or the whole area
}

fn Measure.new(name: Str, area: Rect, caption_width: Int) -> Measure {
  narrowest = max(caption_width, min(lettering.longest_word(name), longest_unbroken_word))
  var line_counts = List<Int>()
  for name_width in narrowest..=area.width() {
    line_counts.push(lettering.wrap(name, name_width).size)
    if line_counts.last() == 1 { break }
  }

  Measure { narrowest, line_counts }
}

fn Measure.widest(self) -> Int { @narrowest + @line_counts.size - 1 }

fn Measure.line_count(self, name_width: Int) -> Int {
  @line_counts[min(name_width, @widest()) - @narrowest]
}

// Chooses a grid for any of a network's names, which are measured just once.
pub type Sizing {
  area: Rect,
  pub readonly tab_width: Size,  // Every square has room for a caption with so long a start.
  measures: List<Measure>,
  pub readonly capacities: List<Int> = [],  // for each name, if no other on its page is longer
}

// A tab's real numbers aren't known until the pages have been cut, which needs the grid. So there's
// room for the longest that it could have, such as "#120 p48". An update keeps the earlier atlas's
// width, or its hundredth service would change every grid.
pub fn Sizing.new(sheet: Sheet, network: Network, earlier_width: Size? = none) -> Sizing {
  area = sheet.body().grown(-ruler_width)
  if area.height() < 0 { fail TextTooLarge {} }

  tab_width = earlier_width else "#{network.calls.size} p{network.names.size}".size
  captions = caption_width(tab_width, area)
  if grid_for_width(area, captions, 1).square_count() == 0 { fail TextTooLarge {} }

  measures = network.names.map(name => Measure.new(name, area, captions))
  var sizing = Sizing { area, tab_width, measures }

  // If there's a square for all of the names, there's one for any of them.
  services: List<Size> = List.filled_by(measures.size, service => service)
  if sizing.capacity(services) == 0 { fail NameTooLong {} }

  sizing.capacities = services.map(service => sizing.capacity([service]))
  sizing
}

// The grids whose squares have room for these services' names, from the narrowest name width up.
fn Sizing.choices(self, shown: [Size], tab_width: Int) -> List<Grid> {
  var narrowest = caption_width(max(tab_width, @tab_width), @area), widest = narrowest
  for service in shown {
    narrowest = max(narrowest, @measures[service].narrowest)
    widest = max(widest, @measures[service].widest())
  }

  var grids = List<Grid>()
  for name_width in narrowest..=widest {
    name_lines = shown.map(service => @measures[service].line_count(name_width)).max() else 1
    grids.push(grid_for_width(@area, name_width, name_lines))
  }

  grids
}

// The most squares that a page with these services' names can have. Another name never raises it.
pub fn Sizing.capacity(self, shown: [Size], tab_width: Int = 0) -> Int {
  @choices(shown, tab_width).map(grid => grid.square_count()).max()
    else panic("there's at least one width")
}

// Returns the grid for some boxes, given the service that each one names. Their `tab_width` only
// matters if updates have made it more than the atlas's.
//
// Wrapping the names more tightly can give more squares, but they're easier to read unbroken. So
// this takes the greatest width that gives up no more than an eighth of the squares, and none that
// the boxes need.
pub fn Sizing.grid_for(self, shown: [Size], tab_width: Int = 0) -> Grid {
  most = @capacity(shown, tab_width)
  enough = max((7 * most).ceil_div(8), min(shown.size, most))
  @choices(shown, tab_width).last_where(grid => grid.square_count() >= enough)
    else panic("one has the most")
}

pub fn Grid.square_count(self) -> Int { @columns * @rows }

// Drops columns and rows in turn for as long as the boxes still fit, which widens the gaps for
// wires.
pub fn Grid.spread_out(self, box_count: Size) -> Grid {
  var columns = @columns, rows = @rows
  loop {
    before = columns * rows
    if columns > 1 and (columns - 1) * rows >= box_count { columns -= 1 }
    if rows > 1 and columns * (rows - 1) >= box_count { rows -= 1 }
    if columns * rows == before { return Grid { ..self, columns, rows } }
  }
}

pub fn Grid.has(self, square: Square) -> Bool { square.column < @columns and square.row < @rows }

// Squares are counted in reading order.
pub fn Grid.square_at(self, index: Size) -> Square {
  Square { column: index % @columns, row: index / @columns }
}

pub fn Grid.bounds(self, square: Square) -> Rect {
  Rect {
    left: @area.left + @area.width() * square.column / @columns,
    top: @area.top + @area.height() * square.row / @rows,
    right: @area.left + @area.width() * (square.column + 1) / @columns,
    bottom: @area.top + @area.height() * (square.row + 1) / @rows,
  }
}

// Centers a box in a square.
pub fn Grid.box_in(self, square: Square, size: Point) -> Rect {
  center = @bounds(square).center()
  left = center.x - size.x / 2
  top = center.y - size.y / 2
  Rect { left, top, right: left + size.x, bottom: top + size.y }
}
