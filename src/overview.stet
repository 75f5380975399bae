// The overview: every page in miniature, in its place on the wall, with a line between each two
// pages that share tabs. A wall that's too large for one sheet is spread over several.
import ./atlas { Atlas }
import ./canvas { Canvas, Ink, Segment, Style, in_ticks, line_ticks, rect_in_ticks, ticks_per_step }
import ./courses { Chart, Leg }
import ./editions { Editions }
import ./furniture
import ./geometry { Point, Rect }
import ./grid { Square }
import ./lettering
import ./wall { Tie, Wall }

// In ticks.
const tile_gap = 4
const padding = 5
const badge_radius = 9

// The part of the wall that one sheet shows.
type View {
  wall: Wall,
  area: Rect,       // on the sheet, in ticks
  corner: Point,    // the place on the wall of the top left tile
  size: Point,      // in tiles
  has_codes: Bool,  // whether each tile has its page's code at the bottom
}

fn View.shows(self, page: Size) -> Bool {
  at = @wall.position(page)
  0 <= at.x - @corner.x < @size.x and 0 <= at.y - @corner.y < @size.y
}

fn View.pitch(self) -> Point {
  Point { x: @area.width() / @size.x, y: @area.height() / @size.y }
}

// A page that isn't shown has its tile off the sheet.
fn View.tile(self, page: Size) -> Rect {
  at = @wall.position(page)
  (width, height) = (@pitch().x, @pitch().y)
  left = @area.left + (at.x - @corner.x) * width
  top = @area.top + (at.y - @corner.y) * height
  Rect { left, top, right: left + width, bottom: top + height }.grown(-tile_gap)
}

// The sheet's column and row among the others.
fn View.place(self) -> Point { Point { x: @corner.x / @size.x, y: @corner.y / @size.y } }

// The sheets are named as grid squares are, so that a reader can lay them out as the wall.
fn View.name(self) -> Text { Square { column: @place().x, row: @place().y }.name() }

// No tile is smaller than a square of `tiles`, so each has room for its name and page number.
fn views(atlas: Atlas, has_codes: Bool = false) -> List<View> {
  (hung, tiles) = (atlas.draft.wall, atlas.draft.tiles)
  area = rect_in_ticks(atlas.sheet.body().grown(-1))
  size = Point {
    x: hung.columns.ceil_div(hung.columns.ceil_div(tiles.columns)),
    y: hung.rows().ceil_div(hung.rows().ceil_div(tiles.rows)),
  }

  var corners = Set<Point>()
  for page in 0..hung.page_count {
    at = hung.position(page)
    corners.add(Point { x: at.x - at.x % size.x, y: at.y - at.y % size.y })
  }

  corners.map(corner => View { wall: hung, area, corner, size, has_codes })
}

// The words at the top of a tile: the page's main services, or at least the first of them.
fn caption(atlas: Atlas, page: Size, tile: Rect) -> List<Text> {
  columns = (tile.width() - 2 * padding) / ticks_per_step
  names = atlas.main_services(page)
  if names.is_empty() { return ["(empty)"] }

  line = furniture.join_as_many_as_fit(names, columns)
  if not line.is_empty() { return [line] }

  // The tile is sure to have room for the name as a square wraps it, which can take fewer lines.
  wide = lettering.wrap(names[0], columns)
  narrow = lettering.wrap(names[0], atlas.draft.tiles.name_width)
  if narrow.size < wide.size { narrow } else { wide }
}

// What's left of a tile between its caption and its code.
fn View.picture(self, atlas: Atlas, page: Size) -> Rect {
  tile = @tile(page)
  top = tile.top + caption(atlas, page, tile).size * line_ticks
  Rect { ..tile, top, bottom: tile.bottom - Int(@has_codes) * line_ticks }.grown(-padding)
}

fn shrunk(point: Point, from: Rect, to: Rect) -> Point {
  Point {
    x: to.left + (point.x - from.left) * to.width() / from.width(),
    y: to.top + (point.y - from.top) * to.height() / from.height(),
  }
}

// A miniature has no words, since they'd have to be shrunk.
fn draw_miniature(edit canvas: Canvas, atlas: Atlas, page: Size, frame: Rect) {
  area = atlas.draft.grids[page].area
  layout = atlas.layouts[page]
  for wire in layout.wiring.bundles.flat_map(bundle => bundle.wires) {
    corners = wire.corners.map(corner => shrunk(corner, area, frame))
    canvas.draw(
      [Segment.move(corners[0])] + corners[1..].map(corner => Segment.line(corner)),
      :small_wire,
    )
  }

  for figure in layout.figures {
    ink: Ink = match atlas.draft.plan.figures[figure].role {
      :home(_) => :small_home
      :reference(_) => :small_reference
      :tab(_) => :small_tab
    }

    canvas.polygon(
      atlas.shape(figure).body.corners().map(corner => shrunk(corner, area, frame)),
      ink,
    )
  }
}

fn View.badge(self, atlas: Atlas, page: Size) -> Rect {
  center = @picture(atlas, page).center()
  extra = ("{page + 1}".size - 1) * ticks_per_step / 2
  Rect.between(center.moved(:left, extra), center.moved(:right, extra)).grown(badge_radius)
}

data Words { text: Text, top: Point, style: Style }

fn Words.area(self) -> Rect {
  right = @top.x + lettering.width(@text) * ticks_per_step
  Rect { left: @top.x, top: @top.y, right, bottom: @top.y + line_ticks }
}

// The lines of a tile's caption, and then any code.
fn View.words(self, atlas: Atlas, page: Size, code: Str) -> List<Words> {
  tile = @tile(page)
  var words = List<Words>(), top = Point { x: tile.left + padding, y: tile.top + padding / 2 }
  for text in caption(atlas, page, tile) {
    words.push(Words { text, top, style: :strong })
    top.y += line_ticks
  }

  top.y = tile.bottom - padding / 2 - line_ticks
  if @has_codes { words.push(Words { text: code, top, style: :quiet }) }
  words
}

fn draw_words(edit canvas: Canvas, atlas: Atlas, view: View, page: Size, code: Str) {
  // The paper is whitened first, so that no line shows through.
  for words in view.words(atlas, page, code) {
    canvas.polygon(words.area().corners(), :backing)
    canvas.write(words.text, words.top, words.style)
  }

  badge = view.badge(atlas, page)
  canvas.box(badge, badge_radius, :badge)
  canvas.write("{page + 1}", badge.center().moved(:top, line_ticks / 2), :page_number, :middle)
}

fn tab_ties(atlas: Atlas) -> List<Tie> {
  figures = atlas.draft.plan.figures
  wall.ties(atlas.draft.plan.drawings.filter_map(drawing => {
    :cut(leaving, arriving) = drawing else return none
    (figures[leaving.from].page, figures[arriving.to].page)
  }))
}

// The whole wall, as the first sheet would show it if it were large enough and had no margins.
fn View.chart(self, atlas: Atlas, editions: Editions) -> Chart {
  area = Rect { left: 0, top: 0, right: @area.width(), bottom: @area.height() }
  (whole, tile) = (View { ..self, area }, @pitch())
  pages = List.filled_by(@wall.page_count, page => Size(page))
  Chart {
    wall: @wall,
    tile,
    sheet: Point { x: tile.x * @size.x, y: tile.y * @size.y },
    numbers: pages.map(page => whole.badge(atlas, page)),
    words: pages
      .flat_map(page => whole.words(atlas, page, editions.pages[page].code))
      .map(words => words.area()),
  }
}

// A line between distant pages is pale.
fn draw_leg(edit canvas: Canvas, view: View, leg: Leg) {
  (here, there) = (view.wall.position(leg.tie.a), view.wall.position(leg.tie.b))
  are_neighbors = (here.x - there.x).abs() <= 1 and (here.y - there.y).abs() <= 1
  points =
    leg.points.map(point => point.moved(:right, view.area.left).moved(:bottom, view.area.top))
  canvas.draw(
    [Segment.move(points[0])] + points[1..].map(point => Segment.line(point)),
    if are_neighbors { :tie } else { :far_tie },
    courses.boldness(leg.tie),
  )
}

fn draw_sheet(atlas: Atlas, editions: Editions, heading: Str, view: View, legs: [Leg]) -> Canvas {
  claim result.sheet == atlas.sheet

  var topics: List<Text> = ["How the pages hang", "with thicker lines for more tabs"]
  if view.has_codes { topics.push("and each page's edition code") }

  var canvas = furniture.new_sheet(atlas, editions.latest, heading, topics)
  pages = List.filled_by(view.wall.page_count, page => page).filter(page => view.shows(page))
  for page in pages {
    canvas.polygon(view.tile(page).corners(), :frame)
    draw_miniature(edit canvas, atlas, page, view.picture(atlas, page))
  }

  for leg in legs {
    if leg.sheet == view.place() { draw_leg(edit canvas, view, leg) }
  }

  for page in pages {
    draw_words(edit canvas, atlas, view, page, editions.pages[page].code)
  }

  canvas
}

pub fn draw(atlas: Atlas, editions: Editions) -> List<Canvas> {
  claim every canvas in result { canvas.sheet == atlas.sheet }

  all_views = views(atlas, editions.is_revised)
  legs = all_views[0].chart(atlas, editions).plot(tab_ties(atlas))
  all_views.map(view => {
    heading: Text = if all_views.size == 1 { "Overview" } else { "Overview {view.name()}" }
    draw_sheet(atlas, editions, heading, view, legs)
  })
}
