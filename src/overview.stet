// The overview: every page in miniature, in its place on the wall, with a line between each two
// pages that share tabs. A wall that's too large for one sheet is spread over several.
import ./atlas { Atlas }
import ./canvas { Canvas, Ink, Segment, Style, in_ticks, line_ticks, rect_in_ticks, ticks_per_step }
import ./editions { Editions }
import ./furniture
import ./geometry { Point, Rect }
import ./grid { Square }
import ./lettering
import ./wall { Tie, Wall }

// In ticks.
const tile_gap = 4
const padding = 5

const boldest_tie = 10

// The part of the wall that one sheet shows.
type View {
  wall: Wall,
  area: Rect,       // on the sheet, in ticks
  corner: Point,    // the place on the wall of the top left tile
  size: Point,      // in tiles
  has_codes: Bool,  // whether each tile has its page's code at the bottom
}

fn View.shows(self, page: Size) -> Bool {
  at = @wall.position(page)
  0 <= at.x - @corner.x < @size.x and 0 <= at.y - @corner.y < @size.y
}

// A page that isn't shown has its tile off the sheet.
fn View.tile(self, page: Size) -> Rect {
  at = @wall.position(page)
  (width, height) = (@area.width() / @size.x, @area.height() / @size.y)
  left = @area.left + (at.x - @corner.x) * width
  top = @area.top + (at.y - @corner.y) * height
  Rect { left, top, right: left + width, bottom: top + height }.grown(-tile_gap)
}

// The sheets are named as grid squares are, so that a reader can lay them out as the wall.
fn View.name(self) -> Text {
  Square { column: @corner.x / @size.x, row: @corner.y / @size.y }.name()
}

// No tile is smaller than a square of `tiles`, so each has room for its name and page number.
fn views(atlas: Atlas, has_codes: Bool = false) -> List<View> {
  (hung, tiles) = (atlas.draft.wall, atlas.draft.tiles)
  area = rect_in_ticks(atlas.sheet.body().grown(-1))
  size = Point {
    x: hung.columns.ceil_div(hung.columns.ceil_div(tiles.columns)),
    y: hung.rows().ceil_div(hung.rows().ceil_div(tiles.rows)),
  }

  var corners = Set<Point>()
  for page in 0..hung.page_count {
    at = hung.position(page)
    corners.add(Point { x: at.x - at.x % size.x, y: at.y - at.y % size.y })
  }

  corners.map(corner => View { wall: hung, area, corner, size, has_codes })
}

// The words at the top of a tile: the page's main services, or at least the first of them.
fn caption(atlas: Atlas, page: Size, tile: Rect) -> List<Text> {
  columns = (tile.width() - 2 * padding) / ticks_per_step
  names = atlas.main_services(page)
  if names.is_empty() { return ["(empty)"] }

  line = furniture.listed(names, columns)
  if line.is_empty() { lettering.wrap(names[0], columns) } else { [line] }
}

// What's left of a tile between its caption and its code.
fn View.picture(self, atlas: Atlas, page: Size) -> Rect {
  tile = @tile(page)
  top = tile.top + caption(atlas, page, tile).size * line_ticks
  Rect { ..tile, top, bottom: tile.bottom - Int(@has_codes) * line_ticks }.grown(-padding)
}

fn shrunk(point: Point, from: Rect, to: Rect) -> Point {
  Point {
    x: to.left + (point.x - from.left) * to.width() / from.width(),
    y: to.top + (point.y - from.top) * to.height() / from.height(),
  }
}

// A miniature has no words, since they'd have to be shrunk.
fn draw_miniature(edit canvas: Canvas, atlas: Atlas, page: Size, frame: Rect) {
  area = atlas.draft.grids[page].area
  layout = atlas.layouts[page]
  for wire in layout.wiring.bundles.flat_map(bundle => bundle.wires) {
    corners = wire.corners.map(corner => shrunk(corner, area, frame))
    canvas.draw(
      [Segment.move(corners[0])] + corners[1..].map(corner => Segment.line(corner)),
      :small_wire,
    )
  }

  for figure in layout.figures {
    ink: Ink = match atlas.draft.plan.figures[figure].role {
      :home(_) => :small_home
      :reference(_) => :small_reference
      :tab(_) => :small_tab
    }

    canvas.polygon(
      atlas.shape(figure).body.corners().map(corner => shrunk(corner, area, frame)),
      ink,
    )
  }
}

// Where the line from `from`, which is in the area, toward `to` leaves it.
fn exit_point(area: Rect, from: Point, to: Point) -> Point {
  (across, down) = (to.x - from.x, to.y - from.y)
  edge = area.nearest(to)
  leaves_by_side = down == 0
    or across != 0 and (edge.x - from.x).abs() * down.abs() < (edge.y - from.y).abs() * across.abs()
  if leaves_by_side {
    Point { x: edge.x, y: from.y + down * (edge.x - from.x) / across }
  } else {
    Point { x: from.x + across * (edge.y - from.y) / down, y: edge.y }
  }
}

// A line between distant pages is pale and bowed, so that it doesn't seem to stop at those in
// between.
fn draw_tie(edit canvas: Canvas, atlas: Atlas, view: View, tie: Tie) {
  (near, far) = if view.shows(tie.a) { (tie.a, tie.b) } else { (tie.b, tie.a) }
  if not view.shows(near) { return }

  from = view.picture(atlas, near).center()
  to = view.picture(atlas, far).center()
  (here, there) = (view.wall.position(near), view.wall.position(far))
  are_neighbors = (here.x - there.x).abs() <= 1 and (here.y - there.y).abs() <= 1
  onward: Segment = if not view.shows(far) {
    :line(exit_point(view.area, from, to))
  } else if are_neighbors {
    :line(to)
  } else {
    control = Point {
      x: (from.x + to.x) / 2 + (to.y - from.y) / 5,
      y: (from.y + to.y) / 2 - (to.x - from.x) / 7,
    }

    :curve(view.area.nearest(control), to)
  }

  ink: Ink = if are_neighbors { :tie } else { :far_tie }
  canvas.draw([:move(from), onward], ink, boldness: min(tie.count, boldest_tie))
}

// The paper is whitened first, so that no line shows through.
fn write_clear(edit canvas: Canvas, text: Str, top: Point, style: Style) {
  right = top.x + lettering.width(text) * ticks_per_step
  canvas.polygon(
    Rect { left: top.x, top: top.y, right, bottom: top.y + line_ticks }.corners(),
    :backing,
  )
  canvas.write(text, top, style)
}

fn draw_words(edit canvas: Canvas, atlas: Atlas, view: View, page: Size, code: Str) {
  tile = view.tile(page)
  var top = Point { x: tile.left + padding, y: tile.top + padding / 2 }
  for line in caption(atlas, page, tile) {
    write_clear(edit canvas, line, top, :strong)
    top.y += line_ticks
  }

  if view.has_codes {
    top.y = tile.bottom - padding / 2 - line_ticks
    write_clear(edit canvas, code, top, :quiet)
  }

  number = "{page + 1}"
  center = view.picture(atlas, page).center()
  extra = (number.size - 1) * ticks_per_step / 2
  badge = Rect { left: center.x - extra, top: center.y, right: center.x + extra, bottom: center.y }
  canvas.box(badge.grown(9), 9, :badge)
  canvas.write(number, center.moved(:top, line_ticks / 2), :page_number, :middle)
}

fn tab_ties(atlas: Atlas) -> List<Tie> {
  figures = atlas.draft.plan.figures
  wall.ties(atlas.draft.plan.drawings.filter_map(drawing => {
    :cut(leaving, arriving) = drawing else return none
    (figures[leaving.from].page, figures[arriving.to].page)
  }))
}

fn draw_sheet(atlas: Atlas, editions: Editions, heading: Str, view: View, ties: [Tie]) -> Canvas {
  claim result.sheet == atlas.sheet

  var topics: List<Text> = ["How the pages hang", "with thicker lines for more tabs"]
  if view.has_codes { topics.push("and each page's edition code") }

  var canvas = furniture.new_sheet(atlas, editions.latest, heading, topics)
  pages = List.filled_by(view.wall.page_count, page => page).filter(page => view.shows(page))
  for page in pages {
    canvas.polygon(view.tile(page).corners(), :frame)
    draw_miniature(edit canvas, atlas, page, view.picture(atlas, page))
  }

  for tie in ties { draw_tie(edit canvas, atlas, view, tie) }
  for page in pages {
    draw_words(edit canvas, atlas, view, page, editions.pages[page].code)
  }

  canvas
}

pub fn draw(atlas: Atlas, editions: Editions) -> List<Canvas> {
  claim every canvas in result { canvas.sheet == atlas.sheet }

  all_views = views(atlas, editions.is_revised)
  ties = tab_ties(atlas)
  all_views.map(view => {
    heading: Text = if all_views.size == 1 { "Overview" } else { "Overview {view.name()}" }
    draw_sheet(atlas, editions, heading, view, ties)
  })
}
