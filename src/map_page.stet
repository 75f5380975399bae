// Draws one page of the map.
import ./atlas { Atlas }
import ./board { tip_length }
import ./canvas { Canvas, Ink, Style, in_ticks, line_ticks, rect_in_ticks, rounded, ticks_per_step }
import ./draft { Label }
import ./furniture
import ./geometry { Point, Rect, Side }
import ./grid { Grid, Square, ruler_width }
import ./lettering
import ./routing { Wire }

// In ticks.
const bend_radius = 3
const arrowhead_length = 7
const arrowhead_half_width = 3
const junction_radius = 2

fn draw_grid(edit canvas: Canvas, map_grid: Grid) {
  area = rect_in_ticks(map_grid.area)
  ruler = ruler_width * ticks_per_step / 2
  for column in 0..map_grid.columns {
    bounds = rect_in_ticks(map_grid.bounds(Square { column, row: 0 }))
    canvas.line(
      Point { x: bounds.left, y: area.top },
      Point { x: bounds.left, y: area.bottom },
      :grid_line,
    )
    for y in [area.top - ruler, area.bottom + ruler] {
      top = Point { x: bounds.center().x, y: y - line_ticks / 2 }
      canvas.write(grid.column_name(column), top, :quiet, :middle)
    }
  }

  for row in 0..map_grid.rows {
    bounds = rect_in_ticks(map_grid.bounds(Square { column: 0, row }))
    canvas.line(
      Point { x: area.left, y: bounds.top },
      Point { x: area.right, y: bounds.top },
      :grid_line,
    )
    for x in [area.left - ruler, area.right + ruler] {
      canvas.write("{row + 1}", Point { x, y: bounds.center().y - line_ticks / 2 }, :quiet, :middle)
    }
  }

  canvas.polygon(area.corners(), :frame)
}

// A wire stops short of its box, so that its end doesn't blunt the arrowhead.
fn draw_wire(edit canvas: Canvas, wire: Wire, ink: Ink) {
  var corners = wire.corners.map(corner => in_ticks(corner))
  last = corners.size - 1
  if wire.junction is not :at_end {
    corners[last] =
      corners[last].moved(geometry.side_toward(corners[last], corners[last - 1]), arrowhead_length)
  }

  canvas.draw(rounded(corners, bend_radius), ink)
}

fn draw_wire_ends(edit canvas: Canvas, wire: Wire) {
  last = wire.corners.size - 1
  end = in_ticks(wire.corners[last])
  if wire.junction is not :neither {
    dot = if wire.junction is :at_end { end } else { in_ticks(wire.corners[0]) }
    canvas.box(Rect.at(dot).grown(junction_radius), junction_radius, :wire_end)
  }

  if wire.junction is not :at_end {
    back = geometry.side_toward(wire.corners[last], wire.corners[last - 1])
    base = end.moved(back, arrowhead_length)
    aside: Side = if back.dx == 0 { :right } else { :bottom }
    canvas.polygon(
      [end, base.moved(aside, arrowhead_half_width), base.moved(aside, -arrowhead_half_width)],
      :wire_end,
    )
  }
}

// A tab is a box with one side drawn out to a point.
fn tab_outline(body: Rect, tip: Side) -> List<Point> {
  reach = (if tip.dx == 0 { body.height() } else { body.width() }) / 2 + tip_length * ticks_per_step
  corner_after = match tip {
    :top => 0
    :right => 1
    :bottom => 2
    :left => 3
  }

  var corners = body.corners()
  corners.insert(corner_after, body.center().moved(tip, reach))
  corners
}

fn write_label(
  edit canvas: Canvas,
  label: Label,
  body: Rect,
  name_style: Style,
  caption_style: Style,
) {
  center = body.center()
  if label.is_inline and label.caption?.text() is some(caption) {
    half = (lettering.widest(label.name_lines) + 1 + caption.size) * ticks_per_step / 2
    y = center.y - line_ticks / 2
    canvas.write(label.name_lines[0], Point { x: center.x - half, y }, name_style)
    return canvas.write(caption, Point { x: center.x + half, y }, caption_style, :end)
  }

  line_count = label.name_lines.size + Int(label.caption is not none)
  var top = Point { x: center.x, y: center.y - line_count * line_ticks / 2 }
  for line in label.name_lines {
    canvas.write(line, top, name_style, :middle)
    top.y += line_ticks
  }

  if label.caption?.text() is some(caption) { canvas.write(caption, top, caption_style, :middle) }
}

fn draw_figure(edit canvas: Canvas, atlas: Atlas, figure: Size) {
  shape = atlas.shape(figure)
  body = rect_in_ticks(shape.body)
  label = atlas.label(figure)
  match atlas.draft.plan.figures[figure].role {
    :home(_) => {
      canvas.box(body, 3, :home)
      write_label(edit canvas, label, body, :strong, :home_address)
    }
    :reference(_) => {
      canvas.box(body, 6, :reference)
      write_label(edit canvas, label, body, :plain, :home_address)
    }
    :tab(_) => {
      canvas.polygon(tab_outline(body, shape.tip else panic("every tab points somewhere")), :tab)
      write_label(edit canvas, label, body, :plain, :tab_address)
    }
  }
}

pub fn draw(atlas: Atlas, page: Size, code: Str) -> Canvas {
  claim result.sheet == atlas.sheet

  layout = atlas.layouts[page]
  var canvas = furniture.new_sheet(atlas, code, "Page {page + 1}", atlas.main_services(page))
  draw_grid(edit canvas, atlas.draft.grids[page])

  if layout.figures.is_empty() {
    center = in_ticks(atlas.draft.grids[page].area.center())
    canvas.write("This page is empty.", center, :plain, :middle)
  }

  // Each bundle has a white casing, which makes a gap in any wire that it crosses.
  for bundle in layout.wiring.bundles {
    for wire in bundle.wires { draw_wire(edit canvas, wire, :wire_casing) }
    for wire in bundle.wires {
      draw_wire(edit canvas, wire, :wire)
      draw_wire_ends(edit canvas, wire)
    }
  }

  for figure in layout.figures { draw_figure(edit canvas, atlas, figure) }
  canvas
}

test "a tab's point is on the side that it faces" {
  body = Rect { left: 0, top: 0, right: 60, bottom: 36 }
  expect tab_outline(body, :right)[1] == Point { x: 72, y: 18 }
  expect tab_outline(body, :top)[0] == Point { x: 30, y: -12 }
}
