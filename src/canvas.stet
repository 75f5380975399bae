// One sheet of SVG. All text goes through this module, so it can vouch for the sizes.
//
// Positions are in ticks, from the corner inside the margins. A tick is a tenth of the text size,
// so there are six to a step. The file's own unit is a tenth of a point.
import markup
import ./geometry { Point, Rect }
import ./sheet { Sheet, line_height }

pub const ticks_per_step = 6
pub const line_ticks = line_height * ticks_per_step
pub const baseline_ticks = 9  // from the top of a line

pub fn in_ticks(steps: Point) -> Point { steps.scaled(ticks_per_step) }

pub fn rect_in_ticks(steps: Rect) -> Rect { steps.scaled(ticks_per_step) }

// A pen's width is in tenths of a tick. Figures differ in shape too, for printers with no color.
pub table Ink     | fill: Str | stroke: Str | pen: Int | is_dashed: Bool = false {
  home            | "#e8f0fa" | "#1d3557"   | 11
  reference       | "#ffffff" | "#2a7a62"   | 8        | true
  tab             | "#fff1d6" | "#a85a00"   | 8
  wire            | "none"    | "#1d3557"   | 10
  wire_end        | "#1d3557" | "none"      | 0
  wire_casing     | "none"    | "#ffffff"   | 50
  grid_line       | "none"    | "#e6e6e6"   | 5
  leader          | "none"    | "#b4b8bf"   | 5        | true
  small_home      | "#b9cbe3" | "none"      | 0
  small_reference | "#c5e2d8" | "none"      | 0
  small_tab       | "#f5dcae" | "none"      | 0
  small_wire      | "none"    | "#c9d0da"   | 4
  tie             | "none"    | "#c46a00"   | 8
  far_tie         | "none"    | "#e9b878"   | 7
  badge           | "#1d3557" | "#ffffff"   | 10
  backing         | "#ffffff" | "none"      | 0
  rule            | "none"    | "#1d3557"   | 10
  frame           | "none"    | "#8a8f98"   | 7
}

pub table Style | color: Str | weight: Str | is_double: Bool = false | is_italic: Bool = false {
  heading       | "#1d3557"  | "bold"      | true
  strong        | "#111111"  | "bold"
  plain         | "#111111"  | "normal"
  quiet         | "#5c626b"  | "normal"
  contact       | "#1d3557"  | "normal"    | false                   | true
  page_number   | "#ffffff"  | "bold"
  tab_address   | "#8a4500"  | "bold"
  home_address  | "#1f6650"  | "bold"
}

pub type Anchor = start | middle | end

pub type Segment = move(Point) | line(Point) | curve(control: Point, to: Point) | close

type Inscription { text: Text, baseline: Point, anchor: Anchor, style: Style, points: Int }

pub type Canvas {
  pub readonly sheet: Sheet,
  shapes: List<Html> = [],
  inscriptions: List<Inscription> = [],
}
  // No text is smaller than the chosen size.
  claim every inscription in @inscriptions { inscription.points >= @sheet.text_size }

pub fn Canvas.new(sheet: Sheet) -> Canvas { Canvas { sheet } }

fn Canvas.length(self, ticks: Int) -> Int { ticks * @sheet.text_size }

fn Canvas.x(self, ticks: Int) -> Int {
  (@sheet.paper_width - @sheet.width * @sheet.step()) / 2 + @length(ticks)
}

fn Canvas.y(self, ticks: Int) -> Int {
  (@sheet.paper_height - @sheet.height * @sheet.step()) / 2 + @length(ticks)
}

fn Canvas.pair(self, point: Point) -> Text { "{@x(point.x)},{@y(point.y)}" }

// `top` is at the top of the line of text.
pub fn Canvas.write(edit self, text: Str, top: Point, style: Style, anchor: Anchor = :start) {
  scale = if style.is_double { 2 } else { 1 }
  baseline = Point { x: top.x, y: top.y + baseline_ticks * scale }
  @inscriptions.push(Inscription {
    text,
    baseline,
    anchor,
    style,
    points: scale * @sheet.text_size,
  })
}

pub fn Canvas.draw(edit self, segments: [Segment], ink: Ink, boldness: Int = 1) {
  path = segments
    .map(segment => match segment {
      :move(to) => "M{@pair(to)}"
      :line(to) => "L{@pair(to)}"
      :curve(control, to) => "Q{@pair(control)} {@pair(to)}"
      :close => "Z"
    })
    .join(" ")
  pen = @length(boldness * ink.pen).ceil_div(10)
  dashes: Text = if ink.is_dashed { "{@length(3)} {@length(2)}" } else { "none" }
  @shapes.push("""
    <path class="{ink.name}" d="{path}" fill="{ink.fill}" stroke="{ink.stroke}" stroke-width="{pen}" stroke-dasharray="{dashes}"></path>

    """)
}

pub fn Canvas.line(edit self, from: Point, to: Point, ink: Ink) {
  @draw([:move(from), :line(to)], ink)
}

pub fn Canvas.polygon(edit self, corners: [Point], ink: Ink) {
  @draw(
    [Segment.move(corners[0])] + corners[1..].map(corner => Segment.line(corner)) + [Segment.close],
    ink,
  )
}

// Draws a rectangle with rounded corners, which is a disc if they're round enough.
pub fn Canvas.box(edit self, rect: Rect, radius: Int, ink: Ink) {
  start = Point { x: rect.center().x, y: rect.top }
  corners = [start] + rect.corners() + [start]
  @draw(rounded(corners, radius) + [Segment.close], ink)
}

// A path through some corners, between which it's level or upright.
pub fn rounded(corners: [Point], radius: Int) -> List<Segment> {
  var segments: List<Segment> = [:move(corners[0])]
  for at in 1..corners.size - 1 {
    corner = corners[at]
    segments.push(:line(corner.moved(geometry.side_toward(corner, corners[at - 1]), radius)))
    segments.push(
      :curve(corner, corner.moved(geometry.side_toward(corner, corners[at + 1]), radius))
    )
  }

  segments + [Segment.line(corners[corners.size - 1])]
}

fn Canvas.inscribe(self, inscription: Inscription) -> Html {
  (x, y) = (@x(inscription.baseline.x), @y(inscription.baseline.y))
  style = inscription.style

  // Upright text has no font-style, or an update would find every page of an older atlas changed.
  if style.is_italic {
    return """
      <text class="{style.name}" x="{x}" y="{y}" font-size="{10 * inscription.points}" font-weight="{style.weight}" font-style="italic" text-anchor="{inscription.anchor.name}" fill="{style.color}">{inscription.text}</text>

      """
  }

  """
    <text class="{style.name}" x="{x}" y="{y}" font-size="{10 * inscription.points}" font-weight="{style.weight}" text-anchor="{inscription.anchor.name}" fill="{style.color}">{inscription.text}</text>

    """
}

pub fn in_points(tenths: Int) -> Text { "{tenths / 10}.{tenths % 10}pt" }

// The text comes last, so that nothing is drawn over it.
pub fn Canvas.svg(self) -> Text {
  (width, height) = (@sheet.paper_width, @sheet.paper_height)
  texts = @inscriptions.map(inscription => @inscribe(inscription))
  svg: Html = """
    <svg xmlns="http://www.w3.org/2000/svg" width="{in_points(width)}" height="{in_points(height)}" viewBox="0 0 {width} {height}" font-family="DejaVu Sans Mono, Menlo, Consolas, Liberation Mono, monospace" stroke-linejoin="round">
    <rect width="{width}" height="{height}" fill="#ffffff"></rect>
    {@shapes}{texts}</svg>

    """
  svg.xml()
}
