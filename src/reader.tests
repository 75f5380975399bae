// Reads a sheet's SVG as a person would read the paper: by where the ink is. It shares no code with
// the program, so the tests that use it check the finished drawings.
import unicode

pub data Area { left: Int, top: Int, right: Int, bottom: Int }

pub fn Area.covers(self, other: Area) -> Bool {
  @left <= other.left and other.right <= @right and @top <= other.top and other.bottom <= @bottom
}

pub fn Area.has(self, spot: (Int, Int)) -> Bool {
  @left <= spot.0 <= @right and @top <= spot.1 <= @bottom
}

pub fn Area.touches(self, other: Area) -> Bool {
  @left <= other.right and other.left <= @right and @top <= other.bottom and other.top <= @bottom
}

pub fn Area.grown(self, by: Int) -> Area {
  Area { left: @left - by, top: @top - by, right: @right + by, bottom: @bottom + by }
}

pub fn Area.inside(self) -> Area { @grown(-1) }

// Whether the two make a plus sign, with each running right through the other.
pub fn Area.crosses(self, other: Area) -> Bool {
  runs_through(self, other) or runs_through(other, self)
}

fn runs_through(level: Area, upright: Area) -> Bool {
  level.left < upright.left
    and upright.right < level.right
    and upright.top < level.top
    and level.bottom < upright.bottom
}

pub fn Area.middle(self) -> (Int, Int) { ((@left + @right) / 2, (@top + @bottom) / 2) }

pub fn around(points: [(Int, Int)]) -> Area {
  xs = points.map(point => point.0).sorted()
  ys = points.map(point => point.1).sorted()
  Area { left: xs[0], top: ys[0], right: xs[xs.size - 1], bottom: ys[ys.size - 1] }
}

pub type Shade = clear | white | pale | dark

pub data Words { kind: Text, text: Text, size: Int, area: Area, shade: Shade, is_italic: Bool }

// A rounded corner is read as a sharp one.
pub data Stroke { kind: Text, points: List<(Int, Int)>, fill: Shade, pen: Shade, width: Int }

// The strokes are in the order that they're painted.
pub data Printed { paper: Area, words: List<Words>, strokes: List<Stroke> }

fn attribute(line: Str, name: Str) -> Text {
  (line.cut_text(" {name}=\"").1 else panic("no {name} in {line}")).cut('"').0
}

fn number(text: Str) -> Int { text.to_int() else panic("{text} isn't a number") }

fn shade(color: Str) -> Shade {
  if color == "none" { return :clear }
  if color == "#ffffff" { return :white }
  brightness = [1, 3, 5].sum(at => color[at..at + 2].parse_digits(16) else panic("not a color"))
  if brightness < 3 * 128 { :dark } else { :pale }
}

fn read_words(line: Str) -> Words {
  escaped = (line.cut('>').1 else panic("an unfinished tag")).cut('<').0
  text = escaped
    .replace("&lt;", "<")
    .replace("&gt;", ">")
    .replace("&quot;", "\"")
    .replace("&#39;", "'")
    .replace("&amp;", "&")
  size = number(attribute(line, "font-size"))
  width = unicode.display_width(text) * size * 6 / 10
  left = number(attribute(line, "x")) - match attribute(line, "text-anchor")[..] {
    "middle" => width / 2
    "end" => width
    else => 0
  }

  y = number(attribute(line, "y"))
  area = Area { left, top: y - size * 8 / 10, right: left + width, bottom: y + size / 4 }
  Words {
    kind: attribute(line, "class"),
    text,
    size,
    area,
    shade: shade(attribute(line, "fill")),
    is_italic: line.cut('>').0.contains(` font-style="italic"`),
  }
}

fn read_stroke(line: Str) -> Stroke {
  path = attribute(line, "d")
  parts = path.split(' ').list()
  var points = List<(Int, Int)>()
  for at, part in parts {
    leads_to_curve = parts.get(at + 1) is some(next) and next.starts_with("Q")
    ends_in_curve = at == parts.size - 1 and part[0].is_digit()
    if part[0] is 'M' | 'Q' or (part[0] == 'L' and not leads_to_curve) or ends_in_curve {
      (x, y) = part[Int(not ends_in_curve)..].cut(',')
      points.push((number(x), number(y else panic("a point has two numbers"))))
    }
  }

  Stroke {
    kind: attribute(line, "class"),
    points,
    fill: shade(attribute(line, "fill")),
    pen: shade(attribute(line, "stroke")),
    width: number(attribute(line, "stroke-width")),
  }
}

pub fn read(svg: Str) -> Printed {
  lines = svg.lines()

  // Text is painted last, so no shape can hide it.
  first_text = lines.find_where(line => line.starts_with("<text")) else panic("no text")
  expect lines[first_text..lines.size - 1].all(line => line.starts_with("<text"))

  sides = attribute(lines[0], "viewBox").split(' ').map(part => number(part))
  Printed {
    paper: Area { left: 0, top: 0, right: sides[2], bottom: sides[3] },
    words: lines.filter(line => line.starts_with("<text")).map(line => read_words(line)),
    strokes: lines.filter(line => line.starts_with("<path")).map(line => read_stroke(line)),
  }
}

// A home, a reference or a tab. Its name has no spaces, since a line may end at one.
pub data Figure { kind: Text, name: Text, caption: Text, square: Text, outline: List<(Int, Int)> }

// Looks up from an area for the nearest letter, and to the left for the nearest number.
fn Printed.square_of(self, area: Area) -> Text {
  frame =
    around((@strokes.first_where(stroke => stroke.kind == "frame") else panic("no frame")).points)
  ruler = @words.filter(words => words.kind == "quiet" and words.text.size <= 3)
  (x, y) = area.middle()
  letter = ruler
    .filter(words => words.area.bottom < frame.top)
    .min_by(words => (words.area.middle().0 - x).abs())
  digits = ruler
    .filter(words => words.area.right < frame.left)
    .min_by(words => (words.area.middle().1 - y).abs())
  "{letter?.text else panic("no letters")}{digits?.text else panic("no numbers")}"
}

// Each column and each row of the grid starts with a line.
pub fn Printed.square_count(self) -> Int {
  lines = @strokes.filter(stroke => stroke.kind == "grid_line").map(line => around(line.points))
  lines.count(line => line.left == line.right) * lines.count(line => line.top == line.bottom)
}

pub fn Printed.figures(self) -> List<Figure> {
  @strokes.filter(stroke => stroke.kind[..] is "home" | "reference" | "tab").map(stroke => {
    inside = @words.filter(words => around(stroke.points).covers(words.area))
    name = inside.filter(words => not words.kind.ends_with("address")).map(words => words.text)
    caption = inside.filter(words => words.kind.ends_with("address")).map(words => words.text)
    Figure {
      kind: stroke.kind,
      name: name.join("").replace(" ", ""),
      caption: caption.join(""),
      square: @square_of(around(stroke.points)),
      outline: stroke.points,
    }
  })
}

pub fn Stroke.pieces(self) -> List<Area> {
  List.filled_by(@points.size - 1, at => around(@points[at..at + 2]))
}

// Where the ink is, for a filled shape or for a line of level and upright pieces.
pub fn Stroke.ink(self) -> List<Area> {
  if @fill is not :clear { return [around(@points)] }
  @pieces().map(piece => piece.grown(@width / 2))
}

pub fn Stroke.is_wire(self) -> Bool { @kind == "wire" and @pen is :dark and @width > 0 }

fn Stroke.is_mark(self) -> Bool { @kind == "wire_end" and @fill is :dark }

pub fn Printed.dots(self) -> List<Area> {
  @strokes
    .filter(stroke => stroke.is_mark() and stroke.points.size > 3)
    .map(dot => around(dot.points))
}

// Whether the wire runs through the middle of the dot, and is thin enough for the dot to show.
pub fn Stroke.has_dot(self, dot: Area) -> Bool {
  spot = around([dot.middle()])
  dot.covers(spot.grown(@width)) and @pieces().any(piece => piece.covers(spot))
}

// Follows the wires from every bare end to every arrowhead that it's joined to. Only a dot joins
// two wires. Returns pairs of positions in `figures`.
pub fn Printed.arrows(self, figures: [Figure]) -> List<(Int, Int)> {
  arrowheads = @strokes.filter(stroke => stroke.is_mark() and stroke.points.size == 3)
  dots = @dots()
  var rest = @strokes.filter(stroke => stroke.is_wire()), arrows = List<(Int, Int)>()
  while rest.pop() is some(first) {
    var joined: List<Stroke> = [first], tails = List<Int>(), heads = List<Int>()
    var reached = dots.filter(dot => first.has_dot(dot))
    while rest.find_where(wire => reached.any(dot => wire.has_dot(dot))) is some(at) {
      wire = rest.remove(at)
      reached.extend(dots.filter(dot => wire.has_dot(dot)))
      joined.push(wire)
    }

    for end in joined.flat_map(wire => [wire.points[0], wire.points[wire.points.size - 1]]) {
      head = arrowheads.first_where(head => around(head.points[1..]).middle() == end)
      touching = around([head?.points[0] else end])
      figure = figures.find_where(figure => around(figure.outline).covers(touching)) else continue
      if head is none { tails.push(figure) } else { heads.push(figure) }
    }

    for tail in tails { arrows.extend(heads.map(head => (tail, head))) }
  }

  arrows
}

// A page as the overview shows it. Its place is its column and row on that sheet.
pub data Tile { page: Int, frame: Area, badge: Area, place: (Int, Int) }

pub fn Printed.tiles(self) -> List<Tile> {
  frames = @strokes.filter(stroke => stroke.kind == "frame").map(stroke => around(stroke.points))
  (lefts, tops) = (Set.of(frames.map(frame => frame.left)), Set.of(frames.map(frame => frame.top)))
  frames.map(frame => {
    [badge] = @words.filter(words => words.kind == "page_number" and frame.covers(words.area))
      else panic("a tile has one page number")
    disc = @strokes.first_where(
      stroke => stroke.kind == "badge" and around(stroke.points).covers(badge.area)
    ) else panic("a page number has a badge")
    place = (lefts.count(left => left < frame.left), tops.count(top => top < frame.top))
    Tile { page: number(badge.text), frame, badge: around(disc.points), place }
  })
}

pub fn Stroke.is_tie(self) -> Bool {
  @kind.ends_with("tie") and @pen is :pale | :dark and @width > 0
}

// Spots along a line, so close that its ink joins them.
pub fn Stroke.spots(self) -> List<(Int, Int)> {
  var spots: List<(Int, Int)> = [@points[0]]
  for at, (x, y) in @points[1..] {
    (across, down) = (x - @points[at].0, y - @points[at].1)
    count = max(across.abs(), down.abs()) / @width + 1
    for left in reverse 0..count {
      spots.push((x - across * left / count, y - down * left / count))
    }
  }

  spots
}

pub fn Stroke.runs_over(self, area: Area) -> Bool {
  near = area.grown(@width / 2)
  around(@points).touches(near) and @spots().any(spot => near.has(spot))
}

// The longest stretch over which the middle of this line is in the other's ink.
pub fn Stroke.stretch_along(self, other: Stroke) -> Int {
  if not around(@points).touches(around(other.points).grown(other.width)) { return 0 }

  pieces = other.ink()
  var longest = 0, start: (Int, Int)? = none
  for spot in @spots() {
    if not other.has_ink_at(pieces, spot) {
      start = none
    } else if start is some((x, y)) {
      longest = max(longest, max((spot.0 - x).abs(), (spot.1 - y).abs()))
    } else {
      start = spot
    }
  }

  longest
}

fn Stroke.has_ink_at(self, pieces: [Area], spot: (Int, Int)) -> Bool {
  for at, piece in pieces {
    if not piece.has(spot) { continue }

    (x, y) = @points[at]
    (across, down) = (@points[at + 1].0 - x, @points[at + 1].1 - y)
    aside = (across * (spot.1 - y) - down * (spot.0 - x)).abs()
    if 2 * aside <= @width * (across * across + down * down).isqrt() { return true }
  }

  false
}

// The part of a line that's on one sheet of the overview, once those are laid edge to edge.
data Strand { sheet: Size, line: Stroke }

fn Strand.ends(self) -> List<(Int, Int)> { [@line.points[0], @line.points[@line.points.size - 1]] }

// A line in the overview, and each page whose number it touches on its way.
pub data Tie { from: Int, to: Int, touched: Set<Int>, kind: Text, width: Int }

// Follows each line from a page's number to its other end. At a sheet's edge, it has to carry on at
// the same spot on the next sheet, where no other line can be taken for it.
pub fn ties(overviews: [Printed]) -> List<Tie> {
  frames = overviews[0].tiles().map(tile => tile.frame)
  edges = around(frames.flat_map(frame => [(frame.left, frame.top), (frame.right, frame.bottom)]))
    .grown(overviews[0].words[1].size * 4 / 10)

  var strands = List<Strand>(), numbers = Map<Int, Area>()
  for at, sheet in overviews {
    (column, row) = sheet.overview_place()
    shift = (column * (edges.right - edges.left), row * (edges.bottom - edges.top))
    for tile in sheet.tiles() {
      Area { left, top, right, bottom } = tile.badge
      numbers[tile.page] = around(shifted([(left, top), (right, bottom)], shift))
    }

    for line in sheet.strokes.filter(stroke => stroke.is_tie()) {
      expect edges.covers(around(line.points))
      strands.push(Strand {
        sheet: at,
        line: Stroke { ..line, points: shifted(line.points, shift) },
      })
    }
  }

  var ties = List<Tie>(), followed = Set<Int>()
  for first, strand in strands {
    if followed.has(first) { continue }

    start = strand.ends().first_where(end => page_at(numbers, end) is not none) else continue
    ties.push(follow(strands, numbers, first, start, edit followed))
  }

  expect followed.size == strands.size
  ties
}

fn shifted(points: [(Int, Int)], by: (Int, Int)) -> List<(Int, Int)> {
  points.map(((x, y)) => (x + by.0, y + by.1))
}

fn page_at(numbers: Map<Int, Area>, spot: (Int, Int)) -> Int? {
  numbers.keys().first_where(page => numbers[page].has(spot))
}

fn follow(
  strands: [Strand],
  numbers: Map<Int, Area>,
  first: Int,
  start: (Int, Int),
  edit followed: Set<Int>,
) -> Tie {
  from = page_at(numbers, start) else panic("a line starts at no page")
  (kind, width) = (strands[first].line.kind, strands[first].line.width)
  var at = first, spot = start, touched = Set<Int>()
  loop {
    strand = strands[at]
    expect followed.add(at) and strand.line.kind == kind and strand.line.width == width
    touched.extend(numbers.keys().filter(page => strand.line.runs_over(numbers[page])))
    spot = strand.ends()[Int(strand.ends()[0] == spot)]
    if page_at(numbers, spot) is some(to) { return Tie { from, to, touched, kind, width } }

    onward = List.filled_by(strands.size, other => other).filter(other => {
      near = around([spot]).grown((width + strands[other].line.width) / 2)
      strands[other].sheet != strand.sheet and strands[other].ends().any(end => near.has(end))
    })

    expect onward.size == 1 and strands[onward[0]].ends().has(spot)
    at = onward[0]
  }
}

// The column and row that an overview's heading gives it: B1 is to the right of A1, and A2 is
// below.
fn Printed.overview_place(self) -> (Int, Int) {
  name = @words[0].text.strip_prefix("Overview ") else "A1"
  (Int(name[0] - 'A'), number(name[1..]) - 1)
}

// Each page's column and row.
pub data Wall { places: Map<Int, (Int, Int)> }

// Lays the overview's sheets side by side, as their headings say.
pub fn wall(overviews: [Printed]) -> Wall {
  first = overviews[0].tiles()
  (columns, rows) = (first.count(tile => tile.place.1 == 0), first.count(tile => tile.place.0 == 0))
  var places = Map<Int, (Int, Int)>()
  for sheet in overviews {
    (column, row) = sheet.overview_place()
    (left, top) = (column * columns, row * rows)
    for tile in sheet.tiles() {
      places[tile.page] = (left + tile.place.0, top + tile.place.1)
    }
  }

  Wall { places }
}

// How many places to the right and down one page hangs from another.
pub fn Wall.offset(self, from: Int, to: Int) -> (Int, Int) {
  (@places[to].0 - @places[from].0, @places[to].1 - @places[from].1)
}

// Returns each name in the index, with its address and then those of its repeats.
pub fn index_entries(sheets: [Printed]) -> List<(Text, List<Text>)> {
  var entries = List<(Text, List<Text>)>(), name = ""
  for sheet in sheets {
    rule = sheet.strokes[0].points[0].1
    for words in sheet.words.filter(words => words.area.top > rule) {
      addresses =
        words.text.trim_prefix("also ").trim_suffix(",").split_text(", ").map(part => Text(part))
      if words.kind == "plain" {
        name += words.text.replace(" ", "")
      } else if words.kind == "strong" {
        entries.push((replace(edit name, ""), addresses))
      } else if not words.is_italic
          and addresses.all(
            part => part.size > 1 and part[0] == 'p' and part[1].is_digit() and part.count(" ") == 1
          ) {
        entries[entries.size - 1].1.extend(addresses)
      }
    }
  }

  entries
}

// Returns each name in the index that has a contact, and that contact, both without their spaces.
// A contact is in italics, and starts on the line below its entry, further in than the name.
pub fn index_contacts(sheets: [Printed]) -> Map<Text, Text> {
  var contacts = Map<Text, Text>(), name = "", owner = ""
  for sheet in sheets {
    rule = sheet.strokes[0].points[0].1
    body = sheet.words.filter(words => words.area.top > rule)
    for at, words in body {
      if words.kind == "plain" { name += words.text.replace(" ", "") }
      if words.kind == "strong" { owner = replace(edit name, "") }
      if not words.is_italic { continue }

      if not contacts.has(owner) {
        (entry, address) = (body[at - 2].area, body[at - 1])
        expect address.kind == "strong" and address.area.top == entry.top
        expect 0 < words.area.top - entry.bottom < words.size
        expect entry.left < words.area.left and words.area.right <= address.area.right
      } else if words.area.top > body[0].area.top {
        expect body[at - 1].is_italic and body[at - 1].area.left == words.area.left
      }

      contacts.get_or_insert(owner, "").add(words.text.replace(" ", ""))
    }
  }

  contacts
}
