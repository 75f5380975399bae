// The course of each line in the overview. It's plotted over the whole wall, as if the sheets lay
// edge to edge, and then cut at the seams between them.
//
// Positions are in ticks, from the top left corner of the wall.
import random
import ./geometry { Point, Rect }
import ./wall { Tie, Wall }

pub data Chart {
  wall: Wall,
  tile: Point,          // the size of each page's share of the wall
  sheet: Point,         // the size of each sheet's, which is a whole number of tiles
  numbers: List<Rect>,  // for each page. Each is well inside its tile.
  words: List<Rect>,    // These hide any line that passes under them.
}

// Where a line starts, bends and ends.
type Course = List<Point>

// The part of a line that's on the sheet in this column and row, measured from that sheet's corner.
pub data Leg { tie: Tie, sheet: Point, points: List<Point> }

const clearance = 4  // between a line and anything that it mustn't touch
const cell_size = 2
const tries_per_tile = 40

// What each thing costs a reader, in ticks of extra line.
const bend_cost = 40    // and as much again for each level of clutter there
const clutter_cost = 4  // for each cell and level
const gate_cost = 60
const near_gate_cost = 30  // for each tick too near
const shared_gate_cost = 100_000

// A line is a little less than this many ticks wide.
pub fn boldness(tie: Tie) -> Int { min(tie.count, 10) }

// The multiples of `pitch` that lie between two numbers.
fn seams_between(a: Int, b: Int, pitch: Int) -> List<Int> {
  first = min(a, b) / pitch + 1
  List.filled_by(max(a, b) / pitch + 1 - first, at => (first + at) * pitch)
}

// The places where a straight piece passes from one sheet to the next, in order.
fn Chart.gates(self, from: Point, to: Point) -> List<Point> {
  (across, down) = (to.x - from.x, to.y - from.y)
  sideways = seams_between(from.x, to.x, @sheet.x)
    .map(x => Point { x, y: from.y + down * (x - from.x) / across })
  upright = seams_between(from.y, to.y, @sheet.y)
    .map(y => Point { x: from.x + across * (y - from.y) / down, y })
  (sideways + upright).sorted_by(gate => gate.distance(from))
}

fn Chart.along_seam(self, gate: Point, ticks: Int) -> Point {
  gate.moved(if gate.x % @sheet.x == 0 { :bottom } else { :right }, ticks)
}

fn Chart.legs(self, tie: Tie, course: Course) -> List<Leg> {
  var runs: List<Course> = [[course[0]]]
  for at in 1..course.size {
    for gate in @gates(course[at - 1], course[at]) {
      runs[runs.size - 1].push(gate)
      runs.push([gate])
    }

    runs[runs.size - 1].push(course[at])
  }

  runs.map(run => {
    inside = Rect.between(run[0], run[1]).center()
    sheet = Point { x: inside.x / @sheet.x, y: inside.y / @sheet.y }
    points =
      run.map(point => Point { x: point.x - sheet.x * @sheet.x, y: point.y - sheet.y * @sheet.y })
    Leg { tie, sheet, points }
  })
}

fn Chart.bounds(self) -> Rect {
  right = (@wall.columns * @tile.x).round_up(@sheet.x)
  Rect { left: 0, top: 0, right, bottom: (@wall.rows() * @tile.y).round_up(@sheet.y) }
}

// Each sheet's share of the wall, even if it has no pages and so isn't printed.
fn Chart.sheets(self) -> List<Rect> {
  (columns, rows) = (@bounds().right / @sheet.x, @bounds().bottom / @sheet.y)
  List.filled_by(columns * rows, at => {
    (left, top) = (at % columns * @sheet.x, at / columns * @sheet.y)
    Rect { left, top, right: left + @sheet.x, bottom: top + @sheet.y }
  })
}

// No line can be followed through a sheet's corner, or across a sheet that isn't printed.
fn Chart.dead_ends(self) -> List<Rect> {
  @sheets().map(sheet => {
    has_pages = sheet.top / @tile.y * @wall.columns + sheet.left / @tile.x < @wall.page_count
    if has_pages { Rect.at(Point { x: sheet.left, y: sheet.top }) } else { sheet }
  })
}

// A course that's always clear, since it keeps just inside the tiles' top and left edges. It starts
// at the later page and climbs first, because only the last row can lack pages.
fn Chart.staircase(self, tie: Tie) -> Course {
  (start, end) = (@wall.position(tie.b), @wall.position(tie.a))
  var places: List<Point> = [start], at = start
  while at != end {
    (across, up) = ((end.x - at.x).abs(), at.y - end.y)
    if up > 0 and up * (end.x - start.x).abs() >= across * (start.y - end.y) {
      at.y -= 1
    } else {
      at.x += (end.x - at.x).sign()
    }

    places.push(at)
  }

  inset = clearance + 2
  [@numbers[tie.b].center()]
    + places.map(place => Point { x: place.x * @tile.x + inset, y: place.y * @tile.y + inset })
    + [@numbers[tie.a].center()]
}

// How hard each place would make it to follow a line.
type Clutter {
  bounds: Rect,
  levels: List<List<u8>>,               // for each cell, by row and column
  gate_costs: Map<Point, Int> = Map(),  // on the seams, near where a line already crosses
}

fn Clutter.new(chart: Chart) -> Clutter {
  bounds = chart.bounds()
  row = List.filled(bounds.right / cell_size + 1, u8(0))
  var clutter = Clutter { bounds, levels: List.filled(bounds.bottom / cell_size + 1, row) }
  for words in chart.words { clutter.mark(words, 1) }
  for number in chart.numbers { clutter.mark(number.grown(2 * clearance), 1) }
  for sheet in chart.sheets() {
    clutter.mark(Rect { ..sheet, right: sheet.left }.grown(clearance), 2)
    clutter.mark(Rect { ..sheet, bottom: sheet.top }.grown(clearance), 2)
  }

  clutter
}

fn Clutter.mark(edit self, area: Rect, level: u8) {
  on_wall = area.within(@bounds)
  for row in on_wall.top / cell_size..=on_wall.bottom / cell_size {
    for column in on_wall.left / cell_size..=on_wall.right / cell_size {
      @levels[row][column] = max(@levels[row][column], level)
    }
  }
}

fn Clutter.level(self, spot: Point) -> Int { @levels[spot.y / cell_size][spot.x / cell_size] }

// Visits points along a straight piece, about a cell apart.
fn walk(from: Point, to: Point, visit: fn(Point)) {
  (across, down) = (to.x - from.x, to.y - from.y)
  count = max(across.abs(), down.abs()) / cell_size + 1
  for at in 0..count {
    visit(Point { x: from.x + across * at / count, y: from.y + down * at / count })
  }
}

fn Clutter.add(edit self, chart: Chart, course: Course, width: Int) {
  for at in 1..course.size {
    walk(course[at - 1], course[at], spot => {
      @mark(Rect.at(spot).grown(width / 2 + cell_size), 1)
      @mark(Rect.at(spot).grown(width / 2), 3)
    })

    reach = width + 2 * clearance
    for gate in chart.gates(course[at - 1], course[at]) {
      for offset in -reach..=reach {
        @gate_costs.get_or_insert(chart.along_seam(gate, offset), 0) += near_gate_cost
            * (reach - offset.abs())
          + Int(offset.abs() <= width / 2) * shared_gate_cost
      }
    }
  }
}

// The search for one line's course.
type Search {
  chart: read Chart,
  clutter: read Clutter,
  width: Int,
  field: Rect,  // Every bend is in here.
  obstacles: List<Rect>,
}

// Whether a line may take this way. It never bends on a seam.
fn Search.is_clear(self, way: Course) -> Bool {
  for at, point in way {
    if not (@field.has(point)
        and clearance <= point.x % @chart.sheet.x <= @chart.sheet.x - clearance
        and clearance <= point.y % @chart.sheet.y <= @chart.sheet.y - clearance) {
      return false
    }

    if at > 0 and @obstacles.any(obstacle => obstacle.meets(way[at - 1], point)) { return false }
  }

  true
}

// The cost of each straight piece.
fn Search.costs(self, way: Course) -> List<Int> {
  List.filled_by(way.size - 1, at => {
    (from, to) = (way[at], way[at + 1])
    var cost = bend_cost * (1 + @clutter.level(to))
      + ((to.x - from.x).pow(2) + (to.y - from.y).pow(2)).isqrt()
    walk(from, to, spot => { cost += clutter_cost * @clutter.level(spot) })
    for gate in @chart.gates(from, to) {
      cost += gate_cost
      for offset in -@width / 2..=@width / 2 {
        cost += @clutter.gate_costs.get(@chart.along_seam(gate, offset)) else 0
      }
    }

    cost
  })
}

// Another way between the ends of some pieces, with up to two bends that are near them.
fn Search.detour(self, pieces: [Point], edit rng: random.Rng) -> Course {
  var way: Course = [pieces[0]]
  for _ in 0..rng.below(3) {
    at = rng.below(pieces.size - 1)
    (from, to, quarters) = (pieces[at], pieces[at + 1], rng.between(0, 4))
    reach = @chart.tile.y >> rng.below(4)
    way.push(Point {
      x: from.x + (to.x - from.x) * quarters / 4 + rng.between(-reach, reach),
      y: from.y + (to.y - from.y) * quarters / 4 + rng.between(-reach, reach),
    })
  }

  way + [pieces[pieces.size - 1]]
}

// Only ever takes a way that's clear, so the result is as clear as the staircase.
fn Search.improve(self, staircase: Course, edit rng: random.Rng) -> Course {
  straight: Course = [staircase[0], staircase[staircase.size - 1]]
  var course = if @is_clear(straight) { straight } else { staircase }
  var costs = @costs(course)
  tries = tries_per_tile * (staircase.size - 2)
  for done in 0..4 * tries {
    // It goes on for longer if the line crosses a seam just where another does.
    if done >= tries and costs.sum() < shared_gate_cost { break }

    first = rng.below(costs.size)
    last = rng.between(first + 1, min(first + 4, costs.size))
    way = @detour(course[first..last + 1], edit rng)
    if not @is_clear(way) { continue }

    way_costs = @costs(way)
    if way_costs.sum() < costs[first..last].sum() {
      course = course[..first] + way + course[last + 1..]
      costs = costs[..first] + way_costs + costs[last..]
    }
  }

  course
}

// Each line joins its pages' numbers and touches no other. The short ones go first, so that they
// stay straight and the long ones bend around them.
pub fn Chart.plot(self, ties: [Tie]) -> List<Leg> {
  var clutter = Clutter.new(self), rng = random.new(0), legs = List<Leg>()
  dead_ends = @dead_ends().map(area => area.grown(clearance))
  for tie in ties.sorted_by(
    tie => (@wall.position(tie.a).distance(@wall.position(tie.b)), -tie.count)
  ) {
    field = Rect.between(@numbers[tie.a].center(), @numbers[tie.b].center())
      .grown(max(@tile.x, @tile.y))
      .within(@bounds())
    var obstacles = copy dead_ends
    for page, number in @numbers {
      if page != tie.a and page != tie.b {
        obstacles.push(number.grown(clearance + boldness(tie) / 2))
      }
    }

    obstacles.retain(obstacle => obstacle.overlaps(field))
    course = Search { chart: self, clutter, width: boldness(tie), field, obstacles }.improve(
      @staircase(tie),
      edit rng,
    )
    clutter.add(self, course, boldness(tie))
    legs.extend(@legs(tie, course))
  }

  legs
}
