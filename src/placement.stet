// Gives each figure on a page a grid square, so that arrows are short and seldom cross, and each
// tab is at the edge that it points to.
import random
import ./annealing
import ./geometry { Point, Side }
import ./grid { Grid, Square }
import ./plan { Arrow }

// Costs are in steps of wire.
const bend_cost = 8
const uphill_cost = 4  // Callers look best above their callees.
const crossing_cost = 40
const crowding_cost = 3    // for each figure in one of the eight squares around
const tab_pull = 200       // for each square between a tab and its edge
const headroom_cost = 200  // for a loop in the top row, which may have no room for it
const likely_clutter_saved = 2 * crossing_cost
const moves_per_figure = 2500

type Scene {
  squares: List<Square>,  // in reading order
  centers: List<Point>,   // of each square
  facings: List<Side?>,   // of each figure. Only tabs have one.
  arrows_of: List<List<Arrow>>,
  straight: List<Arrow>,  // the arrows that touch no hub
  straight_of: List<List<Arrow>>,
  grid: Grid,
  needs_headroom: List<Bool>,  // for each figure
}

// Which side of the line from a to b the point c is on.
fn turn(a: Point, b: Point, c: Point) -> Int {
  ((b.x - a.x) * (c.y - a.y) - (b.y - a.y) * (c.x - a.x)).sign()
}

// A line that runs over the end of another counts too, since its wire has to go around that box.
fn do_cross(a: Point, b: Point, c: Point, d: Point) -> Bool {
  if a == c or a == d or b == c or b == d { return false }
  if max(a.x, b.x) < min(c.x, d.x) or max(c.x, d.x) < min(a.x, b.x) { return false }
  if max(a.y, b.y) < min(c.y, d.y) or max(c.y, d.y) < min(a.y, b.y) { return false }
  turn(a, b, c) * turn(a, b, d) <= 0 and turn(c, d, a) * turn(c, d, b) <= 0
}

fn Scene.arrow_cost(self, arrow: Arrow, slots: [Size]) -> Int {
  (from, to) = (@squares[slots[arrow.from]], @squares[slots[arrow.to]])
  are_adjacent = (from.column - to.column).abs() + (from.row - to.row).abs() == 1
  @centers[slots[arrow.from]].distance(@centers[slots[arrow.to]])
    + Int(not are_adjacent) * bend_cost
    + Int(to.row < from.row) * uphill_cost
}

// What it costs that a figure is this far from its neighbors and from where it belongs. A figure
// past the last one is an empty square.
fn Scene.stretch(self, figure: Size, slots: [Size]) -> Int {
  if figure >= @facings.size { return 0 }

  here = @squares[slots[figure]]
  pull = match @facings[figure] {
    none => @centers[slots[figure]].distance(@grid.area.center()) / 5
      + Int(here.row == 0 and @needs_headroom[figure]) * headroom_cost
    some(:left) => tab_pull * here.column
    some(:right) => tab_pull * (@grid.columns - 1 - here.column)
    some(:top) => tab_pull * here.row
    some(:bottom) => tab_pull * (@grid.rows - 1 - here.row)
  }

  pull + @arrows_of[figure].sum(arrow => @arrow_cost(arrow, slots))
}

// What it costs that a figure and its arrows are in the way of others. This looks at the whole
// page.
fn Scene.clutter(self, figure: Size, slots: [Size]) -> Int {
  if figure >= @facings.size { return 0 }

  here = @squares[slots[figure]]
  near = slots[..@facings.size].count(slot => {
    (@squares[slot].column - here.column).abs() <= 1 and (@squares[slot].row - here.row).abs() <= 1
  })

  crossings = @straight_of[figure].sum(arrow => {
    (from, to) = (@centers[slots[arrow.from]], @centers[slots[arrow.to]])
    @straight.count(
      other => do_cross(from, to, @centers[slots[other.from]], @centers[slots[other.to]])
    )
  })

  crowding_cost * near + crossing_cost * crossings
}

// Whether swapping two figures adds no more than `allowance` to the cost. Clutter is slow to count,
// so a swap that stretches too far is refused without it.
fn Scene.is_worth_swapping(self, edit slots: [Size], a: Size, b: Size, allowance: Int) -> Bool {
  claim slots == old slots

  var added = -@stretch(a, slots) - @stretch(b, slots)
  slots.swap(a, b)
  added += @stretch(a, slots) + @stretch(b, slots)
  is_promising = added <= allowance + likely_clutter_saved
  if is_promising { added += @clutter(a, slots) + @clutter(b, slots) }
  slots.swap(a, b)
  is_promising and added - @clutter(a, slots) - @clutter(b, slots) <= allowance
}

spec fn are_distinct(slots: [Size]) -> Bool {
  every a in 0..slots.size {
    every b in 0..a { slots[a] != slots[b] }
  }
}

// Returns a square's index for each figure, followed by those of the empty squares.
fn Scene.anneal(self, seed: Int, pins: Map<Size, Square>) -> List<Size> {
  claim result.size == @centers.size and are_distinct(result)
  claim every slot in result { slot < @centers.size }

  var slots: List<Size> = List.filled_by(@centers.size, slot => slot), rng = random.new(seed)
  for figure, square in pins {
    holder = slots.find_where(slot => @squares[slot] == square) else panic("a pin is on the grid")
    slots.swap(figure, holder)
  }

  // The loose figures come first, and then the empty squares.
  loose = List.filled_by(slots.size, at => Size(at)).filter(at => not pins.has(at))
  loose_figures = @facings.size - pins.size
  move_count = moves_per_figure * loose_figures
  for move in 0..move_count {
    a = loose[rng.below(loose_figures)]
    b = loose[rng.below(loose.size)]
    allowance = annealing.allowance(edit rng, annealing.temperature(100.0, 4.0, move, move_count))
    if @is_worth_swapping(edit slots, a, b, allowance) { slots.swap(a, b) }
  }

  slots
}

// Lists the arrows that start or end at each figure.
fn by_figure(arrows: [Arrow], figure_count: Size) -> List<List<Arrow>> {
  var arrows_of = List.filled(figure_count, List<Arrow>())
  for arrow in arrows {
    arrows_of[arrow.from].push(arrow)
    arrows_of[arrow.to].push(arrow)
  }

  arrows_of
}

// The arrows' ends, the hubs and the keys of `pins` are positions in `facings`. A figure that's
// pinned to a square stays there. Each seed gives another layout for the rest.
//
// A hub's crossings aren't counted. Its wires branch from a few trunks, so straight lines say
// little about them, and counting them would take most of the time.
pub fn place(
  grid: Grid,
  facings: [Side?],
  arrows: [Arrow],
  seed: Int,
  hubs: Set<Size> = Set(),
  pins: Map<Size, Square> = Map(),
) -> List<Square> {
  require facings.size <= grid.square_count()
  claim result.size == facings.size
  claim every a in 0..result.size {
    every b in 0..a { result[a] != result[b] }
  }

  claim every square in result { grid.has(square) }

  arrows_of = by_figure(arrows, facings.size)
  straight = arrows.filter(arrow => not hubs.has(arrow.from) and not hubs.has(arrow.to))
  straight_of = by_figure(straight, facings.size)
  squares = List.filled_by(grid.square_count(), slot => grid.square_at(slot))
  centers = squares.map(square => grid.bounds(square).center())

  // A free layout gathers in the middle, but pins may draw a figure with a loop to the top.
  needs_headroom =
    arrows_of.map(own => not pins.is_empty() and own.any(each => each.from == each.to))
  scene = Scene {
    squares,
    centers,
    facings,
    arrows_of,
    straight,
    straight_of,
    grid,
    needs_headroom,
  }

  slots = scene.anneal(seed, pins)
  slots[..facings.size].map(slot => grid.square_at(slot))
}
