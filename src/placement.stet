// Gives each figure on a page a grid square, so that arrows are short and seldom cross, and each
// tab is at the edge that it points to.
import random
import ./annealing
import ./geometry { Point, Side }
import ./grid { Grid, Square }
import ./plan { Arrow }

// Costs are in steps of wire.
const bend_cost = 8
const uphill_cost = 4  // Callers look best above their callees.
const crossing_cost = 40
const crowding_cost = 3  // for each figure in one of the eight squares around
const tab_pull = 200     // for each square between a tab and its edge
const moves_per_figure = 1500

type Scene {
  squares: List<Square>,  // in reading order
  centers: List<Point>,   // of each square
  facings: List<Side?>,   // of each figure. Only tabs have one.
  arrows: List<Arrow>,
  arrows_of: List<List<Arrow>>,
  grid: Grid,
}

// Which side of the line from a to b the point c is on.
fn turn(a: Point, b: Point, c: Point) -> Int {
  ((b.x - a.x) * (c.y - a.y) - (b.y - a.y) * (c.x - a.x)).sign()
}

// A line that runs over the end of another counts too, since its wire has to go around that box.
fn do_cross(a: Point, b: Point, c: Point, d: Point) -> Bool {
  if a == c or a == d or b == c or b == d { return false }
  if max(a.x, b.x) < min(c.x, d.x) or max(c.x, d.x) < min(a.x, b.x) { return false }
  if max(a.y, b.y) < min(c.y, d.y) or max(c.y, d.y) < min(a.y, b.y) { return false }
  turn(a, b, c) * turn(a, b, d) <= 0 and turn(c, d, a) * turn(c, d, b) <= 0
}

fn Scene.arrow_cost(self, arrow: Arrow, slots: [Size]) -> Int {
  from = @centers[slots[arrow.from]]
  to = @centers[slots[arrow.to]]
  are_adjacent = (slots[arrow.from] - slots[arrow.to]).abs() == 1 and from.y == to.y
    or (slots[arrow.from] - slots[arrow.to]).abs() == @grid.columns
  crossings = @arrows.count(other => {
    do_cross(from, to, @centers[slots[other.from]], @centers[slots[other.to]])
  })

  from.distance(to)
    + Int(not are_adjacent) * bend_cost
    + Int(to.y < from.y) * uphill_cost
    + crossings * crossing_cost
}

// The part of the whole cost that changes when this figure moves.
fn Scene.cost_of(self, figure: Size, slots: [Size]) -> Int {
  if figure >= @facings.size { return 0 }  // It's an empty square.

  here = @squares[slots[figure]]
  pull = match @facings[figure] {
    none => @centers[slots[figure]].distance(@grid.area.center()) / 5
    some(:left) => tab_pull * here.column
    some(:right) => tab_pull * (@grid.columns - 1 - here.column)
    some(:top) => tab_pull * here.row
    some(:bottom) => tab_pull * (@grid.rows - 1 - here.row)
  }

  near = slots[..@facings.size].count(slot => {
    (@squares[slot].column - here.column).abs() <= 1 and (@squares[slot].row - here.row).abs() <= 1
  })

  pull + crowding_cost * near + @arrows_of[figure].sum(arrow => @arrow_cost(arrow, slots))
}

spec fn are_distinct(slots: [Size]) -> Bool {
  every a in 0..slots.size {
    every b in 0..a { slots[a] != slots[b] }
  }
}

// Returns a square's index for each figure, followed by those of the empty squares.
fn Scene.anneal(self, seed: Int) -> List<Size> {
  claim result.size == @centers.size and are_distinct(result)

  var slots: List<Size> = List.filled_by(@centers.size, slot => slot), rng = random.new(seed)
  move_count = moves_per_figure * @facings.size
  for move in 0..move_count {
    invariant slots.size == @centers.size and are_distinct(slots)

    a = rng.below(@facings.size)
    b = rng.below(slots.size)
    before = @cost_of(a, slots) + @cost_of(b, slots)
    slots.swap(a, b)
    added_cost = @cost_of(a, slots) + @cost_of(b, slots) - before
    temperature = annealing.temperature(150.0, 4.0, move, move_count)
    if not annealing.accepts(edit rng, added_cost, temperature) { slots.swap(a, b) }
  }

  slots
}

// The arrows' ends are positions in `facings`. Each seed gives another layout.
pub fn place(grid: Grid, facings: [Side?], arrows: [Arrow], seed: Int) -> List<Square> {
  require facings.size <= grid.square_count()
  claim result.size == facings.size
  claim every a in 0..result.size {
    every b in 0..a { result[a] != result[b] }
  }

  var arrows_of = List.filled(facings.size, List<Arrow>())
  for arrow in arrows {
    arrows_of[arrow.from].push(arrow)
    arrows_of[arrow.to].push(arrow)
  }

  squares = List.filled_by(grid.square_count(), slot => grid.square_at(slot))
  centers = squares.map(square => grid.bounds(square).center())
  slots = Scene { squares, centers, facings, arrows, arrows_of, grid }.anneal(seed)
  slots[..facings.size].map(slot => grid.square_at(slot))
}
