// The order of the pages. They're numbered in reading order as they would hang on a wall, with
// pages that share many tabs close together.
import random
import ./annealing
import ./geometry { Point }
import ./grid { Grid }

pub data Wall { page_count: Size, columns: Size }

// Two pages, and how many calls run between them by tabs.
pub data Tie { a: Size, b: Size, count: Int }

const attempts = 4
const moves_per_page = 2000

// The wall is about as many pages wide as high. But the overview needs a grid square for each page,
// so the wall takes the grid's shape if that keeps the overview to one sheet.
pub fn Wall.new(page_count: Size, grid: Grid) -> Wall {
  claim result.page_count == page_count and result.columns > 0

  var columns = (page_count - 1).isqrt() + 1
  if page_count <= grid.square_count() {
    columns = columns.clamp(page_count.ceil_div(grid.rows), grid.columns)
  }

  Wall { page_count, columns }
}

pub fn Wall.rows(self) -> Int { @page_count.ceil_div(@columns) }

pub fn Wall.position(self, page: Size) -> Point {
  // Pages hang row by row, from left to right.
  claim 0 <= result.x < @columns and result.y * @columns + result.x == page

  Point { x: page % @columns, y: page / @columns }
}

// Counts the calls between each two pages, given the pages at the ends of each call.
pub fn ties(ends: [(Size, Size)]) -> List<Tie> {
  var counts = Map<(Size, Size), Int>()
  for (a, b) in ends {
    if a != b { counts.increment((min(a, b), max(a, b))) }
  }

  counts.map(((a, b), count) => Tie { a, b, count })
}

fn Wall.strain(self, ties: [Tie], places: [Size]) -> Int {
  ties.sum(tie => tie.count * @position(places[tie.a]).distance(@position(places[tie.b])))
}

fn Wall.anneal(self, all_ties: [Tie], seed: Int) -> List<Size> {
  var ties_of = List.filled(@page_count, List<Tie>())
  for tie in all_ties {
    ties_of[tie.a].push(tie)
    ties_of[tie.b].push(tie)
  }

  var places: List<Size> = List.filled_by(@page_count, page => page), rng = random.new(seed)
  if all_ties.is_empty() { return places }

  hot = F64(all_ties.sum(tie => tie.count) * @columns) / F64(@page_count)
  move_count = moves_per_page * @page_count
  for move in 0..move_count {
    a = rng.below(@page_count)
    b = rng.below(@page_count)
    before = @strain(ties_of[a], places) + @strain(ties_of[b], places)
    places.swap(a, b)
    added_cost = @strain(ties_of[a], places) + @strain(ties_of[b], places) - before
    temperature = annealing.temperature(hot + 1.0, 0.1, move, move_count)
    if added_cost > annealing.allowance(edit rng, temperature) { places.swap(a, b) }
  }

  places
}

// Returns the place on the wall, and so the new number, for each page. One run can end with the
// wall folded over on itself, so this takes the best of several.
pub fn Wall.arrange(self, all_ties: [Tie]) -> List<Size> {
  results = List.filled_by(attempts, seed => @anneal(all_ties, seed))
  results.min_by(places => @strain(all_ties, places)) else panic("there's at least one attempt")
}
