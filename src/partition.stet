// Divides the units among pages, cutting few calls and keeping each page within its budget.
import parallel
import random
import ./annealing
import ./tally { Tally, Workload, cut_cost }

const attempts = 4
const moves_per_unit = 1500
const largest_cluster = 12

// Moves all of one page's units to another, unless they don't fit there.
fn try_merge(edit tally: Tally, work: Workload, from: Size, to: Size) -> Bool {
  units = tally.units_on[from]
  for unit in units { tally.move(work, unit, to) }
  if tally.excess(to) <= 0 { return true }

  for unit in units { tally.move(work, unit, from) }
  false
}

// Lists the pairs of pages that have calls between them, most tightly bound first.
fn bound_pairs(tally: Tally, work: Workload) -> List<(Size, Size)> {
  var strengths = Map<(Size, Size), Int>()
  for link in work.links {
    a = tally.page_of[link.from]
    b = tally.page_of[link.to]
    strength = if link.crossing is :tabs { cut_cost } else { 1 }
    if a != b {
      strengths.get_or_insert((min(a, b), max(a, b)), 0) += strength
    }
  }

  strengths.keys().sorted_by(((a, b)) => {
    -F64(strengths[(a, b)]) / F64(max(tally.loads[a], 1) * max(tally.loads[b], 1))
  })
}

// Merges each page with its closest neighbor that it fits with, until none is left.
fn merge_neighbors(edit tally: Tally, work: Workload) {
  loop {
    // A page whose closest neighbor has just changed waits for the next round.
    var waiting = Set<Size>()
    for (a, b) in bound_pairs(tally, work) {
      if waiting.has(a) or waiting.has(b) or try_merge(edit tally, work, b, a) {
        waiting.extend([a, b])
      }
    }

    if waiting.is_empty() { return }
  }
}

// Lets unrelated pieces share a page, to save paper.
fn pack(edit tally: Tally, work: Workload) {
  var kept = List<Size>()
  for page in tally.used_pages().sorted_by(page => -tally.loads[page]) {
    room = kept.first_where(
      other => tally.loads[other] + tally.loads[page]
        <= min(tally.budgets[other], tally.budgets[page])
    )
    if not (room is some(other) and try_merge(edit tally, work, page, other)) { kept.push(page) }
  }
}

// Mostly proposes the page of a neighbor, but now and then any page, or one that's likely empty.
fn propose_page(tally: Tally, work: Workload, unit: Size, edit rng: random.Rng) -> Size {
  roll = rng.below(20)
  if roll >= 3 and rng.choice(work.links_of[unit]) is some(link) {
    return tally.page_of[work.links[link].other_end(unit)]
  }

  other = rng.below(work.unit_count())
  if roll == 0 { other } else { tally.page_of[other] }
}

// Returns a unit and its nearest neighbors on its page, up to `size` in all.
fn cluster_around(tally: Tally, work: Workload, unit: Size, size: Int) -> List<Size> {
  var cluster: List<Size> = [unit], next = 0
  while next < cluster.size < size {
    for index in work.links_of[cluster[next]] {
      link = work.links[index]
      other = link.other_end(cluster[next])
      is_near = link.crossing is :tabs and tally.page_of[other] == tally.page_of[unit]
      if is_near and cluster.size < size { _ = cluster.push_unique(other) }
    }

    next += 1
  }

  cluster
}

// Pages may go over their budget here, at a rising price, so that full pages can trade units.
fn anneal(edit tally: Tally, work: Workload, edit rng: random.Rng) {
  move_count = moves_per_unit * work.unit_count()
  for move in 0..move_count {
    unit = rng.below(work.unit_count())
    from = tally.page_of[unit]
    to = propose_page(tally, work, unit, edit rng)
    if to == from { continue }

    // A close-knit team could never cross one unit at a time, so some moves take several.
    size = if rng.below(4) == 0 { rng.between(2, largest_cluster) } else { 1 }
    cluster = cluster_around(tally, work, unit, size)
    price = 1 + 8 * move / move_count
    before = tally.cost + price * tally.overload
    for member in cluster { tally.move(work, member, to) }
    added_cost = tally.cost + price * tally.overload - before
    temperature = annealing.temperature(9.0, 1.0, move, move_count)
    if added_cost > annealing.allowance(edit rng, temperature) {
      for member in cluster { tally.move(work, member, from) }
    }
  }
}

// Takes units off each page that's over its budget, and gives them pages of their own.
fn shed_overload(edit tally: Tally, work: Workload) {
  for page in tally.used_pages() {
    while tally.excess(page) > 0 and tally.units_on[page].size > 1 {
      empty = tally.units_on.find_where(units => units.is_empty())
        else panic("there are as many pages as units, and two units share this one")
      var best = (Int.max_value(), tally.units_on[page][0])
      for unit in copy tally.units_on[page] {
        tally.move(work, unit, empty)
        best = min(best, (tally.excess(page), unit))
        tally.move(work, unit, page)
      }

      tally.move(work, best.1, empty)
    }
  }
}

// A unit that's over the budget all by itself can't be split, so it's counted as just filling its
// page. It can then still be joined by a neighbor that takes the place of its own tab.
fn with_large_units_discounted(take work: Workload) -> Workload {
  alone = Tally.new(work)
  for unit in 0..work.unit_count() { work.weights[unit] -= max(alone.excess(unit), 0) }
  work
}

fn attempt(work: Workload, seed: Int) -> Tally {
  var tally = Tally.new(work), rng = random.new(seed)
  merge_neighbors(edit tally, work)
  anneal(edit tally, work, edit rng)
  shed_overload(edit tally, work)
  merge_neighbors(edit tally, work)
  pack(edit tally, work)
  tally
}

// Returns the units of each page.
pub fn cut(workload: Workload) -> List<List<Size>> {
  work = with_large_units_discounted(workload)
  results = parallel.filled_by(attempts, seed => attempt(work, seed))
  best = results.min_by(tally => tally.cost) else panic("there's at least one attempt")
  best.units_on.filter(units => not units.is_empty()).map(units => units.sorted())
}

// Splits a page that turned out too tangled to draw, keeping neighbors together where it can.
pub fn halve(work: Workload, units: [Size]) -> (List<Size>, List<Size>) {
  require units.size >= 2

  var rest = copy units, half = List<Size>()
  while half.size < units.size / 2 {
    closest = rest.find_max_by(unit => {
      work.links_of[unit].count(link => half.has(work.links[link].other_end(unit)))
    }) else panic("half of the units are left")

    half.push(rest.remove(closest))
  }

  (half, rest)
}
