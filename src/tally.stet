// Keeps count of how full each page is, and of what the cuts cost a reader, as units move between
// pages. A move takes time in proportion to the unit's calls.
import ./crossing { Crossing }
import ./network { Call }
import ./units { Units }

// What each thing on a page adds to its load.
pub const box_load = 3
pub const wire_load = 1

// What each thing costs a reader.
pub const cut_cost = 10
const reference_cost = 5
const referred_call_cost = 1
const page_cost = 15

// A call between two units.
pub data Link { call: Call, crossing: Crossing, from: Size, to: Size }

// The network as the cutting sees it.
//
// A budget is the load that a page can take and still be easy to read. Each name allows a certain
// budget, and a page has the least that its names allow. A tier is a position in `budgets`.
pub data Workload {
  links: List<Link>,
  links_of: List<List<Size>>,  // for each unit
  weights: List<Int>,          // what each unit adds to a page's load, apart from its links
  budgets: List<Int>,          // in rising order
  service_tiers: List<Size>,
  unit_tiers: List<Size>,  // the lowest among each unit's services
}

// The most that a unit and these links can put on a page that it has to itself.
spec fn heaviest(weight: Int, links: [Link], unit: Int) -> Int {
  weight + (box_load + wire_load) * links.count(link => link.from == unit or link.to == unit)
}

// `allowed` has the budget that each service's name allows.
pub fn Workload.new(
  units: Units,
  calls: [Call],
  crossings: [Crossing],
  allowed: [Int],
) -> Workload {
  claim every unit, weight in result.weights {
    heaviest(weight, result.links, unit) <= (box_load + wire_load) * units.bulk(calls, unit)
  }

  var links = List<Link>(), links_of = List.filled(units.count, List<Size>())
  var weights = List.filled(units.count, 0)
  for service, unit in units.unit_of {
    invariant every each, weight in weights {
      weight == box_load * units.unit_of[..service].count(other => other == each)
    }

    weights[unit] += box_load
  }

  for index, call in calls {
    invariant every unit, weight in weights {
      heaviest(weight, links, unit) <= (box_load + wire_load) * units.bulk(calls[..index], unit)
    }

    from = units.unit_of[call.caller]
    to = units.unit_of[call.callee]
    if from == to {
      weights[from] += wire_load
      continue
    }

    links_of[from].push(links.size)
    links_of[to].push(links.size)
    links.push(Link { call, crossing: crossings[index], from, to })
  }

  budgets = Set.of(allowed).keys().sorted()
  service_tiers: List<Size> =
    allowed.map(budget => budgets.find(budget) else panic("each budget is listed"))
  var unit_tiers = List.filled(units.count, Size(budgets.size - 1))
  for service, unit in units.unit_of {
    unit_tiers[unit] = min(unit_tiers[unit], service_tiers[service])
  }

  Workload { links, links_of, weights, budgets, service_tiers, unit_tiers }
}

pub fn Workload.unit_count(self) -> Size { @weights.size }

// The part of the work that's about these units, which are numbered by their positions. A call to
// any other unit adds to the weight: a tab with its wire, or just the wire to a shared reference.
pub fn Workload.among(self, units: [Size]) -> Workload {
  positions = Map.of_pairs(List.filled_by(units.size, at => (units[at], Size(at))))
  var links = List<Link>(), links_of = List.filled(units.size, List<Size>())
  var weights = units.map(unit => @weights[unit])
  for at, unit in units {
    for link in @links_of[unit].map(index => @links[index]) {
      other = positions.get(link.other_end(unit)) else {
        weights[at] += Int(link.crossing is :tabs) * box_load
          + Int(link.is_drawn_beside(unit)) * wire_load
        continue
      }

      if link.from == unit {
        links_of[at].push(links.size)
        links_of[other].push(links.size)
        links.push(Link { ..link, from: at, to: other })
      }
    }
  }

  Workload { ..self, links, links_of, weights, unit_tiers: units.map(unit => @unit_tiers[unit]) }
}

// Whether the page of this end has an arrow for the call, if the other end is on another page.
pub fn Link.is_drawn_beside(self, unit: Size) -> Bool {
  match @crossing {
    :tabs => true
    :repeat_callee => @from == unit
    :repeat_caller => @to == unit
  }
}

pub fn Link.other_end(self, unit: Size) -> Size {
  if @from == unit { @to } else { @from }
}

// There are as many page numbers as units, and most of those pages stay empty.
pub type Tally {
  pub readonly page_of: List<Size>,
  pub readonly units_on: List<List<Size>>,
  pub readonly loads: List<Int>,
  pub readonly budgets: List<Int>,
  pub readonly cost: Int = 0,
  pub readonly overload: Int = 0,                  // the load beyond the budget, over all pages
  reference_uses: Map<(Size, Size), Int> = Map(),  // by page and repeated service
  tier_uses: List<List<Int>>,                      // the names that are shown, by page and tier
}

// Starts with each unit on a page of its own.
pub fn Tally.new(work: Workload) -> Tally {
  claim result.loads.size == work.weights.size
  claim every unit, load in result.loads { load <= heaviest(work.weights[unit], work.links, unit) }

  count = work.unit_count()
  var tally = Tally {
    page_of: List.filled_by(count, unit => unit),
    units_on: List.filled_by(count, unit => [unit]),
    loads: List.filled(count, 0),
    budgets: List.filled(count, work.budgets[work.budgets.size - 1]),
    cost: count * page_cost,
    tier_uses: List.filled(count, List.filled(work.budgets.size - 1, 0)),
  }

  for unit, weight in work.weights {
    tally.add_load(unit, weight)
    tally.count_name(work, unit, work.unit_tiers[unit], 1)
  }

  for at, link in work.links {
    invariant every unit, load in tally.loads {
      load <= heaviest(work.weights[unit], work.links[..at], unit)
    }

    tally.count_link(work, link, 1)
  }

  tally
}

// How far a page is over its budget. It's negative if there's room to spare.
pub fn Tally.excess(self, page: Size) -> Int { @loads[page] - @budgets[page] }

fn Tally.add_load(edit self, page: Size, load: Int) {
  @overload -= max(@excess(page), 0)
  @loads[page] += load
  @overload += max(@excess(page), 0)
}

// A name in the highest tier never lowers a budget, so those aren't counted.
fn Tally.count_name(edit self, work: Workload, page: Size, tier: Size, sign: Int) {
  highest = work.budgets.size - 1
  if tier == highest { return }

  @tier_uses[page][tier] += sign
  @overload -= max(@excess(page), 0)
  @budgets[page] = work.budgets[@tier_uses[page].find_where(count => count > 0) else highest]
  @overload += max(@excess(page), 0)
}

fn Tally.count_reference(edit self, work: Workload, page: Size, service: Size, sign: Int) {
  before = @reference_uses.get((page, service)) else 0
  after = before + sign
  if after == 0 {
    _ = @reference_uses.swap_remove((page, service))
  } else {
    @reference_uses[(page, service)] = after
  }

  boxes = Int(after > 0) - Int(before > 0)
  @add_load(page, boxes * box_load + sign * wire_load)
  @count_name(work, page, work.service_tiers[service], sign)
  @cost += boxes * reference_cost + sign * referred_call_cost
}

// Adds a link to the counts if `sign` is 1, and takes it out if it's -1.
fn Tally.count_link(edit self, work: Workload, link: Link, sign: Int) {
  from_page = @page_of[link.from]
  to_page = @page_of[link.to]
  if from_page == to_page { return @add_load(from_page, sign * wire_load) }

  match link.crossing {
    :tabs => {
      @add_load(from_page, sign * (box_load + wire_load))
      @add_load(to_page, sign * (box_load + wire_load))
      @count_name(work, from_page, work.service_tiers[link.call.callee], sign)
      @count_name(work, to_page, work.service_tiers[link.call.caller], sign)
      @cost += sign * cut_cost
    }
    :repeat_callee => @count_reference(work, from_page, link.call.callee, sign)
    :repeat_caller => @count_reference(work, to_page, link.call.caller, sign)
  }
}

pub fn Tally.move(edit self, work: Workload, unit: Size, page: Size) {
  old_page = @page_of[unit]
  for link in work.links_of[unit] { @count_link(work, work.links[link], -1) }
  @add_load(old_page, -work.weights[unit])
  @count_name(work, old_page, work.unit_tiers[unit], -1)
  @units_on[old_page].retain(other => other != unit)
  if @units_on[old_page].is_empty() { @cost -= page_cost }

  if @units_on[page].is_empty() { @cost += page_cost }
  @units_on[page].push(unit)
  @page_of[unit] = page
  @add_load(page, work.weights[unit])
  @count_name(work, page, work.unit_tiers[unit], 1)
  for link in work.links_of[unit] { @count_link(work, work.links[link], 1) }
}

pub fn Tally.used_pages(self) -> List<Size> {
  var pages = List<Size>()
  for page, units in @units_on {
    if not units.is_empty() { pages.push(page) }
  }

  pages
}
