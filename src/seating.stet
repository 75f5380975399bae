// Chooses each unit's page in an update. A unit that's wholly on one page already is a resident,
// and stays unless it's evicted. The rest are seated afresh whenever a page has turned one away.
import ./grid { Square }
import ./moves
import ./partition
import ./scales { Scales }
import ./tally { cut_cost }
import ./units { Units }

// Units that look for a page together.
type Party = List<Size>

// The units on one page, in the order that they came.
pub data Company {
  residents: List<Size> = [],
  groups: List<Size> = [],  // These gather here, since some of their members were here.
  parties: List<Party> = [],
}

pub fn Company.units(self) -> List<Size> {
  @residents + @groups + @parties.flat_map(party => party)
}

fn Company.is_empty(self) -> Bool {
  @residents.is_empty() and @groups.is_empty() and @parties.is_empty()
}

pub type Seating {
  pub readonly stays: List<Size?>,  // the page of each unit that's a resident
  origins: List<List<Size>>,  // each unit's earlier pages, from the one with most members
  taken: List<List<Square>>,  // the squares that had boxes, on each earlier page
  groups: List<Size>,  // the units that join services from a page to any others
  parties: List<Party>,  // the new units, and then the evicted ones
  refused_groups: Set<(Size, Size)> = Set(),  // by unit and page
  refused_parties: Set<(Size, Size)> = Set(),  // by first unit and page
}

pub spec fn Seating.page_count(self) -> Int { @taken.size }

// New units are cut as a fresh atlas's would be, so that a new team isn't scattered.
fn parties_of(scales: Scales, units: [Size]) -> List<Party> {
  if units.is_empty() { return [] }

  partition.cut(scales.work.among(units))
    .flat_map(page => scales.connected(page.map(at => units[at])))
    .sorted_by(party => -party.sum(unit => scales.members[unit].size))
}

// The page of each unit whose services were all on it.
fn resident_pages(units: Units, homes: [Size?]) -> List<Size?> {
  claim every service, unit in units.unit_of {
    unit < units.count and result.get(unit) == homes.get(service)
      or unit >= units.count
      or moves.is_joined_to_stranger(units, homes, service)
  }

  List.filled_by(units.count, unit => {
    members = units.members(unit)
    if members.all(service => homes[service] == homes[members[0]]) {
      homes[members[0]]
    } else {
      none
    }
  })
}

// `homes` has each service's earlier page.
pub fn Seating.new(scales: Scales, units: Units, homes: [Size?], taken: [List<Square>]) -> Seating {
  claim result.stays == resident_pages(units, homes) and result.page_count() == taken.size

  stays = resident_pages(units, homes)
  var origins = List<List<Size>>(), groups = List<Size>()
  var fresh = List<Size>()
  for unit, members in scales.members {
    pages = members.filter_map(service => homes[service])
    ranked = Set.of(pages).keys().sorted_by(page => (-pages.count(each => each == page), page))
    if ranked.is_empty() { fresh.push(unit) } else if stays[unit] is none { groups.push(unit) }
    origins.push(ranked)
  }

  // A group that has only gained new services has the first call on its page.
  groups.sort_by(unit => origins[unit].size > 1)
  Seating { stays, origins, taken, groups, parties: parties_of(scales, fresh) }
}

// The pages while they're being filled.
type Hall {
  pages: List<Company>,
  page_of: List<Size?>,
  spare_loads: List<Int>,  // of each page
}

fn Hall.seat(edit self, scales: Scales, party: [Size], page: Size) {
  if page == @pages.size {
    @pages.push(Company {})
    @spare_loads.push(0)
  }

  @pages[page].parties.push(party)
  for unit in party { @page_of[unit] = page }
  weight = scales.weigh(@pages[page].units())
  @spare_loads[page] = weight.budget - weight.load
}

// The pages of the services that a party calls or is called by, and how much each would save.
fn Hall.savings_by_page(self, scales: Scales, party: [Size]) -> Map<Size, Int> {
  var savings = Map<Size, Int>()
  for unit in party {
    for index in scales.work.links_of[unit] {
      link = scales.work.links[index]
      page = @page_of[link.other_end(unit)] else continue
      savings.get_or_insert(page, 0) += if link.crossing is :tabs { cut_cost } else { 1 }
    }
  }

  savings
}

// There's room beside a neighbor as long as there are squares, or if the party only takes the place
// of its own tabs. But teams that are all new don't fill a page beyond its budget.
fn has_room(scales: Scales, company: Company, party: [Size]) -> Bool {
  after = scales.weigh(company.units() + party)
  are_all_new = company.residents.is_empty() and company.groups.is_empty()
  if are_all_new and party.size > 1 and after.load > after.budget { return false }
  after.excess <= max(scales.weigh(company.units()).excess, 0)
}

// A page takes strangers only within its budget, and if none of its boxes loses its square.
fn Seating.takes_strangers(self, scales: Scales, page: Size, units: [Size]) -> Bool {
  weight = scales.weigh(units)
  grid = scales.sizing.grid_for(weight.shown)
  weight.load <= weight.budget
    and weight.excess <= 0
    and (page >= @taken.size or @taken[page].all(square => grid.has(square)))
}

fn Seating.choose_page(self, scales: Scales, hall: Hall, party: [Size]) -> Size {
  savings = hall.savings_by_page(scales, party)
  for page in savings.keys().sorted_by(page => (-savings[page], page)) {
    if @refused_parties.has((party[0], page)) { continue }
    if has_room(scales, hall.pages[page], party) { return page }
  }

  // A page that has taken a party has to be reprinted anyway.
  least_load = party.sum(unit => scales.work.weights[unit])
  others = List
    .filled_by(hall.pages.size, page => Size(page))
    .filter(page => hall.spare_loads[page] >= least_load or hall.pages[page].is_empty())
    .sorted_by(page => (hall.pages[page].parties.is_empty(), -hall.spare_loads[page]))
  for page in others {
    if hall.pages[page].is_empty() { return page }
    if @refused_parties.has((party[0], page)) { continue }
    if @takes_strangers(scales, page, hall.pages[page].units() + party) { return page }
  }

  hall.pages.size
}

// A page that has too few squares for its tabs takes any waiting unit that would save it some, even
// from the middle of a party. That may spare it an eviction.
fn Seating.invite(self, scales: Scales, edit hall: Hall, edit waiting: List<Party>, page: Size) {
  for edit party in waiting {
    for unit in copy party {
      if not hall.savings_by_page(scales, [unit]).has(page) or @refused_parties.has((unit, page)) {
        continue
      }

      units = hall.pages[page].units()
      excess = scales.weigh(units).excess
      if excess > 0 and scales.weigh(units + [unit]).excess < excess {
        hall.seat(scales, [unit], page)
        party.retain(other => other != unit)
      }
    }
  }

  waiting.retain(party => not party.is_empty())
}

// Returns who is on each page. The earlier pages are all there, even if they're empty.
pub fn Seating.arrange(self, scales: Scales) -> List<Company> {
  claim result.size >= @page_count()

  var pages = List.filled(@taken.size, Company {}), page_of = copy @stays, waiting = List<Party>()
  for unit, stay in @stays {
    if stay is some(page) { pages[page].residents.push(unit) }
  }

  // Only a try at drawing the page can show that a group doesn't fit.
  for unit in @groups {
    page_of[unit] = @origins[unit].first_where(page => not @refused_groups.has((unit, page)))
    if page_of[unit] is some(page) { pages[page].groups.push(unit) } else { waiting.push([unit]) }
  }

  weights = pages.map(company => scales.weigh(company.units()))
  var hall = Hall { pages, page_of, spare_loads: weights.map(each => each.budget - each.load) }

  // An evicted unit goes back if later evictions have made room for it.
  for party in @parties {
    if @origins[party[0]].first() is some(page)
        and not @refused_parties.has((party[0], page))
        and scales.weigh(hall.pages[page].units() + party).excess <= 0 {
      hall.seat(scales, party, page)
    } else {
      waiting.push(party)
    }
  }

  for page, weight in weights {
    if weight.excess > 0 { @invite(scales, edit hall, edit waiting, page) }
  }

  // A party waits for one of its neighbors to be seated, as long as any other can go first.
  while not waiting.is_empty() {
    party = waiting.remove(
      waiting.find_where(each => not hall.savings_by_page(scales, each).is_empty()) else 0
    )
    hall.seat(scales, party, @choose_page(scales, hall, party))
  }

  hall.pages
}

// Turns away the later half of a page's parties, or else splits a party that has it to itself.
// Returns false if neither can be done.
pub fn Seating.thin_out(edit self, scales: Scales, page: Size, company: Company) -> Bool {
  has_hosts = not (company.residents.is_empty() and company.groups.is_empty())
  if company.parties.size > Int(not has_hosts) {
    for party in company.parties[company.parties.size / 2..] {
      @refused_parties.add((party[0], page))
    }

    return true
  }

  [party] = company.parties else return false
  if party.size == 1 { return false }

  (_, second) = partition.halve(scales.work, party)
  at = @parties.find_where(each => each.has(party[0])) else panic("it's all or part of one")
  @parties[at].retain(unit => not second.has(unit))
  @parties.insert(at + 1, second)
  true
}

// Lets the parties that a page has turned away try it again.
pub fn Seating.reopen(edit self, page: Size) {
  @refused_parties.retain(((_, each)) => each != page)
}

pub fn Seating.turn_away_group(edit self, unit: Size, page: Size) {
  @refused_groups.add((unit, page))
}

// If it was the page's squares that ran out, a group that it turned away may now have room there.
// If it was the room for wires, trying again would take too long.
pub fn Seating.evict(edit self, unit: Size, page: Size, is_overfull: Bool) {
  @stays[unit] = none
  @parties.push([unit])
  if is_overfull { @refused_groups.retain(((_, each)) => each != page) }

  @refused_parties.add((unit, page))
}
