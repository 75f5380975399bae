// Weighs what a page would hold if it had certain units, with all of the others on other pages.
import ./grid { Sizing }
import ./tally { Workload, box_load, wire_load }
import ./units { Units }

pub data Scales {
  work: Workload,
  sizing: Sizing,
  members: List<List<Size>>,  // of each unit
}

pub data Weight {
  shown: List<Size>,  // the service that each box names
  excess: Int,        // boxes beyond the squares. It's negative if there are squares to spare.
  load: Int,
  budget: Int,
}

pub fn Scales.new(work: Workload, sizing: Sizing, units: Units) -> Scales {
  var members = List.filled(units.count, List<Size>())
  for service, unit in units.unit_of { members[unit].push(service) }
  Scales { work, sizing, members }
}

pub fn Scales.weigh(self, units: [Size]) -> Weight {
  here = Set.of(units)
  var shown = units.flat_map(unit => @members[unit]), repeated = Set<Size>()
  var load = units.sum(unit => @work.weights[unit])
  for unit in units {
    for index in @work.links_of[unit] {
      link = @work.links[index]
      is_caller = link.from == unit
      far_service = if is_caller { link.call.callee } else { link.call.caller }
      if here.has(link.other_end(unit)) {
        load += Int(is_caller) * wire_load
      } else if link.is_drawn_beside(unit) {
        has_new_box = link.crossing is :tabs or repeated.add(far_service)
        if has_new_box { shown.push(far_service) }
        load += Int(has_new_box) * box_load + wire_load
      }
    }
  }

  tier = shown.map(service => @work.service_tiers[service]).min() else @work.budgets.size - 1
  Weight { excess: shown.size - @sizing.capacity(shown), shown, load, budget: @work.budgets[tier] }
}

// Chooses the unit to take off a page that can't be drawn, so as to move few services.
pub fn Scales.easiest_to_spare(self, units: [Size]) -> Size {
  claim units.has(result)

  excess = max(@weigh(units).excess, 0)
  units.min_by(unit => {
    rest = @weigh(units.filter(other => other != unit))
    freed = max(excess - max(rest.excess, 0), 0)
    size = @members[unit].size
    (-F64(freed) / F64(size), size, rest.load)
  }) else panic("the page has a unit")
}

// Divides some units into sets that are joined by calls.
pub fn Scales.connected(self, units: [Size]) -> List<List<Size>> {
  var unseen = Set.of(units), sets = List<List<Size>>()
  for first in units {
    if not unseen.swap_remove(first) { continue }

    var found: List<Size> = [first], next = 0
    while next < found.size {
      for index in @work.links_of[found[next]] {
        other = @work.links[index].other_end(found[next])
        if unseen.swap_remove(other) { found.push(other) }
      }

      next += 1
    }

    sets.push(found)
  }

  sets
}
