// A unit is a set of services that can't be separated. Pages are given to units and never to single
// services, so no way of cutting the network can break up a group.
import graph
import ./network { Call, Network }

pub data Units {
  unit_of: List<Size>,  // for each service
  count: Size,
}

// Whether the services of each group all have the same entry in `labels`.
pub spec fn keeps_together(groups: [List<Size>], labels: [Size]) -> Bool {
  every group in groups {
    every service in group { labels.get(service) == labels.get(group[0]) }
  }
}

// The unit's services and their calls, counted together.
pub spec fn Units.bulk(self, calls: [Call], unit: Int) -> Int {
  @unit_of.count(each => each == unit)
    + calls.count(call => @has(unit, call.caller) or @has(unit, call.callee))
}

pub spec fn Units.has(self, unit: Int, service: Size) -> Bool {
  service < @unit_of.size and @unit_of[service] == unit
}

// The service is in the unit, or calls or is called by one that is.
pub spec fn Units.is_near(self, calls: [Call], unit: Int, service: Size) -> Bool {
  @has(unit, service) or any call in calls {
    call.caller == service and @has(unit, call.callee)
      or call.callee == service and @has(unit, call.caller)
  }
}

spec fn is_grouped(groups: [List<Size>], service: Int) -> Bool {
  any group in groups {
    any member in group { member == service }
  }
}

spec fn is_joined(sets: graph.UnionFind, group: [Size]) -> Bool {
  every service in group {
    sets.smallest_in_set(service) == sets.smallest_in_set(group[0])
  }
}

spec fn is_apart(sets: graph.UnionFind, service: Int) -> Bool {
  every other: Int {
    (sets.smallest_in_set(other) == service) == (other == service)
  }
}

// Groups that share a service become one unit.
pub fn Units.of(network: Network) -> Units {
  claim result.unit_of.size == network.names.size
  claim keeps_together(network.groups, result.unit_of)

  // A service that's in no group is a unit by itself.
  claim every service, unit in result.unit_of {
    is_grouped(network.groups, service)
      or every other, other_unit in result.unit_of { other == service or other_unit != unit }
  }

  var sets = graph.UnionFind.new()
  for done, group in network.groups {
    for at, service in group {
      invariant every earlier in network.groups[..done] { is_joined(sets, earlier) }
      invariant is_joined(sets, group[..at])
      invariant every lone in 0..network.names.size {
        is_grouped(network.groups, lone) or is_apart(sets, lone)
      }

      _ = sets.union(group[0], service)
    }
  }

  roots = sets.labels(network.names.size)
  var numbers = Map<Size, Size>()
  for root in roots {
    invariant every key, number in numbers {
      number < numbers.size
        and every other, other_number in numbers { other == key or other_number != number }
    }

    _ = numbers.get_or_insert(root, numbers.size)
  }

  Units { unit_of: roots.map(root => numbers[root]), count: numbers.size }
}

pub fn Units.members(self, unit: Size) -> List<Size> {
  claim result.size == @unit_of.count(each => each == unit)
  claim every service in result { @has(unit, service) }

  List
    .filled_by(@unit_of.size, service => Size(service))
    .filter(service => @unit_of[service] == unit)
}

// Returns each service's home page, given each unit's.
pub fn Units.homes(self, page_of: [Size]) -> List<Size> { @unit_of.map(unit => page_of[unit]) }
