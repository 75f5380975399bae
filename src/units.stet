// A unit is a set of services that can't be separated. Pages are given to units and never to single
// services, so no way of cutting the network can break up a group.
import graph
import ./network { Network }

pub data Units {
  unit_of: List<Size>,  // for each service
  count: Size,
}

// Whether the services of each group all have the same entry in `labels`.
pub spec fn keeps_together(groups: [List<Size>], labels: [Size]) -> Bool {
  every group in groups {
    every service in group { labels.get(service) == labels.get(group[0]) }
  }
}

spec fn is_joined(sets: graph.UnionFind, group: [Size]) -> Bool {
  every service in group {
    sets.smallest_in_set(service) == sets.smallest_in_set(group[0])
  }
}

// Groups that share a service become one unit.
pub fn Units.of(network: Network) -> Units {
  claim result.unit_of.size == network.names.size
  claim keeps_together(network.groups, result.unit_of)

  var sets = graph.UnionFind.new()
  for done, group in network.groups {
    for at, service in group {
      invariant every earlier in network.groups[..done] { is_joined(sets, earlier) }
      invariant is_joined(sets, group[..at])

      _ = sets.union(group[0], service)
    }
  }

  roots = sets.labels(network.names.size)
  var numbers = Map<Size, Size>()
  for root in roots { _ = numbers.get_or_insert(root, numbers.size) }
  Units { unit_of: roots.map(root => numbers[root]), count: numbers.size }
}

// Returns each service's home page, given each unit's.
pub fn Units.homes(self, page_of: [Size]) -> List<Size> { @unit_of.map(unit => page_of[unit]) }

test "groups that overlap are one unit" {
  units = Units.of(network.parse("services: a, b, c, d, e\ntogether: e, c\ntogether: a, e"))
  expect units == Units { unit_of: [0, 1, 0, 2, 0], count: 3 }
  expect units.homes([7, 8, 9]) == [7, 8, 7, 9, 7]
}
