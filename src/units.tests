import ./samples { network_of }

test "groups that overlap are one unit" {
  units = Units.of(network_of("services: a, b, c, d, e\ntogether: e, c\ntogether: a, e"))
  expect units == Units { unit_of: [0, 1, 0, 2, 0], count: 3 }
  expect units.homes([7, 8, 9]) == [7, 8, 7, 9, 7]
}
