import random
import ./crossing { Crossing }
import ./plan { Plan }
import ./samples { network_of }
import ./sheet { Sheet }

// Returns scales for pages of six squares, on which no service is repeated.
fn scales_for(text: Str) -> Scales {
  services = network_of(text)
  units = Units.of(services)
  crossings = crossing.choose(services, 100)
  work = Workload.new(units, services.calls, crossings, services.names.map(_ => 13))
  sizing = Sizing.new(Sheet.new(:a4, false, 20), services)
  expect sizing.capacity([0]) == 6
  Scales.new(work, sizing, units)
}

test "a page weighs what its plan would put on it" (seed: u16) {
  var rng = random.new(seed)
  services = network_of(samples.teams(3) + "together: service-1, service-9, service-10")
  units = Units.of(services)
  crossings = services.calls.map(_ => Crossing.all[rng.below(3)])
  work = Workload.new(units, services.calls, crossings, services.names.map(_ => 100))
  scales = Scales.new(work, Sizing.new(Sheet.new(:a4, false, 8), services), units)

  page_of: List<Size> = List.filled_by(units.count, _ => rng.below(3))
  made = Plan.new(units.homes(page_of), services.calls, crossings)
  weight =
    scales.weigh(List.filled_by(units.count, unit => Size(unit)).filter(unit => page_of[unit] == 0))
  arrow_count = made.arrows().count(arrow => made.figures[arrow.from].page == 0)
  expect weight.shown.sorted() == made.shown_on(0).sorted()
  expect weight.load == 3 * weight.shown.size + arrow_count
}

test "one service that frees a square is spared before a group, or one that would leave a tab" {
  scales = scales_for("services: a, b, c, d, e, f, g\ntogether: a, b, c, d\ne -> a\ng -> a")
  expect scales.members[scales.easiest_to_spare([0, 1, 2, 3])] == [5]
}

test "units are connected only through others of the same list" {
  expect scales_for(samples.chain(6)).connected([0, 1, 3, 5, 4]) == [[0, 1], [3, 4, 5]]
}

test "the workload of some units counts their calls to the rest as tabs" {
  part = scales_for(samples.chain(6)).work.among([4, 3, 0])
  expect part.weights == [7, 7, 7]
  expect part.links.map(link => (link.from, link.to)) == [(1, 0)]
  expect part.links_of == [[0], [0], []]
}
