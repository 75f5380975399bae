import ./samples { network_of }
import ./crossing
import ./grid { Sizing }
import ./sheet { Sheet }
import ./tally { Workload }

// The pages have six squares, and a budget for four boxes.
data Scene { names: List<Text>, scales: Scales, seating: Seating }

// Each letter is a service. `before` has those of each earlier page, and `added` the new ones.
fn scene(before: [Str], added: Str, lines: Str = "", budget: Int = 13) -> Scene {
  names = (before.join("") + added).char_list().map(letter => "{letter}")
  services = network_of("services: {names.join(", ")}\n{lines}")
  units = Units.of(services)
  work = Workload.new(units, services.calls, crossing.choose(services, 3), names.map(_ => budget))
  scales = Scales.new(work, Sizing.new(Sheet.new(:a4, false, 20), services), units)
  homes: List<Size?> = names.map(name => before.find_where(page => page.contains(name)))
  Scene {
    names,
    scales,
    seating: Seating.new(scales, units, homes, before.map(_ => List<Square>())),
  }
}

fn Scene.pages(self) -> List<Text> {
  @seating.arrange(@scales).map(company => {
    company.units().flat_map(unit => @scales.members[unit]).sorted().map(at => @names[at]).join("")
  })
}

fn Scene.thin_out(edit self, page: Size) -> Bool {
  @seating.thin_out(@scales, page, @seating.arrange(@scales)[page])
}

expect scene(["ab", "", "c"], "").pages() == ["ab", "", "c"]

test "a group gathers where most of it is, on the lowest page on a tie, or else on the next" {
  expect scene(["ab", "cd"], "", "together: d, a").pages() == ["abd", "c"]

  var made = scene(["ab", "cd", "e"], "", "together: a, c, d, e")
  expect made.pages() == ["b", "acde", ""]
  made.seating.turn_away_group(0, 1)
  expect made.pages() == ["abcde", "", ""]
}

test "a new service joins the page that it has most calls with, while there's a square" {
  expect scene(["ab", "cdefg"], "x", "x -> a, c, d").pages() == ["ab", "cdefgx"]
  expect scene(["ab", "cdefgh"], "x", "a, b, x -> c").pages() == ["ab", "cdefgh", "x"]
}

test "a new service joins a page that has too few squares, if that saves the page some tabs" {
  expect scene(["abcdef"], "x", "x -> a, b").pages() == ["abcdefx"]
}

test "a page with too few squares takes just the member that it needs from a party" {
  made = scene(["abcd"], "xyz", "x -> a, b, c, y\ny -> z", budget: 30)
  expect made.pages() == ["abcdx", "yz"]
}

test "strangers share a page that has load to spare, or else take an empty or a new one" {
  expect scene(["abc", "d", "ef"], "xy").pages() == ["abc", "dxy", "ef"]
  expect scene(["abcd", ""], "x").pages() == ["abcd", "x"]
  expect scene(["abc"], "xy", "x -> y").pages() == ["abc", "xy"]
}

test "a page turns away its latest parties, but never its only unit" {
  var made = scene(["a"], "xy", "a -> x\nx -> y")
  expect made.pages() == ["axy"]
  expect made.thin_out(0) and made.pages() == ["a", "xy"]
  expect not made.thin_out(0)
  expect made.thin_out(1) and made.pages() == ["a", "xy"]
  expect made.thin_out(1) and made.pages().size == 3
  expect not made.thin_out(1)
}

test "an evicted unit goes back if there turns out to be room" {
  var made = scene(["abcdefg"], "", "together: b, c")
  made.seating.evict(0, 0, true)
  expect made.pages() == ["bcdefg", "a"]

  made.seating.reopen(0)
  made.seating.evict(1, 0, true)
  expect made.pages() == ["adefg", "bc"]
}
