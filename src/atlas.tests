import random
import ./binder { built }
import ./samples

fn Atlas.tab_count(self) -> Int { @draft.plan.figures.count(figure => figure.role is :tab(_)) }

test "a small network has one page, and no tabs or references" {
  atlas = built(samples.teams(2))
  expect atlas.layouts.size == 1 and atlas.draft.plan.figures.size == 17
}

test "a heavily used service is repeated on every other page, and a ring is cut once for each page" {
  atlas = built(samples.teams(12))
  expect 1 < atlas.layouts.size <= 6
  expect atlas.draft.references_to(0).size == atlas.layouts.size - 1
  expect atlas.tab_count() == 2 * atlas.layouts.size
}

test "a service with more calls than a page has squares is repeated" {
  atlas = built(samples.gateway(200), repeat_from: each(8, 1000))
  expect atlas.tab_count() == 0
  expect atlas.draft.references_to(0).size == atlas.layouts.size - 1
}

test "a group that fills its page is repeated for a wide caller, and no call is cut" {
  (members, watched) = (samples.numbered("s", 64), samples.numbered("s", 16))
  atlas = built("services: monitor, {members}\ntogether: {members}\nmonitor -> {watched}")
  expect atlas.layouts.size == 2 and atlas.tab_count() == 0
  expect atlas.draft.references_to(0).is_empty()
}

test "a service that many crowded ones call is repeated on their pages" {
  set_time_limit(120s)
  atlas = built(samples.gateways(10), text_size: 17, repeat_from: 20)
  expect atlas.draft.grids.all(grid => grid.square_count() < 10)
    and atlas.draft.references_to(0).size > 0
}

// Each service gets calls to or from at most two earlier ones. So there's always an atlas, in which
// it has a page to itself with two repeats, however many calls it gets from later ones.
test "a network that's known to fit is never refused" {
  set_time_limit(120s)
  var rng = random.new(each(0..4)), names = List.filled_by(130, at => "s{at}"), text = ""
  for at in 1..names.size {
    for other in [(at - 1) / 8, 0] {
      text += if rng.below(3) > 0 { "s{at} -> s{other}\n" } else { "s{other} -> s{at}\n" }
    }
  }

  rng.shuffle(edit names)
  text += "services: {names.join(", ")}"
  grids = built(text, text_size: 17, repeat_from: each(1, 3, 100)).draft.grids
  expect grids.all(grid => grid.square_count() == 6)
}

test "services from different teams are kept together" {
  atlas =
    built(samples.teams(12) + "together: service-3, service-50\ntogether: service-50, service-77")
  expect Set.of([4, 51, 78].map(service => atlas.spot(service).page)).size == 1
}

test "a group that no page can hold is refused" {
  text = "services: other, {samples.numbered("s", 30)}\ntogether: {samples.numbered("s", 30)}"
  _ = built(text, text_size: 14) catch TooCrowded(e) {
    expect e.names.size == 30
    return
  }

  expect false
}

test "more calls than all the pages have squares for are refused" {
  all = samples.numbered("a-service-with-a-long-name-", 12)
  expect built("services: {all}\n{all} -> {all}", text_size: 18) fails TooCrowded { .. }
}

test "a group that's crowded out by its tabs has members repeated until it fits" {
  members = List.filled_by(16, at => "service-{3 * at}").join(", ")
  atlas = built(samples.teams(6) + "together: {members}", text_size: 11)
  repeated =
    List.filled_by(16, at => 1 + 3 * at).count(member => atlas.draft.references_to(member).size > 0)
  expect 1 < repeated < 16 and atlas.tab_count() > 0
}

test "a group with no room for a long name has just the member that's tied to it repeated" {
  set_time_limit(120s)
  (long, others) = (samples.function_name, samples.numbered("s", 16))
  members = samples.numbered("member-", 30)
  calls = each<Text>(
    "member-29 -> {long}",
    "{long} -> member-29",
    "member-29, {others} -> {long}",
    "{long} -> member-29, {others}",
  )
  input = """
    services: {members}, {long}
    together: {members}
    {samples.chain(100)}
    member-0 -> s40, s60, s80
    {calls}
    """
  made = built(input).draft
  expect made.references_to(29).size == 1
  expect List.filled_by(29, member => made.references_to(member).size).sum() == 0
}

// These fit when another page's long name made every square wider, so they have to without it.
test "a tightly knit group gets wider squares than its names need, to make room for its wires" {
  set_time_limit(480s)
  (size, calls_each) = each((25, 7), (35, 4))
  names = List.filled_by(size, at => "orderservice{10 + at}")
  var rng = random.new(0), text = "services: recommendationservice, {names.join(", ")}\n"
  for name in names {
    var callees = copy names
    rng.shuffle(edit callees)
    text += "together: {names[0]}, {name}\n{name} -> {callees[..calls_each].join(", ")}\n"
  }

  atlas = built(text)
  expect atlas.draft.grid_of(1).square_count() == size
}
