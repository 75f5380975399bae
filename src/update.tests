import random
import ./binder { Binder }
import ./grid { Square }
import ./plan { Mark }
import ./samples { group, numbered, shop }
import ./sheet { Paper }

fn Binder.count(self, is_wanted: fn(Mark) -> Bool) -> Int {
  @atlas.draft.plan.figures.count(figure => is_wanted(figure.mark()))
}

// Each box's page, name and square, and its number if it's a tab.
fn Binder.boxes(self) -> Set<(Size, Text, Square, Int)> {
  draft = @atlas.draft
  Set.of(List.filled_by(draft.plan.figures.size, at => {
    (figure, spot) = (draft.plan.figures[at], @atlas.spot(at))
    number = if figure.role is :tab(tab) { tab.number } else { 0 }
    (spot.page, draft.network.names[figure.service()], spot.square, number)
  }))
}

// A few services with calls and perhaps a group. Many call themselves, which takes room but no
// square.
fn drawn_network(edit rng: random.Rng) -> List<Text> {
  count = rng.between(2, 7)
  var lines = List.filled_by(count, at => "services: s{at}")
  for _ in 0..rng.below(2 * count) { lines.push("s{rng.below(count)} -> s{rng.below(count)}") }
  for at in 0..count {
    if rng.chance(0.6) { lines.push("s{at} -> s{at}") }
  }

  if rng.chance(0.3) { lines.push("together: s0, s{rng.below(count)}") }
  lines
}

// Two pages with one tab each. At 7 points the second has ten rows, once it's rid of the long name.
const two_groups: Text = group(numbered("a", 50)) + group(numbered("b", 30)) + "a0 -> b0\n"
const long_name = "services: order-history-archive\ntogether: b0, order-history-archive\n"

// At 13 points a page has twenty squares. This has sixteen services on one, and twelve on another.
const loose: Text =
  group(numbered("a", 10)) + "services: {numbered("s", 6)}\n" + group(numbered("b", 12))

fn well_filled() -> Binder {
  Binder("{loose}together: a0, {numbered("s", 6)}", text_size: 13, repeat_from: 100)
}

fn calls_across(count: Size) -> Text { List.filled_by(count, at => "a{at} -> b{at}\n").join("") }

test "gift-wrap joins the cart, and moves no box of the example" {
  set_time_limit(120s)
  before = Binder(shop)
  after = before.updated("{shop}services: gift-wrap\ngift-wrap -> cart-api, auth")
  expect 1 <= after.pages_to_reprint.size <= 3 and after.moved.is_empty()
  expect after.page_of("gift-wrap") == before.page_of("cart-api")
  expect after.boxes().has_all(before.boxes())
}

test "the same network in another order changes nothing, even where services are crowded" {
  set_time_limit(120s)
  members = List.filled_by(16, at => "service-{3 * at}").join(", ")
  dense = numbered("ordinaryname1", 8)
  (text, text_size, repeat_from) = each<(Text, Int, Int)>(
    (samples.teams(6) + "together: {members}", 11, 8),
    (samples.gateways(7), 20, 20),
    (samples.gateway(70), 10, 1000),
    ("services: {dense}\ntogether: {dense}\n{dense} -> {dense}", 10, 3),
    (
      group(numbered("member-", 30))
        + "services: {samples.function_name}\nmember-9 -> {samples.function_name}",
      8,
      8,
    ),
  )
  before = Binder(text, text_size, repeat_from)
  after = before.updated(text.lines().reversed().join("\n"))
  expect after.pages_to_reprint.is_empty() and after.record == before.record
}

test "any network in another order changes nothing, fresh or updated, up to the largest text" {
  set_time_limit(120s)
  (paper, is_portrait, text_size) = each<(Paper, Bool, Int)>(
    (:a4, false, 17),
    (:a4, false, 21),
    (:a4, false, 22),
    (:a4, true, 19),
    (:a3, false, 30),
    (:tabloid, false, 28),
  )
  var rng = random.new(each(0..3)), checked = 0
  for _ in 0..10 {
    repeat_from = rng.between(2, 8)
    var kept: Binder? = none
    for _ in 0..3 {
      var lines = drawn_network(edit rng)
      text = lines.join("\n")
      before = (kept?.updated(text)
          else Binder(text, text_size, repeat_from, paper, is_portrait)) catch _ {
        continue
      }

      rng.shuffle(edit lines)
      expect before.updated(lines.join("\n")).record == before.record
      kept = before
      checked += 1
    }
  }

  expect checked >= 10
}

test "a network that passes a hundred services and calls keeps its other pages" {
  set_time_limit(120s)
  before = Binder(samples.chain(99))
  after = before.updated(samples.chain(99) + "services: x, y\nx -> y\ny -> s0")
  expect after.pages_to_reprint == [before.page_of("s0")]
}

test "a page isn't reprinted because the page that its tab leads to has another grid" {
  set_time_limit(120s)
  before = Binder(two_groups + long_name, text_size: 7)
  after = before.updated(two_groups)
  page = before.page_of("b0")
  expect before.atlas.draft.grids[page].rows < 10 <= after.atlas.draft.grids[page].rows
  expect after.pages_to_reprint == [page]
}

test "a tab is widened if its partner moves to a square with a longer name" {
  set_time_limit(120s)
  var before = Binder(two_groups + long_name, text_size: 7)
  before.record.pages[before.page_of("b0")].precedent.berths[:tab(1)].square.row = 9
  after = before.updated(two_groups)
  expect after.pages_to_reprint == [0, 1]
    and after.atlas.label(80).caption?.text() is some(caption)
    and caption.ends_with("10")
    and after.atlas.shape(80).body.width() >= caption.size + 2
}

test "a page gives up a service only for each tab that it has no square for" {
  set_time_limit(120s)
  count = each(4, 5, 7)
  after = well_filled().updated(loose + calls_across(count))
  expect after.moved.size == count - 4 and after.moved.all(name => name.starts_with("s"))
}

test "new services take the squares that are left, and move nobody" {
  set_time_limit(120s)
  (before, added) = (well_filled(), numbered("new", 4))
  after = before.updated("{loose}services: {added}, x, y\na0 -> {added}\nx -> y")
  expect after.moved.is_empty() and after.page_of("new3") == before.page_of("a0")
  expect after.page_of("x") == after.page_of("y") and after.page_of("y") != before.page_of("a0")
}

test "a group that doesn't fit where most of it is gathers on its other page" {
  set_time_limit(120s)
  text = group(numbered("a", 6)) + group(numbered("s", 12)) + group(numbered("b", 5))
  before = Binder("{text}together: a0, s0", text_size: 13)
  expect before.page_of("a0") != before.page_of("b0")

  after = before.updated("{text}together: a0, b0")
  expect after.moved.join(", ") == numbered("a", 6)
  expect after.page_of("a0") == before.page_of("b0")
}

test "a service that gets more tabs than any page could hold is repeated, until it loses them" {
  set_time_limit(120s)
  text = loose + group(numbered("c", 12))
  before = Binder("{text}together: a0, {numbered("s", 6)}", text_size: 13, repeat_from: 100)
  busy = before.updated("{text}s0 -> {numbered("b", 12)}, {numbered("c", 12)}")
  expect busy.moved.is_empty() and busy.count(mark => mark is :reference(_)) == 2

  calm = busy.updated("{text}s0 -> b0, c0")
  expect calm.count(mark => mark is :reference(_)) == 0 and calm.count(mark => mark is :tab(_)) == 4
}

test "a service crowded by its loop stays repeated once others join it, even in an older record" {
  text = "services: s0, s1, s2, s3\ns0 -> s0, s1, s2, s3\ns1 -> s0\ns3 -> s2\n"
  grown = "{text}services: x, y\nx -> s3"
  var before = Binder(text, text_size: 21).updated(grown)
  if each(false, true) {
    for edit home in before.record.homes { home.unit = none }
  }

  expect before.record.homes.count(home => home.page == before.page_of("s0")) > 1
  expect not before.atlas.draft.references_to(0).is_empty()
  expect before.updated(grown).pages_to_reprint.is_empty()
}

test "a member of a crowded group is repeated until the group is dissolved" {
  set_time_limit(120s)
  members = List.filled_by(16, at => "service-{3 * at}").join(", ")
  var before = Binder(samples.teams(6) + "together: {members}", text_size: 11)
  if each(false, true) {
    for edit home in before.record.homes { home.unit = none }
  }

  expect before.record.calls.any(drawn => drawn.crossing != drawn.usual)
  expect before.updated(samples.teams(6)).record.calls.all(drawn => drawn.crossing == drawn.usual)
}

test "a call that's still cut keeps its number, even if one of its services moves" {
  set_time_limit(120s)
  text = loose + group(numbered("c", 12))
  before = Binder("{text}together: a0, s0\na1 -> b1\ns0 -> b0\na2 -> b2", text_size: 13)
  after = before.updated("{text}together: c0, s0\na3 -> b3\na2 -> b2\ns0 -> b0")
  numbers = after.boxes().filter(box => box.3 > 0).map(box => (box.3, box.1))
  expect after.moved == ["s0"]
  expect numbers.sorted() == [(2, "b0"), (2, "s0"), (3, "a2"), (3, "b2"), (4, "a3"), (4, "b3")]
}

test "moved services are listed in the index's order" {
  set_time_limit(120s)
  text = group(numbered("a", 10)) + group(numbered("b", 12)) + "services: n10, Zoo, n2, east\n"
  before = Binder("{text}together: a0, n10, Zoo, n2, east", text_size: 13)
  after = before.updated("{text}together: b0, n10, Zoo, n2, east")
  expect after.moved == ["east", "n2", "n10", "Zoo"]
}

test "a new title reprints every page, and moves no box" {
  set_time_limit(120s)
  before = well_filled()
  after = before.updated("{loose}title: Staging")
  expect after.pages_to_reprint == [0, 1] and after.boxes() == before.boxes()
}

test "a group that no page can hold is refused" {
  set_time_limit(120s)
  expect well_filled().updated(loose + "together: a0, b0") fails atlas.TooCrowded { .. }
}
