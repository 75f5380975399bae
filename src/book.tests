// Checks the rules in NOTES.md on the finished sheets.
import random
import ./binder { Binder, built }
import ./network { Network }
import ./reader { Area, Figure, Printed, Shade, Stroke, Wall, around }
import ./samples { network_of, pair, shop }
import ./sheet { Paper }

// A figure, and its address as someone would read it off the page.
data Found { page: Int, address: Text, figure: Figure }

fn section(sheets: [File], prefix: Str) -> List<Printed> {
  sheets.filter(file => file.name.starts_with(prefix)).map(file => reader.read(file.contents))
}

const unprintable_edge = 283  // 10 mm

fn check_text(sheet: Printed, text_size: Int) {
  for at, words in sheet.words {
    expect words.size >= 10 * text_size
    expect sheet.paper.grown(-unprintable_edge).covers(words.area)
    expect words.shade == if words.kind == "page_number" { Shade.white } else { Shade.dark }
    expect not sheet.words[..at].any(other => other.area.inside().touches(words.area))
  }
}

fn check_nothing_overlaps(page: Printed, figures: [Figure]) {
  pieces = page.strokes.filter(stroke => stroke.kind == "wire").flat_map(wire => wire.pieces())
  for at, figure in figures {
    inside = around(figure.outline).inside()
    expect not pieces.any(piece => piece.touches(inside))
    expect not page.words.any(words => inside.touches(words.area) and not inside.covers(words.area))
    expect figures[..at].all(other => {
      other.square != figure.square and not around(other.outline).touches(inside)
    })
  }
}

// The places where two strokes' ink meets, each given as a piece of either.
fn contacts(lower: Stroke, upper: Stroke) -> List<(Area, Area)> {
  over = upper.ink()
  lower.ink()
    .flat_map(below => over.filter(above => above.touches(below)).map(above => (below, above)))
}

// Whether one of the strokes whitens the paper on both sides of a piece of wire, where it passes
// over another.
fn has_gap(between: [Stroke], below: Area, above: Area, width: Int) -> Bool {
  between.any(stroke => {
    stroke.pen is :white
      and stroke.ink().any(band => band.covers(above.grown(width)) and band.crosses(below))
  })
}

// Two wires that touch either join at a dot or pass at a gap, and nothing else rubs out a wire.
fn check_wires_are_unmistakable(page: Printed) {
  strokes = page.strokes.filter(stroke => stroke.kind.starts_with("wire"))
  dots = page.dots()
  for dot in dots {
    expect strokes.count(stroke => stroke.is_wire() and stroke.has_dot(dot)) == 2
  }

  extents = strokes.map(stroke => around(stroke.points).grown(stroke.width))
  for top, upper in strokes {
    for bottom, lower in strokes[..top] {
      if lower.pen is :white or not extents[top].touches(extents[bottom]) { continue }

      for (below, above) in contacts(lower, upper) {
        if upper.pen is :white {
          center_line = above.grown(-upper.width / 2)
          expect lower.is_wire() and above.crosses(below) and center_line.crosses(below)
          expect strokes[top..].any(wire => wire.is_wire() and wire.points == upper.points)
        } else if upper.is_wire() and lower.is_wire() {
          has_dot = dots.any(dot => dot.touches(below) and dot.touches(above))
          expect has_dot != above.crosses(below)
          expect has_dot or has_gap(strokes[bottom..top], below, above, upper.width)
        }
      }
    }
  }
}

fn home_of(found: [Found], name: Str) -> Found {
  homes = found.filter(each => each.figure.kind == "home" and each.figure.name == name)
  expect homes.size == 1
  homes[0]
}

// A tab's point is its only corner that's in line with the middle.
fn pointing(tab: Figure) -> (Int, Int) {
  corners = tab.outline.filter(a => tab.outline.count(b => a.0 == b.0 or a.1 == b.1) > 1)
  tip = tab.outline.first_where(point => not corners.has(point)) else panic("a tab has no point")
  (x, y) = around(corners).middle()
  ((tip.0 - x).sign(), (tip.1 - y).sign())
}

fn partner_of(found: [Found], tab: Found) -> Found {
  number = tab.figure.caption.cut(' ').0
  others = found.filter(
    each => each.address != tab.address and each.figure.caption.starts_with("{number} ")
  )
  expect others.size == 1 and others[0].page != tab.page
  expect tab.figure.caption == "{number} {others[0].address}"
  others[0]
}

// The overview's sheets have each page once, and fit together into rows that are in page order.
fn check_wall(overviews: [Printed], wall: Wall, page_count: Size) {
  pages = overviews.flat_map(sheet => sheet.tiles()).map(tile => tile.page)
  expect pages.sorted() == List.filled_by(page_count, at => at + 1)

  columns = wall.places.count((_, place) => place.1 == 0)
  for at in 0..page_count { expect wall.places[at + 1] == (at % columns, at / columns) }
}

fn check_tabs(found: [Found], wall: Wall) {
  for tab in found.filter(each => each.figure.kind == "tab") {
    partner = partner_of(found, tab)
    (dx, dy) = pointing(tab.figure)
    expect pointing(partner.figure) == (-dx, -dy)

    // The partner's page lies that way, and no further in any other.
    (across, down) = wall.offset(tab.page, partner.page)
    expect across * dx + down * dy == max(across.abs(), down.abs())
  }
}

// How many tabs lead from one page to another.
fn tab_counts(found: [Found]) -> Map<(Int, Int), Int> {
  var counts = Map<(Int, Int), Int>()
  for tab in found.filter(each => each.figure.kind == "tab") {
    counts.increment((tab.page, partner_of(found, tab).page))
  }

  counts
}

// There's one line between any two pages that share tabs, and no other. It can be followed from
// sheet to sheet, and touches no other page's number.
fn check_ties(overviews: [Printed], counts: Map<(Int, Int), Int>) {
  ties = reader.ties(overviews)
  expect ties.map(tie => (min(tie.from, tie.to), max(tie.from, tie.to))).sorted()
    == counts.keys().filter(((a, b)) => a < b).sorted()
  for tie in ties { expect tie.touched == Set.of([tie.from, tie.to]) }

  // No two run together for more than a few letters.
  for sheet in overviews {
    lines = sheet.strokes.filter(stroke => stroke.is_tie())
    for at, line in lines {
      for other in lines[..at] { expect line.stretch_along(other) <= 4 * sheet.words[1].size }
    }
  }

  // More tabs make a thicker line, up to ten.
  weighed = ties.map(tie => (tie, min(counts[(tie.from, tie.to)], 10)))
  for (tie, count) in weighed {
    for (other, other_count) in weighed.filter(((other, _)) => other.kind == tie.kind) {
      expect (tie.width < other.width) == (count < other_count)
    }
  }
}

// Each tile has its page's figures in miniature, under the name of a service that lives there.
fn check_tiles(overview: Printed, found: [Found]) {
  for tile in overview.tiles() {
    figures = found.filter(each => each.page == tile.page).map(each => each.figure)
    drawn = overview.strokes.filter(stroke => tile.frame.covers(around(stroke.points)))
    for kind in ["home", "reference", "tab"] {
      expect drawn.count(stroke => stroke.kind == "small_{kind}")
        == figures.count(figure => figure.kind == kind)
    }

    caption =
      overview.words.filter(words => words.kind == "strong" and tile.frame.covers(words.area))
    names = caption.map(words => words.text).join("").replace(" ", "")
    if figures.is_empty() {
      expect names == "(empty)"
    } else {
      for name in names.split(',') {
        expect figures.any(figure => figure.kind == "home" and figure.name == name)
      }
    }

    // No line or badge shows through a name.
    for words in caption {
      expect overview.strokes.last_where(stroke => around(stroke.points).touches(words.area))
          is some(last)
        and last.fill is :white
        and around(last.points).covers(words.area)
    }
  }
}

// Follows each arrow, and each tab to its partner, and returns the calls that this finds.
fn calls_shown(pages: [Printed], found: [Found]) -> List<(Text, Text)> {
  var arrows = List<(Found, Found)>()
  for at, page in pages {
    here = found.filter(each => each.page == at + 1)
    arrows.extend(
      page.arrows(here.map(each => each.figure)).map(((from, to)) => (here[from], here[to]))
    )
  }

  for tab in found.filter(each => each.figure.kind == "tab") {
    expect arrows.count(((from, to)) => from == tab or to == tab) == 1
  }

  arrows.filter(((from, _)) => from.figure.kind != "tab").map(((from, to)) => {
    if to.figure.kind == "tab" {
      partner = partner_of(found, to)
      expect partner.figure.name == from.figure.name
      expect arrows.has((partner, home_of(found, to.figure.name)))
    }

    (from.figure.name, to.figure.name)
  })
}

fn check_index(sheets: [Printed], found: [Found], names: [Text]) {
  entries = reader.index_entries(sheets)
  expect entries.map(entry => entry.0).sorted() == names.sorted()
  for (name, addresses) in entries {
    repeats = found.filter(each => each.figure.kind == "reference" and each.figure.name == name)
    expect addresses == [home_of(found, name).address] + repeats.map(each => each.address)
    expect repeats.all(each => each.figure.caption == addresses[0])
    expect home_of(found, name).figure.caption == match repeats.size {
      0 => ""
      1 => "1 repeat"
      else => "{repeats.size} repeats"
    }
  }
}

// The code in the corner, which has to be the same on every sheet.
fn edition_of(sheets: [Printed]) -> Text {
  codes = sheets.map(sheet => {
    sheet.words.filter_map(words => if words.is_italic {
      none
    } else {
      words.text.strip_prefix("edition ")
    })
  })

  expect codes.all(each => each.size == 1 and each == codes[0])
  codes[0][0]
}

// The pages share the overview's code, unless it gives each one's, with no line showing through.
fn check_codes(overviews: [Printed], pages: [Printed], indexes: [Printed], is_revised: Bool) {
  _ = edition_of(if is_revised { overviews + indexes } else { overviews + pages + indexes })
  if not is_revised { return }

  for sheet in overviews {
    for tile in sheet.tiles() {
      code = edition_of([pages[tile.page - 1]])
      words = sheet.words.first_where(words => words.text == code and tile.frame.covers(words.area))
        else panic("page {tile.page}'s code isn't given")
      expect sheet.strokes.last_where(stroke => around(stroke.points).touches(words.area))
          is some(last)
        and last.fill is :white
    }
  }
}

fn check_book(text: Str, paper: Paper, is_portrait: Bool, text_size: Int, repeat_from: Int) {
  sheets = Binder(text, text_size, repeat_from, paper, is_portrait).files()
  check_sheets(sheets, network_of(text), text_size)
}

fn check_sheets(sheets: [File], services: Network, text_size: Int, is_revised: Bool = false) {
  (overviews, pages, indexes) =
    (section(sheets, "overview"), section(sheets, "page"), section(sheets, "index"))
  for sheet in overviews + pages + indexes { check_text(sheet, text_size) }
  check_codes(overviews, pages, indexes, is_revised)
  expect sheets.all(file => is_from_atlas(file.contents))

  var found = List<Found>()
  for at, page in pages {
    expect page.words[0].text == "Page {at + 1}"
    figures = page.figures()
    expect figures.is_empty() == page.words.any(words => words.text == "This page is empty.")
    check_nothing_overlaps(page, figures)
    check_wires_are_unmistakable(page)
    found.extend(figures.map(figure => Found {
      page: at + 1,
      address: "p{at + 1} {figure.square}",
      figure,
    }))
  }

  names = services.names.map(name => name.replace(" ", ""))
  expect found.count(each => each.figure.kind == "home") == names.size
  for group in services.groups {
    expect Set.of(group.map(service => home_of(found, names[service]).page)).size == 1
  }

  wall = reader.wall(overviews)
  check_wall(overviews, wall, pages.size)
  check_tabs(found, wall)
  check_ties(overviews, tab_counts(found))
  for overview in overviews { check_tiles(overview, found) }

  check_index(indexes, found, names)
  expect calls_shown(pages, found).sorted()
    == services.calls.map(call => (names[call.caller], names[call.callee])).sorted()
}

test "the example keeps every rule" {
  set_time_limit(120s)
  (sheets, services) = (Binder(shop).files(), network_of(shop))
  check_sheets(sheets, services, 8)

  payments = services.names.filter(name => name.starts_with("payment-"))
  check_contacts(sheets, Map.of(payments, name => (name, Text("Payments on-call, ext. 4411"))))

  // Just these have eight callers or more, and no page is crowded.
  figures = section(sheets, "page").flat_map(page => page.figures())
  repeated = figures.filter(figure => figure.kind == "reference").map(figure => figure.name)
  expect Set.of(repeated) == Set.of<Text>(["auth", "config", "event-bus", "secrets"])
}

test "the example keeps every rule with three monitors, which are repeated and have no tabs" {
  set_time_limit(120s)
  watched = network_of(shop).names.chunks(4).map(names => names[0]).join(", ")
  text = "{shop}services: mon1, mon2, mon3\nmon1, mon2, mon3 -> {watched}"
  sheets = Binder(text).files()
  check_sheets(sheets, network_of(text), 8)

  pages = section(sheets, "page")
  tabs = pages.flat_map(page => page.figures()).filter(figure => figure.kind == "tab")
  expect not tabs.any(tab => tab.name.starts_with("mon"))
  expect pages.size <= 18 and tabs.size <= 2 * 60
}

test "the example keeps every rule with a long name, which costs only a few pages" {
  set_time_limit(120s)
  name =
    each<Text>("payments-reconciliation-worker", "recommendationservice", samples.function_name)
  (calls, most_pages) = each<(Text, Int)>(("", 15), ("{name} -> cart-api, stock-api", 17))
  text = "{shop}services: {name}\n{calls}"
  sheets = Binder(text).files()
  expect section(sheets, "page").size <= most_pages
  check_sheets(sheets, network_of(text), 8)
}

test "the example keeps every rule in large type on upright paper" {
  set_time_limit(120s)
  check_book(shop, :letter, true, 12, 8)
}

test "a lone service, a gateway, and an unrepeated service that all call keep every rule" {
  set_time_limit(120s)
  check_book(each("services: a", samples.gateway(70), samples.teams(6)), :a4, false, 10, 1000)
}

test "services that all call each other keep every rule" {
  set_time_limit(120s)
  all = samples.numbered("s", 12)
  check_book("services: {all}\n{all} -> {all}", :a4, false, 10, each(8, 1000))
}

test "a group that leaves no room for its tabs keeps every rule" {
  set_time_limit(120s)
  members = List.filled_by(16, at => "service-{3 * at}").join(", ")
  check_book(samples.teams(6) + "together: {members}", :a4, false, each(10, 11), 8)
}

test "a group whose page is spread out to make room for its wires keeps every rule" {
  set_time_limit(120s)
  all = ordinary_names(8)
  pages = checked_pages("services: {all}\ntogether: {all}\n{all} -> {all}")
  expect pages[0].square_count() < checked_pages("services: {all}")[0].square_count()
}

test "an overview that's several sheets wide and high keeps every rule" {
  set_time_limit(120s)
  text = samples.mesh(each(6, 8))
  sheets = Binder(text, text_size: 16).files()
  check_sheets(sheets, network_of(text), 16)

  overviews = section(sheets, "overview")
  expect overviews.any(sheet => sheet.words[0].text == "Overview B2")
}

test "an overview with just one row of pages on each sheet keeps every rule" {
  set_time_limit(120s)
  text = samples.chain(12)
  sheets = Binder(text, text_size: 22).files()
  check_sheets(sheets, network_of(text), 22)

  overviews = section(sheets, "overview")
  expect overviews.size > 2
  expect overviews.all(sheet => sheet.tiles().all(tile => tile.place.1 == 0))
}

// Updates leave pages where they hang, so any page may come to share tabs with any other.
test "an overview of pages that share tabs with others all over the wall keeps every rule" {
  set_time_limit(120s)
  (text_size, count) = each((8, 5), (12, 14), (14, 19), (16, 26), (18, 37))
  var rng = random.new(each(0..3)), groups = "", calls = ""
  for page in 0..count {
    names = samples.numbered("s{page}-", 2400 / text_size / text_size - 4)
    groups += "services: {names}\ntogether: {names}\n"
    calls += "s{page}-0 -> s{rng.below(count)}-1\n"
  }

  _ = check_history([groups, groups + calls], false, text_size, 100)
}

test "at 13 points, no line touches the number of the example's page 66, which has no tabs" {
  set_time_limit(120s)
  sheets = Binder(shop, text_size: 13).files()
  check_sheets(sheets, network_of(shop), 13)
  expect section(sheets, "page-66")[0].figures().all(figure => figure.kind != "tab")

  overview = section(sheets, "overview-7")[0]
  tile = overview.tiles().first_where(tile => tile.page == 66) else panic("it's on another sheet")
  expect not overview.strokes.any(stroke => stroke.is_tie() and stroke.runs_over(tile.badge))
}

const odd_names: List<Text> = [
  "a",
  "db",
  "R&D <\"lab\">",
  "注文履歴サービス",
  "Order History API",
  "café",
  "x.y/z_w:v",
  "averyveryverylongwordindeed",
  "7",
  "p1 A1",
  "UserProfileService",
  "node-10",
]

type Service = Int where 0 <= it < 12

// At these sizes a page has a square for each of the services, so there's no reason to refuse.
type LargeText = Int where 10 <= it <= 11
type Few = Int where 1 <= it <= 6

// The text is large, so that a dozen services need several pages.
fn check_small(
  calls: [(Service, Service)],
  pairs: [(Service, Service)],
  is_portrait: Bool,
  text_size: Int,
  repeat_from: Int,
) {
  var text = "title: {"A long title, ".repeat(9)}\nservices: {odd_names.join(", ")}\n"
  for (a, b) in calls { text += "{odd_names[a]} -> {odd_names[b]}\n" }
  for (a, b) in pairs { text += "together: {odd_names[a]}, {odd_names[b]}\n" }
  check_book(text, :a4, is_portrait, text_size, repeat_from)
}

test "any small network keeps every rule" (
  calls: List<(Service, Service)>,
  groups: ((Service, Service), (Service, Service)),
  is_portrait: Bool,
  text_size: LargeText,
  repeat_from: Few,
) {
  set_time_limit(120s)
  check_small(calls, [groups.0, groups.1], is_portrait, text_size, repeat_from)
}

// A quick run only generates a few networks, which are nearly empty, so these make sure of busy
// ones.
test "busy small networks keep every rule" {
  set_time_limit(120s)
  for seed in 0..12 {
    var rng = random.new(seed)
    pairs =
      List.filled_by(12 + rng.below(20), _ => (Service(rng.below(12)), Service(rng.below(12))))
    check_small(pairs[2..], pairs[..2], seed % 2 == 0, rng.between(11, 14), rng.between(1, 6))
  }
}

// Long names make large boxes, and so grids of only a few squares.
test "networks with long names keep every rule, on either paper and either way up" {
  set_time_limit(120s)
  part = each("long-name-", "注文", "Wide", "two words ")
  seed = each(0..4)
  var rng = random.new(seed)
  names = List.filled_by(20, at => "{part.repeat(rng.below(7))}x{at}")
  var text = "services: {names.join(", ")}\ntogether: {names[1]}, {names[2]}\n"
  for _ in 0..30 { text += "{names[rng.below(20)]} -> {names[rng.below(20)]}\n" }
  check_book(text, if seed < 2 { :a4 } else { :letter }, seed % 2 == 0, 9 + seed, 3)
}

// A wide tile keeps these long words whole, and so takes more lines than a square that splits them.
test "networks whose names take more lines in a wider box keep every rule" {
  set_time_limit(120s)
  part = "{"x".repeat(33)}-{"y".repeat(8)}-"
  count = each(12, 16)
  names = List.filled_by(20, at => "{part.repeat(count)}{at}")
  calls = List.filled_by(20, at => "{names[at]} -> {names[(7 * at + 3) % 20]}\n")
  check_book("services: {names.join(", ")}\n{calls.join("")}", :a3, true, 14, 8)
}

// The ways that a service named `long` can be tied to the rest. The last two get it repeated.
table Tie      | calls: Str {
  unconnected  | ""
  caller       | "long -> ordinaryname10"
  callee       | "ordinaryname10, ordinaryname11 -> long"
  heavily_used | "ordinaryname10, ordinaryname11, ordinaryname12 -> long"
  wide_caller  | "long -> ordinaryname10, ordinaryname11, ordinaryname12, ordinaryname13, ordinaryname14, ordinaryname15"
}

// From a little longer than the others to so long that a page has only a few squares.
const long_names: List<Text> = [
  "ordinaryname-and-more",
  "anunbrokenwordoftwentyfour",
  "注文".repeat(20),
  "several words ".repeat(12) + "more",
]

fn ordinary_names(count: Size) -> Text {
  List.filled_by(count, at => "ordinaryname{10 + at}").join(", ")
}

// Checks every rule, and returns the pages.
fn checked_pages(text: Str) -> List<Printed> {
  sheets = Binder(text, text_size: 10, repeat_from: 3).files()
  check_sheets(sheets, network_of(text), 10)
  section(sheets, "page")
}

fn shows(page: Printed, name: Str) -> Bool {
  page.figures().any(figure => figure.name == name.replace(" ", ""))
}

test "a page that doesn't show a long name has as many squares as it would without it" {
  set_time_limit(120s)
  (name, tie) = (each(long_names), each(Tie.all))
  chain = List.filled_by(59, at => "ordinaryname{10 + at} -> ordinaryname{11 + at}\n").join("")
  plain = "services: {ordinary_names(60)}\n{chain}"
  usual = checked_pages(plain)
  pages = checked_pages("{plain}services: {name}\n{tie.calls.replace("long", name)}")
  others = pages.filter(page => not shows(page, name))
  expect others.all(page => page.square_count() == usual[0].square_count())
  expect 0 < others.size <= usual.size
}

test "a group that fills its page isn't refused because of a long name outside it" {
  set_time_limit(120s)
  (name, tie) = (each(long_names), each(Tie.all))
  members = ordinary_names(checked_pages("services: ordinaryname10")[0].square_count())
  pages = checked_pages(
    "services: {members}, {name}\ntogether: {members}\n{tie.calls.replace("long", name)}"
  )
  expect pages.size == 2
}

fn printed_edition(
  text: Str,
  paper: Paper = :a4,
  is_portrait: Bool = false,
  text_size: Int = 8,
  repeat_from: Int = 8,
) -> Text {
  sheets = Binder(text, text_size, repeat_from, paper, is_portrait).files()
  edition_of(section(sheets, "overview") + section(sheets, "page") + section(sheets, "index"))
}

test "any change to the network or the sheets gives another edition" {
  editions = [
    printed_edition(pair),
    printed_edition(pair.replace("db", "dc")),
    printed_edition(pair.replace("web -> db", "db -> web")),
    printed_edition(pair.replace("web -> db", "")),
    printed_edition(pair + "db -> db"),
    printed_edition(pair + "services: cache"),
    printed_edition(pair + "title: Staging"),
    printed_edition(pair, paper: :letter),
    printed_edition(pair, is_portrait: true),
    printed_edition(pair, text_size: 9),
  ]

  expect Set.of(editions).size == editions.size
}

test "repeating a service, or renaming the last of many, gives another edition" {
  set_time_limit(120s)
  many = samples.chain(120)
  editions = [
    printed_edition(many, text_size: 16),
    printed_edition(many, text_size: 16, repeat_from: 1),
    printed_edition(many.replace("s119", "t119"), text_size: 16),
  ]

  expect Set.of(editions).size == editions.size
}

test "each text size has its own edition, even if no box moves to another square" {
  editions = List.filled_by(12, at => printed_edition("services: a", text_size: 10 + at))
  expect Set.of(editions).size == editions.size
}

test "comments and spacing don't change the edition" {
  expect printed_edition("# Ours\nweb->db\n\nservices:  web ,db") == printed_edition(pair)
}

test "a revised overview gives each page's code, even on the smallest tiles" {
  set_time_limit(120s)
  (text, text_size) = each<(Text, Int)>((samples.mesh(8), 16), (samples.chain(12), 22))
  services = network_of(text)
  made = built(text, text_size)
  var editions = Editions.first(made, Contacts.new())
  editions.pages[1].fingerprint = "of an earlier page 2"
  listed = editions.revise(made, Contacts.new())
  expect listed == [1]
  check_sheets(files(made, Contacts.new(), editions, listed), services, text_size, is_revised: true)
}

fn first_sheet(text: Str, prefix: Str) -> Printed { section(Binder(text).files(), prefix)[0] }

test "each sheet has the title, which is cut short with an ellipsis if it has to be" {
  prefix = each("overview", "page", "index")
  expect first_sheet(pair, prefix).words[1].text == "Service atlas"
  expect first_sheet(pair + "title: R&D", prefix).words[1].text == "R&D"

  long = first_sheet(pair + "title: {"x".repeat(200)}", prefix).words[1].text
  expect long.starts_with("x".repeat(100)) and long.ends_with("x…")
}

test "each sheet's key says that wires join only at a dot" {
  sheet = first_sheet(pair, each("overview", "page", "index"))
  expect sheet.words.any(words => words.text.contains("Wires join only at a dot."))
}

test "a page is named after the three services with the most arrows" {
  text = "services: a, b, c, d, e, f\nf -> a, b, c, d, e\na, c, e -> d\nd -> c, e"
  expect first_sheet(text, "page").words.any(words => words.text == "d, f, c")
}

test "the index is printed in alphabetical order" {
  index = first_sheet("services: node-10, Zoo, étoile, node-2, Fig, east", "index")
  expect reader.index_entries([index]).map(entry => entry.0)
    == ["east", "étoile", "Fig", "node-2", "node-10", "Zoo"]
}

test "a few long names are wrapped in the index, if that saves a sheet" {
  set_time_limit(120s)
  (long, count) = (each(long_names[1..]), each(1, 3))
  text = "services: {samples.numbered("s", 200)}, {samples.numbered(long, count)}"
  sheets = Binder(text).files()
  [index] = section(sheets, "index") else panic("the index has more than one sheet")
  check_text(index, 8)
  expect reader.index_entries([index]).map(entry => entry.0).sorted()
    == network_of(text).names.map(name => name.replace(" ", "")).sorted()
}

// The contacts are given by name, so that what's expected doesn't depend on reading their lines.
fn contact_text(given: Map<Text, Text>) -> Text {
  given.map((name, contact) => "contact: {name} -> {contact}\n").join("")
}

fn check_contacts(sheets: [File], given: Map<Text, Text>) {
  expect reader.index_contacts(section(sheets, "index"))
    == Map.of_pairs(given.map((name, contact) => (name.replace(" ", ""), contact.replace(" ", ""))))
  expect (section(sheets, "overview") + section(sheets, "page")).all(
    sheet => not sheet.words.any(words => words.is_italic)
  )
}

// Every sheet before the index, without its code.
fn map_sheets(sheets: [File]) -> List<Text> {
  code = edition_of(section(sheets, "index"))
  sheets
    .filter(file => file.name.starts_with("overview") or file.name.starts_with("page"))
    .map(file => file.contents.replace(code, ""))
}

// The lines of the index's entries, apart from their contacts, and the width of its columns.
fn index_outline(sheets: [File]) -> (List<Text>, Int) {
  body = section(sheets, "index").flat_map(sheet => {
    sheet.words.filter(
      words => words.area.top > sheet.strokes[0].points[0].1 and not words.is_italic
    )
  })

  address = body.first_where(words => words.kind == "strong") else panic("there's no entry")
  (
    body.filter(words => words.kind != "quiet").map(words => words.text),
    address.area.right - body[0].area.left,
  )
}

// Checks every rule, and that the contacts add to the index and change nothing else.
fn check_with_contacts(text: Str, given: Map<Text, Text>, is_portrait: Bool, text_size: Int) {
  sheets = Binder(contact_text(given) + text, text_size, 2, :a4, is_portrait).files()
  check_sheets(sheets, network_of(text), text_size)
  check_contacts(sheets, given)

  without = Binder(text, text_size, 2, :a4, is_portrait).files()
  expect map_sheets(sheets) == map_sheets(without)
  expect index_outline(sheets) == index_outline(without)
}

// The last is too long for a column.
const odd_contacts: List<Text> = [
  "Payments on-call, ext. 4411",
  "R&D <desk>: #crm-help, then -> web",
  "db",
  "also p1 A1",
  "edition 12345678",
  "注文履歴サービスの当番".repeat(5),
  "wiki/" + "x".repeat(150),
  List.filled_by(99, at => "If nobody answers, ring extension {4400 + at}.").join(" "),
]

// Gives about half of the services a contact.
fn some_contacts(names: [Text], edit rng: random.Rng) -> Map<Text, Text> {
  var given = Map<Text, Text>()
  for name in names {
    if odd_contacts.get(rng.below(2 * odd_contacts.size)) is some(contact) { given[name] = contact }
  }

  given
}

test "the index gives each service its own contact, whole, and nothing else changes" {
  set_time_limit(120s)
  seed = each(0..10)
  var rng = random.new(seed)
  var text = "services: {odd_names.join(", ")}\n"
  for _ in 0..16 {
    text += "{odd_names[rng.below(12)]} -> {odd_names[rng.below(12)]}\n"
  }

  check_with_contacts(text, some_contacts(odd_names, edit rng), seed % 2 == 0, 10 + seed / 2)
}

test "a contact stays under its name at any row, though its repeats overflow a column" {
  set_time_limit(120s)
  services = samples.numbered("s", 60)
  text =
    "services: log, {services}\n{services} -> log\nservices: {samples.numbered("a", each(1..=10))}"
  sheets = Binder("contact: log -> Ops\n{text}", text_size: 24, repeat_from: 2).files()
  expect section(sheets, "index").size > 1
  check_contacts(sheets, Map.of_pairs([("log", "Ops")]))
}

test "contacts that take another sheet don't widen the columns" {
  set_time_limit(120s)
  text = "services: {samples.numbered("s", 200)}, {long_names[3]}\n"
  plain = Binder(text, repeat_from: 2).files()
  expect section(plain, "index").size == 1

  // With this, the index has two sheets whether or not the long name is wrapped.
  line = "contact: {samples.numbered("s", 60)} -> {odd_contacts[0]}"
  sheets = Binder(text + line, repeat_from: 2).files()
  expect section(sheets, "index").size == 2 and index_outline(sheets) == index_outline(plain)
}

// The map's pages, and what can be read off the sheets.
data Printout {
  pages: List<Text>,
  codes: List<Text>,
  wall: Wall,
  homes: Map<Text, Int>,                 // each service's page
  tab_numbers: Map<(Text, Text), Text>,  // by caller and callee
}

fn Printout.new(sheets: [File]) -> Printout {
  printed = section(sheets, "page")
  var homes = Map<Text, Int>(), tab_numbers = Map<(Text, Text), Text>()
  for at, page in printed {
    figures = page.figures()
    for figure in figures.filter(figure => figure.kind == "home") { homes[figure.name] = at }
    for (from, to) in page.arrows(figures).filter(((_, to)) => figures[to].kind == "tab") {
      tab_numbers[(figures[from].name, figures[to].name)] = figures[to].caption.cut(' ').0
    }
  }

  Printout {
    pages: sheets.filter(file => file.name.starts_with("page")).map(file => file.contents),
    codes: printed.map(page => edition_of([page])),
    wall: reader.wall(section(sheets, "overview")),
    homes,
    tab_numbers,
  }
}

fn check_update(before: Printout, after: Printout, update: Binder) {
  expect after.pages.size >= before.pages.size
  for at, page in after.pages {
    if at >= before.pages.size {
      expect update.listed.has(at) and not before.codes.has(after.codes[at])
    } else if update.listed.has(at) {
      expect not before.codes.has(after.codes[at])
      expect page.replace(after.codes[at], before.codes[at]) != before.pages[at]
    } else {
      expect page == before.pages[at]
    }
  }

  expect before.wall.places.all((page, place) => after.wall.places[page] == place)
  expect after.tab_numbers.all(
    (call, number) => (before.tab_numbers.get(call) else number) == number
  )

  moved = after.homes.filter((name, page) => (before.homes.get(name) else page) != page).keys()
  expect update.moved.map(name => name.replace(" ", "")).sorted() == moved.sorted()
}

// Makes an atlas of the first network, and updates it to each of the others in turn.
fn check_history(texts: [Text], is_portrait: Bool, text_size: Int, repeat_from: Int) -> Printout {
  var kept = Binder(texts[0], text_size, repeat_from, :a4, is_portrait)
  var printout = Printout(kept.files())
  for text in texts[1..] {
    kept = kept.updated(text)
    sheets = kept.files()
    check_sheets(sheets, network_of(text), text_size, kept.record.editions.is_revised)

    before = replace(edit printout, Printout(sheets))
    check_update(before, printout, kept)
    expect kept.updated(text.lines().reversed().join("\n")).listed.is_empty()
  }

  printout
}

// A week takes some of the services out of the network, and adds some calls and a group.
data Week { absent: List<Service>, calls: List<(Service, Service)>, group: (Service, Service) }

fn check_weeks(weeks: [Week], is_portrait: Bool, text_size: Int, repeat_from: Int) {
  var texts = List<Text>(), calls = List<(Service, Service)>()
  for week in weeks {
    present =
      odd_names.filter(name => name == "a" or not week.absent.any(at => odd_names[at] == name))
    calls.extend(week.calls)
    var text = "services: {present.join(", ")}\n"
    for at, (a, b) in calls + [week.group] {
      (one, other) = (odd_names[a], odd_names[b])
      if not (present.has(one) and present.has(other)) { continue }
      text += if at < calls.size { "{one} -> {other}\n" } else { "together: {one}, {other}\n" }
    }

    texts.push(text)
  }

  _ = check_history(texts, is_portrait, text_size, repeat_from)
}

test "any small atlas keeps every rule through two updates" (
  weeks: (Week, Week, Week),
  is_portrait: Bool,
  text_size: LargeText,
  repeat_from: Few,
) {
  set_time_limit(120s)
  check_weeks([weeks.0, weeks.1, weeks.2], is_portrait, text_size, repeat_from)
}

test "busy small atlases keep every rule through four updates" {
  set_time_limit(120s)
  seed = each(0..10)
  var rng = random.new(seed)
  weeks = List.filled_by(5, _ => {
    pairs = List.filled_by(3 + rng.below(8), _ => (Service(rng.below(12)), Service(rng.below(12))))
    absent = List.filled_by(rng.below(10), _ => Service(rng.below(12)))
    Week { absent, calls: pairs[1..], group: pairs[0] }
  })

  check_weeks(weeks, seed % 2 == 0, rng.between(11, 14), rng.between(1, 6))
}

test "an atlas keeps every rule as it grows from one service to many pages, and shrinks again" {
  set_time_limit(120s)
  texts: List<Text> = ["services: s0", samples.chain(70), samples.gateway(70), "services: s0"]
  last = check_history(texts, false, 14, each(8, 100))
  expect last.pages.size >= 7 and last.homes == Map.of_pairs([("s0", 0)])
}

// The tabs outgrow their room, so a page has fewer squares than its names alone would leave.
test "an update keeps every rule if services are crowded only by their tabs' captions" {
  set_time_limit(120s)
  _ = check_history(["services: s0", samples.chain(12)], false, 22, 8)
}

test "an update keeps every rule if a page's services come to call each other too much for it" {
  set_time_limit(120s)
  all = samples.numbered("s", 6)
  texts: List<Text> = ["services: {all}\ntogether: {all}", "services: {all}\n{all} -> {all}"]
  expect check_history(texts, false, 20, 8).homes.count((_, page) => page == 0) == 5
}

test "contacts follow their services through updates, and change no page" {
  set_time_limit(120s)
  var rng = random.new(each(0..4))
  var kept = Binder("services: a", text_size: 14, repeat_from: 2)
  for _ in 0..4 {
    var names = copy odd_names
    rng.shuffle(edit names)
    names.truncate(9)
    var text = "services: {names.join(", ")}\n"
    for _ in 0..8 { text += "{names[rng.below(9)]} -> {names[rng.below(9)]}\n" }

    given = some_contacts(names, edit rng)
    without = kept.updated(text)
    kept = kept.updated(text + contact_text(given))
    sheets = kept.files()
    check_sheets(sheets, network_of(text), 14, is_revised: true)
    check_contacts(sheets, given)

    expect kept.listed == without.listed
    expect kept.record.editions.pages.map(page => page.fingerprint)
      == without.record.editions.pages.map(page => page.fingerprint)
  }
}
