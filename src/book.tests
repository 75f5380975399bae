// Fresh atlases, checked on their finished sheets.
import random
import ./binder { Binder, built }
import ./checker {
  check_book, check_contacts, check_sheets, check_text, checked_pages, edition_of, section,
}
import ./reader { Printed, Wall }
import ./samples {
  Few, LargeText, Service, long_names, network_of, odd_names, ordinary_names, pair, shop,
}
import ./sheet { Paper }

test "the example keeps every rule" {
  set_time_limit(120s)
  (sheets, services) = (Binder(shop).files(), network_of(shop))
  check_sheets(sheets, services, 8)

  payments = services.names.filter(name => name.starts_with("payment-"))
  check_contacts(sheets, Map.of(payments, name => (name, Text("Payments on-call, ext. 4411"))))

  // Just these have eight callers or more, and no page is crowded.
  figures = section(sheets, "page").flat_map(page => page.figures())
  repeated = figures.filter(figure => figure.kind == "reference").map(figure => figure.name)
  expect Set.of(repeated) == Set.of<Text>(["auth", "config", "event-bus", "secrets"])
}

test "the example keeps every rule with three monitors, which are repeated and have no tabs" {
  set_time_limit(120s)
  watched = network_of(shop).names.chunks(4).map(names => names[0]).join(", ")
  text = "{shop}services: mon1, mon2, mon3\nmon1, mon2, mon3 -> {watched}"
  sheets = Binder(text).files()
  check_sheets(sheets, network_of(text), 8)

  pages = section(sheets, "page")
  tabs = pages.flat_map(page => page.figures()).filter(figure => figure.kind == "tab")
  expect not tabs.any(tab => tab.name.starts_with("mon"))
  expect pages.size <= 18 and tabs.size <= 2 * 60
}

test "the example keeps every rule with a long name, which costs only a few pages" {
  set_time_limit(120s)
  name =
    each<Text>("payments-reconciliation-worker", "recommendationservice", samples.function_name)
  (calls, most_pages) = each<(Text, Int)>(("", 15), ("{name} -> cart-api, stock-api", 17))
  text = "{shop}services: {name}\n{calls}"
  sheets = Binder(text).files()
  expect section(sheets, "page").size <= most_pages
  check_sheets(sheets, network_of(text), 8)
}

test "the example keeps every rule in large type on upright paper" {
  set_time_limit(120s)
  check_book(shop, :letter, true, 12, 8)
}

test "a lone service, a gateway, and an unrepeated service that all call keep every rule" {
  set_time_limit(120s)
  check_book(each("services: a", samples.gateway(70), samples.teams(6)), :a4, false, 10, 1000)
}

test "services that all call each other keep every rule" {
  set_time_limit(120s)
  all = samples.numbered("s", 12)
  check_book("services: {all}\n{all} -> {all}", :a4, false, 10, each(8, 1000))
}

test "a group that leaves no room for its tabs keeps every rule" {
  set_time_limit(120s)
  members = List.filled_by(16, at => "service-{3 * at}").join(", ")
  check_book(samples.teams(6) + "together: {members}", :a4, false, each(10, 11), 8)
}

test "a group whose page is spread out to make room for its wires keeps every rule" {
  set_time_limit(120s)
  all = ordinary_names(8)
  pages = checked_pages("services: {all}\ntogether: {all}\n{all} -> {all}")
  expect pages[0].square_count() < checked_pages("services: {all}")[0].square_count()
}

test "an overview that's several sheets wide and high keeps every rule" {
  set_time_limit(120s)
  text = samples.mesh(each(6, 8))
  sheets = Binder(text, text_size: 16).files()
  check_sheets(sheets, network_of(text), 16)

  overviews = section(sheets, "overview")
  expect overviews.any(sheet => sheet.words[0].text == "Overview B2")
}

test "an overview with just one row of pages on each sheet keeps every rule" {
  set_time_limit(120s)
  text = samples.chain(12)
  sheets = Binder(text, text_size: 22).files()
  check_sheets(sheets, network_of(text), 22)

  overviews = section(sheets, "overview")
  expect overviews.size > 2
  expect overviews.all(sheet => sheet.tiles().all(tile => tile.place.1 == 0))
}

// Updates leave pages where they hang, so any page may come to share tabs with any other.
test "an overview of pages that share tabs with others all over the wall keeps every rule" {
  set_time_limit(120s)
  (text_size, count) = each((8, 5), (12, 14), (14, 19), (16, 26), (18, 37))
  var rng = random.new(each(0..3)), groups = "", calls = ""
  for page in 0..count {
    names = samples.numbered("s{page}-", 2400 / text_size / text_size - 4)
    groups += "services: {names}\ntogether: {names}\n"
    calls += "s{page}-0 -> s{rng.below(count)}-1\n"
  }

  _ = check_history([groups, groups + calls], false, text_size, 100)
}

test "at 13 points, no line touches the number of the example's page 66, which has no tabs" {
  set_time_limit(120s)
  sheets = Binder(shop, text_size: 13).files()
  check_sheets(sheets, network_of(shop), 13)
  expect section(sheets, "page-66")[0].figures().all(figure => figure.kind != "tab")

  overview = section(sheets, "overview-7")[0]
  tile = overview.tiles().first_where(tile => tile.page == 66) else panic("it's on another sheet")
  expect not overview.strokes.any(stroke => stroke.is_tie() and stroke.runs_over(tile.badge))
}

// The text is large, so that a dozen services need several pages.
fn check_small(
  calls: [(Service, Service)],
  pairs: [(Service, Service)],
  is_portrait: Bool,
  text_size: Int,
  repeat_from: Int,
) {
  var text = "title: {"A long title, ".repeat(9)}\nservices: {odd_names.join(", ")}\n"
  for (a, b) in calls { text += "{odd_names[a]} -> {odd_names[b]}\n" }
  for (a, b) in pairs { text += "together: {odd_names[a]}, {odd_names[b]}\n" }
  check_book(text, :a4, is_portrait, text_size, repeat_from)
}

test "any small network keeps every rule" (
  calls: List<(Service, Service)>,
  groups: ((Service, Service), (Service, Service)),
  is_portrait: Bool,
  text_size: LargeText,
  repeat_from: Few,
) {
  set_time_limit(120s)
  check_small(calls, [groups.0, groups.1], is_portrait, text_size, repeat_from)
}

// A quick run only generates a few networks, which are nearly empty, so these make sure of busy
// ones.
test "busy small networks keep every rule" {
  set_time_limit(120s)
  for seed in 0..12 {
    var rng = random.new(seed)
    pairs =
      List.filled_by(12 + rng.below(20), _ => (Service(rng.below(12)), Service(rng.below(12))))
    check_small(pairs[2..], pairs[..2], seed % 2 == 0, rng.between(11, 14), rng.between(1, 6))
  }
}

// Long names make large boxes, and so grids of only a few squares.
test "networks with long names keep every rule, on either paper and either way up" {
  set_time_limit(120s)
  part = each("long-name-", "注文", "Wide", "two words ")
  seed = each(0..4)
  var rng = random.new(seed)
  names = List.filled_by(20, at => "{part.repeat(rng.below(7))}x{at}")
  var text = "services: {names.join(", ")}\ntogether: {names[1]}, {names[2]}\n"
  for _ in 0..30 { text += "{names[rng.below(20)]} -> {names[rng.below(20)]}\n" }
  check_book(text, if seed < 2 { :a4 } else { :letter }, seed % 2 == 0, 9 + seed, 3)
}

// A wide tile keeps these long words whole, and so takes more lines than a square that splits them.
test "networks whose names take more lines in a wider box keep every rule" {
  set_time_limit(120s)
  part = "{"x".repeat(33)}-{"y".repeat(8)}-"
  count = each(12, 16)
  names = List.filled_by(20, at => "{part.repeat(count)}{at}")
  calls = List.filled_by(20, at => "{names[at]} -> {names[(7 * at + 3) % 20]}\n")
  check_book("services: {names.join(", ")}\n{calls.join("")}", :a3, true, 14, 8)
}

// The ways that a service named `long` can be tied to the rest. The last two get it repeated.
table Tie      | calls: Str {
  unconnected  | ""
  caller       | "long -> ordinaryname10"
  callee       | "ordinaryname10, ordinaryname11 -> long"
  heavily_used | "ordinaryname10, ordinaryname11, ordinaryname12 -> long"
  wide_caller  | "long -> ordinaryname10, ordinaryname11, ordinaryname12, ordinaryname13, ordinaryname14, ordinaryname15"
}

fn shows(page: Printed, name: Str) -> Bool {
  page.figures().any(figure => figure.name == name.replace(" ", ""))
}

test "a page that doesn't show a long name has as many squares as it would without it" {
  set_time_limit(120s)
  (name, tie) = (each(long_names), each(Tie.all))
  chain = List.filled_by(59, at => "ordinaryname{10 + at} -> ordinaryname{11 + at}\n").join("")
  plain = "services: {ordinary_names(60)}\n{chain}"
  usual = checked_pages(plain)
  pages = checked_pages("{plain}services: {name}\n{tie.calls.replace("long", name)}")
  others = pages.filter(page => not shows(page, name))
  expect others.all(page => page.square_count() == usual[0].square_count())
  expect 0 < others.size <= usual.size
}

test "a group that fills its page isn't refused because of a long name outside it" {
  set_time_limit(120s)
  (name, tie) = (each(long_names), each(Tie.all))
  members = ordinary_names(checked_pages("services: ordinaryname10")[0].square_count())
  pages = checked_pages(
    "services: {members}, {name}\ntogether: {members}\n{tie.calls.replace("long", name)}"
  )
  expect pages.size == 2
}

fn printed_edition(
  text: Str,
  paper: Paper = :a4,
  is_portrait: Bool = false,
  text_size: Int = 8,
  repeat_from: Int = 8,
) -> Text {
  sheets = Binder(text, text_size, repeat_from, paper, is_portrait).files()
  edition_of(section(sheets, "overview") + section(sheets, "page") + section(sheets, "index"))
}

test "any change to the network or the sheets gives another edition" {
  editions = [
    printed_edition(pair),
    printed_edition(pair.replace("db", "dc")),
    printed_edition(pair.replace("web -> db", "db -> web")),
    printed_edition(pair.replace("web -> db", "")),
    printed_edition(pair + "db -> db"),
    printed_edition(pair + "services: cache"),
    printed_edition(pair + "title: Staging"),
    printed_edition(pair, paper: :letter),
    printed_edition(pair, is_portrait: true),
    printed_edition(pair, text_size: 9),
  ]

  expect Set.of(editions).size == editions.size
}

test "repeating a service, or renaming the last of many, gives another edition" {
  set_time_limit(120s)
  many = samples.chain(120)
  editions = [
    printed_edition(many, text_size: 16),
    printed_edition(many, text_size: 16, repeat_from: 1),
    printed_edition(many.replace("s119", "t119"), text_size: 16),
  ]

  expect Set.of(editions).size == editions.size
}

test "each text size has its own edition, even if no box moves to another square" {
  editions = List.filled_by(12, at => printed_edition("services: a", text_size: 10 + at))
  expect Set.of(editions).size == editions.size
}

test "comments and spacing don't change the edition" {
  expect printed_edition("# Ours\nweb->db\n\nservices:  web ,db") == printed_edition(pair)
}

test "a revised overview gives each page's code, even on the smallest tiles" {
  set_time_limit(120s)
  (text, text_size) = each<(Text, Int)>((samples.mesh(8), 16), (samples.chain(12), 22))
  services = network_of(text)
  made = built(text, text_size)
  var editions = Editions.first(made, Contacts.new())
  editions.pages[1].fingerprint = "of an earlier page 2"
  listed = editions.revise(made, Contacts.new())
  expect listed == [1]
  check_sheets(files(made, Contacts.new(), editions, listed), services, text_size, is_revised: true)
}

fn first_sheet(text: Str, prefix: Str) -> Printed { section(Binder(text).files(), prefix)[0] }

test "each sheet has the title, which is cut short with an ellipsis if it has to be" {
  prefix = each("overview", "page", "index")
  expect first_sheet(pair, prefix).words[1].text == "Service atlas"
  expect first_sheet(pair + "title: R&D", prefix).words[1].text == "R&D"

  long = first_sheet(pair + "title: {"x".repeat(200)}", prefix).words[1].text
  expect long.starts_with("x".repeat(100)) and long.ends_with("x…")
}

test "each sheet's key says that wires join only at a dot" {
  sheet = first_sheet(pair, each("overview", "page", "index"))
  expect sheet.words.any(words => words.text.contains("Wires join only at a dot."))
}

test "a page is named after the three services with the most arrows" {
  text = "services: a, b, c, d, e, f\nf -> a, b, c, d, e\na, c, e -> d\nd -> c, e"
  expect first_sheet(text, "page").words.any(words => words.text == "d, f, c")
}

test "the index is printed in alphabetical order" {
  index = first_sheet("services: node-10, Zoo, étoile, node-2, Fig, east", "index")
  expect reader.index_entries([index]).map(entry => entry.0)
    == ["east", "étoile", "Fig", "node-2", "node-10", "Zoo"]
}

test "a few long names are wrapped in the index, if that saves a sheet" {
  set_time_limit(120s)
  (long, count) = (each(long_names[1..]), each(1, 3))
  text = "services: {samples.numbered("s", 200)}, {samples.numbered(long, count)}"
  sheets = Binder(text).files()
  [index] = section(sheets, "index") else panic("the index has more than one sheet")
  check_text(index, 8)
  expect reader.index_entries([index]).map(entry => entry.0).sorted()
    == network_of(text).names.map(name => name.replace(" ", "")).sorted()
}

// The contacts are given by name, so that what's expected doesn't depend on reading their lines.
fn contact_text(given: Map<Text, Text>) -> Text {
  given.map((name, contact) => "contact: {name} -> {contact}\n").join("")
}

// Every sheet before the index, without its code.
fn map_sheets(sheets: [File]) -> List<Text> {
  code = edition_of(section(sheets, "index"))
  sheets
    .filter(file => file.name.starts_with("overview") or file.name.starts_with("page"))
    .map(file => file.contents.replace(code, ""))
}

// The lines of the index's entries, apart from their contacts, and the width of its columns.
fn index_outline(sheets: [File]) -> (List<Text>, Int) {
  body = section(sheets, "index").flat_map(sheet => {
    sheet.words.filter(
      words => words.area.top > sheet.strokes[0].points[0].1 and not words.is_italic
    )
  })

  address = body.first_where(words => words.kind == "strong") else panic("there's no entry")
  (
    body.filter(words => words.kind != "quiet").map(words => words.text),
    address.area.right - body[0].area.left,
  )
}

// Checks every rule, and that the contacts add to the index and change nothing else.
fn check_with_contacts(text: Str, given: Map<Text, Text>, is_portrait: Bool, text_size: Int) {
  sheets = Binder(contact_text(given) + text, text_size, 2, :a4, is_portrait).files()
  check_sheets(sheets, network_of(text), text_size)
  check_contacts(sheets, given)

  without = Binder(text, text_size, 2, :a4, is_portrait).files()
  expect map_sheets(sheets) == map_sheets(without)
  expect index_outline(sheets) == index_outline(without)
}

// The last is too long for a column.
const odd_contacts: List<Text> = [
  "Payments on-call, ext. 4411",
  "R&D <desk>: #crm-help, then -> web",
  "db",
  "also p1 A1",
  "edition 12345678",
  "注文履歴サービスの当番".repeat(5),
  "wiki/" + "x".repeat(150),
  List.filled_by(99, at => "If nobody answers, ring extension {4400 + at}.").join(" "),
]

// Gives about half of the services a contact.
fn some_contacts(names: [Text], edit rng: random.Rng) -> Map<Text, Text> {
  var given = Map<Text, Text>()
  for name in names {
    if odd_contacts.get(rng.below(2 * odd_contacts.size)) is some(contact) { given[name] = contact }
  }

  given
}

test "the index gives each service its own contact, whole, and nothing else changes" {
  set_time_limit(120s)
  seed = each(0..10)
  var rng = random.new(seed)
  var text = "services: {odd_names.join(", ")}\n"
  for _ in 0..16 {
    text += "{odd_names[rng.below(12)]} -> {odd_names[rng.below(12)]}\n"
  }

  check_with_contacts(text, some_contacts(odd_names, edit rng), seed % 2 == 0, 10 + seed / 2)
}

test "a contact stays under its name at any row, though its repeats overflow a column" {
  set_time_limit(120s)
  services = samples.numbered("s", 60)
  text =
    "services: log, {services}\n{services} -> log\nservices: {samples.numbered("a", each(1..=10))}"
  sheets = Binder("contact: log -> Ops\n{text}", text_size: 24, repeat_from: 2).files()
  expect section(sheets, "index").size > 1
  check_contacts(sheets, Map.of_pairs([("log", "Ops")]))
}

test "contacts that take another sheet don't widen the columns" {
  set_time_limit(120s)
  text = "services: {samples.numbered("s", 200)}, {long_names[3]}\n"
  plain = Binder(text, repeat_from: 2).files()
  expect section(plain, "index").size == 1

  // With this, the index has two sheets whether or not the long name is wrapped.
  line = "contact: {samples.numbered("s", 60)} -> {odd_contacts[0]}"
  sheets = Binder(text + line, repeat_from: 2).files()
  expect section(sheets, "index").size == 2 and index_outline(sheets) == index_outline(plain)
}

// The map's pages, and what can be read off the sheets.
data Printout {
  pages: List<Text>,
  codes: List<Text>,
  wall: Wall,
  homes: Map<Text, Int>,                 // each service's page
  tab_numbers: Map<(Text, Text), Text>,  // by caller and callee
}

fn Printout.new(sheets: [File]) -> Printout {
  printed = section(sheets, "page")
  var homes = Map<Text, Int>(), tab_numbers = Map<(Text, Text), Text>()
  for at, page in printed {
    figures = page.figures()
    for figure in figures.filter(figure => figure.kind == "home") { homes[figure.name] = at }
    for (from, to) in page.arrows(figures).filter(((_, to)) => figures[to].kind == "tab") {
      tab_numbers[(figures[from].name, figures[to].name)] = figures[to].caption.cut(' ').0
    }
  }

  Printout {
    pages: sheets.filter(file => file.name.starts_with("page")).map(file => file.contents),
    codes: printed.map(page => edition_of([page])),
    wall: reader.wall(section(sheets, "overview")),
    homes,
    tab_numbers,
  }
}

fn check_update(before: Printout, after: Printout, update: Binder) {
  expect after.pages.size >= before.pages.size
  for at, page in after.pages {
    if at >= before.pages.size {
      expect update.listed.has(at) and not before.codes.has(after.codes[at])
    } else if update.listed.has(at) {
      expect not before.codes.has(after.codes[at])
      expect page.replace(after.codes[at], before.codes[at]) != before.pages[at]
    } else {
      expect page == before.pages[at]
    }
  }

  expect before.wall.places.all((page, place) => after.wall.places[page] == place)
  expect after.tab_numbers.all(
    (call, number) => (before.tab_numbers.get(call) else number) == number
  )

  moved = after.homes.filter((name, page) => (before.homes.get(name) else page) != page).keys()
  expect update.moved.map(name => name.replace(" ", "")).sorted() == moved.sorted()
}

// Makes an atlas of the first network, and updates it to each of the others in turn.
fn check_history(texts: [Text], is_portrait: Bool, text_size: Int, repeat_from: Int) -> Printout {
  var kept = Binder(texts[0], text_size, repeat_from, :a4, is_portrait)
  var printout = Printout(kept.files())
  for text in texts[1..] {
    kept = kept.updated(text)
    sheets = kept.files()
    check_sheets(sheets, network_of(text), text_size, kept.record.editions.is_revised)

    before = replace(edit printout, Printout(sheets))
    check_update(before, printout, kept)
    expect kept.updated(text.lines().reversed().join("\n")).listed.is_empty()
  }

  printout
}

// A week takes some of the services out of the network, and adds some calls and a group.
data Week { absent: List<Service>, calls: List<(Service, Service)>, group: (Service, Service) }

fn check_weeks(weeks: [Week], is_portrait: Bool, text_size: Int, repeat_from: Int) {
  var texts = List<Text>(), calls = List<(Service, Service)>()
  for week in weeks {
    present =
      odd_names.filter(name => name == "a" or not week.absent.any(at => odd_names[at] == name))
    calls.extend(week.calls)
    var text = "services: {present.join(", ")}\n"
    for at, (a, b) in calls + [week.group] {
      (one, other) = (odd_names[a], odd_names[b])
      if not (present.has(one) and present.has(other)) { continue }
      text += if at < calls.size { "{one} -> {other}\n" } else { "together: {one}, {other}\n" }
    }

    texts.push(text)
  }

  _ = check_history(texts, is_portrait, text_size, repeat_from)
}

test "any small atlas keeps every rule through two updates" (
  weeks: (Week, Week, Week),
  is_portrait: Bool,
  text_size: LargeText,
  repeat_from: Few,
) {
  set_time_limit(120s)
  check_weeks([weeks.0, weeks.1, weeks.2], is_portrait, text_size, repeat_from)
}

test "busy small atlases keep every rule through four updates" {
  set_time_limit(120s)
  seed = each(0..10)
  var rng = random.new(seed)
  weeks = List.filled_by(5, _ => {
    pairs = List.filled_by(3 + rng.below(8), _ => (Service(rng.below(12)), Service(rng.below(12))))
    absent = List.filled_by(rng.below(10), _ => Service(rng.below(12)))
    Week { absent, calls: pairs[1..], group: pairs[0] }
  })

  check_weeks(weeks, seed % 2 == 0, rng.between(11, 14), rng.between(1, 6))
}

test "an atlas keeps every rule as it grows from one service to many pages, and shrinks again" {
  set_time_limit(120s)
  texts: List<Text> = ["services: s0", samples.chain(70), samples.gateway(70), "services: s0"]
  last = check_history(texts, false, 14, each(8, 100))
  expect last.pages.size >= 7 and last.homes == Map.of_pairs([("s0", 0)])
}

// The tabs outgrow their room, so a page has fewer squares than its names alone would leave.
test "an update keeps every rule if services are crowded only by their tabs' captions" {
  set_time_limit(120s)
  _ = check_history(["services: s0", samples.chain(12)], false, 22, 8)
}

test "an update keeps every rule if a page's services come to call each other too much for it" {
  set_time_limit(120s)
  all = samples.numbered("s", 6)
  texts: List<Text> = ["services: {all}\ntogether: {all}", "services: {all}\n{all} -> {all}"]
  expect check_history(texts, false, 20, 8).homes.count((_, page) => page == 0) == 5
}

test "contacts follow their services through updates, and change no page" {
  set_time_limit(120s)
  var rng = random.new(each(0..4))
  var kept = Binder("services: a", text_size: 14, repeat_from: 2)
  for _ in 0..4 {
    var names = copy odd_names
    rng.shuffle(edit names)
    names.truncate(9)
    var text = "services: {names.join(", ")}\n"
    for _ in 0..8 { text += "{names[rng.below(9)]} -> {names[rng.below(9)]}\n" }

    given = some_contacts(names, edit rng)
    without = kept.updated(text)
    kept = kept.updated(text + contact_text(given))
    sheets = kept.files()
    check_sheets(sheets, network_of(text), 14, is_revised: true)
    check_contacts(sheets, given)

    expect kept.listed == without.listed
    expect kept.record.editions.pages.map(page => page.fingerprint)
      == without.record.editions.pages.map(page => page.fingerprint)
  }
}
