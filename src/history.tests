// Atlases that go through several updates, checked on their finished sheets.
import random
import ./binder { Binder }
import ./book { File }
import ./checker { check_sheets, edition_of, section }
import ./reader { Wall }
import ./samples { Few, LargeText, Service, network_of, odd_names }

// The map's pages, and what can be read off the sheets.
pub data Printout {
  pages: List<Text>,
  codes: List<Text>,
  wall: Wall,
  homes: Map<Text, Int>,                 // each service's page
  tab_numbers: Map<(Text, Text), Text>,  // by caller and callee
}

fn Printout.new(sheets: [File]) -> Printout {
  printed = section(sheets, "page")
  var homes = Map<Text, Int>(), tab_numbers = Map<(Text, Text), Text>()
  for at, page in printed {
    figures = page.figures()
    for figure in figures.filter(figure => figure.kind == "home") { homes[figure.name] = at }
    for (from, to) in page.arrows(figures).filter(((_, to)) => figures[to].kind == "tab") {
      tab_numbers[(figures[from].name, figures[to].name)] = figures[to].caption.cut(' ').0
    }
  }

  Printout {
    pages: sheets.filter(file => file.name.starts_with("page")).map(file => file.contents),
    codes: printed.map(page => edition_of([page])),
    wall: reader.wall(section(sheets, "overview")),
    homes,
    tab_numbers,
  }
}

fn check_update(before: Printout, after: Printout, update: Binder) {
  expect after.pages.size >= before.pages.size
  for at, page in after.pages {
    if at >= before.pages.size {
      expect update.pages_to_reprint.has(at) and not before.codes.has(after.codes[at])
    } else if update.pages_to_reprint.has(at) {
      expect not before.codes.has(after.codes[at])
      expect page.replace(after.codes[at], before.codes[at]) != before.pages[at]
    } else {
      expect page == before.pages[at]
    }
  }

  expect before.wall.places.all((page, place) => after.wall.places[page] == place)
  expect after.tab_numbers.all(
    (call, number) => (before.tab_numbers.get(call) else number) == number
  )

  moved = after.homes.filter((name, page) => (before.homes.get(name) else page) != page).keys()
  expect update.moved.map(name => name.replace(" ", "")).sorted() == moved.sorted()
}

// Makes an atlas of the first network, and updates it to each of the others in turn.
pub fn check_history(
  texts: [Text],
  is_portrait: Bool,
  text_size: Int,
  repeat_from: Int,
) -> Printout {
  var kept = Binder(texts[0], text_size, repeat_from, :a4, is_portrait)
  var printout = Printout(kept.files())
  for text in texts[1..] {
    kept = kept.updated(text)
    sheets = kept.files()
    check_sheets(sheets, network_of(text), text_size, kept.record.editions.is_revised)

    before = replace(edit printout, Printout(sheets))
    check_update(before, printout, kept)
    expect kept.updated(text.lines().reversed().join("\n")).pages_to_reprint.is_empty()
  }

  printout
}

// A week takes some of the services out of the network, and adds some calls and a group.
data Week { absent: List<Service>, calls: List<(Service, Service)>, group: (Service, Service) }

fn check_weeks(weeks: [Week], is_portrait: Bool, text_size: Int, repeat_from: Int) {
  var texts = List<Text>(), calls = List<(Service, Service)>()
  for week in weeks {
    present =
      odd_names.filter(name => name == "a" or not week.absent.any(at => odd_names[at] == name))
    calls.extend(week.calls)
    var text = "services: {present.join(", ")}\n"
    for at, (a, b) in calls + [week.group] {
      (one, other) = (odd_names[a], odd_names[b])
      if not (present.has(one) and present.has(other)) { continue }
      text += if at < calls.size { "{one} -> {other}\n" } else { "together: {one}, {other}\n" }
    }

    texts.push(text)
  }

  _ = check_history(texts, is_portrait, text_size, repeat_from)
}

test "any small atlas keeps every rule through two updates" (
  weeks: (Week, Week, Week),
  is_portrait: Bool,
  text_size: LargeText,
  repeat_from: Few,
) {
  set_time_limit(120s)
  check_weeks([weeks.0, weeks.1, weeks.2], is_portrait, text_size, repeat_from)
}

test "busy small atlases keep every rule through four updates" {
  set_time_limit(120s)
  seed = each(0..10)
  var rng = random.new(seed)
  weeks = List.filled_by(5, _ => {
    pairs = List.filled_by(3 + rng.below(8), _ => (Service(rng.below(12)), Service(rng.below(12))))
    absent = List.filled_by(rng.below(10), _ => Service(rng.below(12)))
    Week { absent, calls: pairs[1..], group: pairs[0] }
  })

  check_weeks(weeks, seed % 2 == 0, rng.between(11, 14), rng.between(1, 6))
}

test "an atlas keeps every rule as it grows from one service to many pages, and shrinks again" {
  set_time_limit(120s)
  texts: List<Text> = ["services: s0", samples.chain(70), samples.gateway(70), "services: s0"]
  last = check_history(texts, false, 14, each(8, 100))
  expect last.pages.size >= 7 and last.homes == Map.of_pairs([("s0", 0)])
}

// The tabs outgrow their room, so a page has fewer squares than its names alone would leave.
test "an update keeps every rule if services are crowded only by their tabs' captions" {
  set_time_limit(120s)
  _ = check_history(["services: s0", samples.chain(12)], false, 22, 8)
}

test "an update keeps every rule if a page's services come to call each other too much for it" {
  set_time_limit(120s)
  all = samples.numbered("s", 6)
  texts: List<Text> = ["services: {all}\ntogether: {all}", "services: {all}\n{all} -> {all}"]
  expect check_history(texts, false, 20, 8).homes.count((_, page) => page == 0) == 5
}
