import random
import ./binder { Binder, built }
import ./book { Book }
import ./checker { check_sheets, section }
import ./contacts { Contacts }
import ./history { check_history }
import ./samples { network_of, shop }

test "each page is shown on one sheet, however many that takes" {
  made = built(samples.teams(10), text_size: 15)
  expect views(made).size > 1
  for page in 0..made.layouts.size { expect views(made).count(view => view.shows(page)) == 1 }
}

test "an overview that's several sheets wide and high keeps every rule" {
  set_time_limit(120s)
  text = samples.mesh(each(6, 8))
  sheets = Binder(text, text_size: 16).files()
  check_sheets(sheets, network_of(text), 16)

  overviews = section(sheets, "overview")
  expect overviews.any(sheet => sheet.words[0].text == "Overview B2")
}

test "an overview with just one row of pages on each sheet keeps every rule" {
  set_time_limit(120s)
  text = samples.chain(12)
  sheets = Binder(text, text_size: 22).files()
  check_sheets(sheets, network_of(text), 22)

  overviews = section(sheets, "overview")
  expect overviews.size > 2
  expect overviews.all(sheet => sheet.tiles().all(tile => tile.place.1 == 0))
}

// Updates leave pages where they hang, so any page may come to share tabs with any other.
test "an overview of pages that share tabs with others all over the wall keeps every rule" {
  set_time_limit(120s)
  (text_size, count) = each((8, 5), (12, 14), (14, 19), (16, 26), (18, 37))
  var rng = random.new(each(0..3)), groups = "", calls = ""
  for page in 0..count {
    names = samples.numbered("s{page}-", 2400 / text_size / text_size - 4)
    groups += "services: {names}\ntogether: {names}\n"
    calls += "s{page}-0 -> s{rng.below(count)}-1\n"
  }

  _ = check_history([groups, groups + calls], false, text_size, 100)
}

test "at 13 points, no line touches the number of the example's page 66, which has no tabs" {
  set_time_limit(120s)
  sheets = Binder(shop, text_size: 13).files()
  check_sheets(sheets, network_of(shop), 13)
  expect section(sheets, "page-66")[0].figures().all(figure => figure.kind != "tab")

  overview = section(sheets, "overview-7")[0]
  tile = overview.tiles().first_where(tile => tile.page == 66) else panic("it's on another sheet")
  expect not overview.strokes.any(stroke => stroke.is_tie() and stroke.runs_over(tile.badge))
}

test "a revised overview gives each page's code, even on the smallest tiles" {
  set_time_limit(120s)
  (text, text_size) = each<(Text, Int)>((samples.mesh(8), 16), (samples.chain(12), 22))
  services = network_of(text)
  made = built(text, text_size)
  var editions = Editions.first(made, Contacts.new())
  editions.pages[1].fingerprint = "of an earlier page 2"
  listed = editions.revise(made, Contacts.new())
  expect listed == [1]
  drawn = Book.new(made, Contacts.new(), editions)
  sheets = drawn.files() + [drawn.reprint_page(listed)]
  check_sheets(sheets, services, text_size, is_revised: true)
}
