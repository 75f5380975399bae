import ./binder { Binder, built }
import ./checker { edition_of, section }
import ./network
import ./samples { pair }
import ./sheet { Paper }

fn contacts_in(lines: Str) -> Contacts { network.parse_input("services: a, b\n{lines}").contacts }

const contact_changes: List<Text> = [
  "contact: a -> Ops",
  "contact: a -> Ops, 4411",
  "contact: b -> Ops, 4411",
  "contact: a, b -> Ops, 4411",
  "contact: a -> X\ncontact: b -> Y",
  "contact: a -> Y\ncontact: b -> X",
  "",
]

fn printed_edition(
  text: Str,
  paper: Paper = :a4,
  is_portrait: Bool = false,
  text_size: Int = 8,
  repeat_from: Int = 8,
) -> Text {
  sheets = Binder(text, text_size, repeat_from, paper, is_portrait).files()
  edition_of(section(sheets, "overview") + section(sheets, "page") + section(sheets, "index"))
}

test "a page gets a new code each time that it changes, even back to how it was" {
  (one, other) = (built("services: a"), built("services: b"))
  var editions = Editions.first(one, Contacts.new()), codes = Set.of([editions.latest])
  for atlas in [other, one, other] {
    expect editions.revise(atlas, Contacts.new()) == [0]
    expect editions.pages[0].code == editions.latest and codes.add(editions.latest)
  }
}

test "a change that doesn't show on a page doesn't list it" {
  title = "x".repeat(200)
  first = Editions.first(built("services: a, b\ntitle: {title}"), Contacts.new())
  var editions = copy first
  expect editions.revise(built("services: a, b\ntogether: a, b\ntitle: {title}y"), Contacts.new())
    .is_empty()
  expect editions == first
}

test "any change of contacts gives the index a new code, even a change back, and lists no page" {
  atlas = built("services: a, b")
  first = Editions.first(atlas, Contacts.new())
  var editions = copy first, codes = Set.of([first.latest])
  for lines in contact_changes + contact_changes {
    expect editions.revise(atlas, contacts_in(lines)).is_empty()
    expect codes.add(editions.latest) and editions.pages == first.pages
  }
}

test "different contacts give different codes, afresh or in updates of one atlas" {
  (atlas, other) = (built("services: a, b"), built(each("services: a, b", "services: a, b, c")))
  codes = contact_changes.flat_map(lines => {
    var editions = Editions.first(atlas, contacts_in("contact: a -> Earlier"))
    _ = editions.revise(other, contacts_in(lines))
    [editions.latest, Editions.first(atlas, contacts_in(lines)).latest]
  })

  expect Set.of(codes).size == codes.size
}

test "the same contacts on other lines change nothing" {
  atlas = built("services: a, b")
  first = Editions.first(atlas, contacts_in("contact: a, b -> Ops"))
  var editions = copy first
  expect editions.revise(atlas, contacts_in("contact: b -> Ops\ncontact: a, b -> Ops")).is_empty()
  expect editions == first
}

test "any change to the network or the sheets gives another edition" {
  editions = [
    printed_edition(pair),
    printed_edition(pair.replace("db", "dc")),
    printed_edition(pair.replace("web -> db", "db -> web")),
    printed_edition(pair.replace("web -> db", "")),
    printed_edition(pair + "db -> db"),
    printed_edition(pair + "services: cache"),
    printed_edition(pair + "title: Staging"),
    printed_edition(pair, paper: :letter),
    printed_edition(pair, is_portrait: true),
    printed_edition(pair, text_size: 9),
  ]

  expect Set.of(editions).size == editions.size
}

test "repeating a service, or renaming the last of many, gives another edition" {
  set_time_limit(120s)
  many = samples.chain(120)
  editions = [
    printed_edition(many, text_size: 16),
    printed_edition(many, text_size: 16, repeat_from: 1),
    printed_edition(many.replace("s119", "t119"), text_size: 16),
  ]

  expect Set.of(editions).size == editions.size
}

test "each text size has its own edition, even if no box moves to another square" {
  editions = List.filled_by(12, at => printed_edition("services: a", text_size: 10 + at))
  expect Set.of(editions).size == editions.size
}

test "comments and spacing don't change the edition" {
  expect printed_edition("# Ours\nweb->db\n\nservices:  web ,db") == printed_edition(pair)
}
