import ./binder { built }
import ./network

test "a page gets a new code each time that it changes, even back to how it was" {
  (one, other) = (built("services: a"), built("services: b"))
  var editions = Editions.first(one, Contacts.new()), codes = Set.of([editions.latest])
  for atlas in [other, one, other] {
    expect editions.revise(atlas, Contacts.new()) == [0]
    expect editions.pages[0].code == editions.latest and codes.add(editions.latest)
  }
}

test "a change that doesn't show on a page doesn't list it" {
  title = "x".repeat(200)
  first = Editions.first(built("services: a, b\ntitle: {title}"), Contacts.new())
  var editions = copy first
  expect editions.revise(built("services: a, b\ntogether: a, b\ntitle: {title}y"), Contacts.new())
    .is_empty()
  expect editions == first
}

fn contacts_in(lines: Str) -> Contacts { network.parse_input("services: a, b\n{lines}").contacts }

const contact_changes: List<Text> = [
  "contact: a -> Ops",
  "contact: a -> Ops, 4411",
  "contact: b -> Ops, 4411",
  "contact: a, b -> Ops, 4411",
  "contact: a -> X\ncontact: b -> Y",
  "contact: a -> Y\ncontact: b -> X",
  "",
]

test "any change of contacts gives the index a new code, even a change back, and lists no page" {
  atlas = built("services: a, b")
  first = Editions.first(atlas, Contacts.new())
  var editions = copy first, codes = Set.of([first.latest])
  for lines in contact_changes + contact_changes {
    expect editions.revise(atlas, contacts_in(lines)).is_empty()
    expect codes.add(editions.latest) and editions.pages == first.pages
  }
}

test "different contacts give different codes, afresh or in updates of one atlas" {
  (atlas, other) = (built("services: a, b"), built(each("services: a, b", "services: a, b, c")))
  codes = contact_changes.flat_map(lines => {
    var editions = Editions.first(atlas, contacts_in("contact: a -> Earlier"))
    _ = editions.revise(other, contacts_in(lines))
    [editions.latest, Editions.first(atlas, contacts_in(lines)).latest]
  })

  expect Set.of(codes).size == codes.size
}

test "the same contacts on other lines change nothing" {
  atlas = built("services: a, b")
  first = Editions.first(atlas, contacts_in("contact: a, b -> Ops"))
  var editions = copy first
  expect editions.revise(atlas, contacts_in("contact: b -> Ops\ncontact: a, b -> Ops")).is_empty()
  expect editions == first
}
