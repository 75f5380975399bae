import ./network
import ./sheet { Sheet }

fn built(text: Str) -> Atlas {
  atlas.build(network.parse(text), Sheet.new(:a4, false, 8), 8)
}

test "a page gets a new code each time that it changes, even back to how it was" {
  (one, other) = (built("services: a"), built("services: b"))
  var editions = Editions.first(one), codes = Set.of([editions.latest])
  for atlas in [other, one, other] {
    expect editions.revise(atlas) == [0]
    expect editions.pages[0].code == editions.latest and codes.add(editions.latest)
  }
}

test "a change that doesn't show on a page doesn't list it" {
  title = "x".repeat(200)
  first = Editions.first(built("services: a, b\ntitle: {title}"))
  var editions = copy first
  expect editions.revise(built("services: a, b\ntogether: a, b\ntitle: {title}y")).is_empty()
  expect editions == first
}
