// Fresh atlases, checked on their finished sheets.
import random
import ./binder { Binder }
import ./checker { check_book, check_contacts, check_sheets, checked_pages, section }
import ./samples { Few, LargeText, Service, network_of, odd_names, ordinary_names, shop }

// The text is large, so that a dozen services need several pages.
fn check_small(
  calls: [(Service, Service)],
  pairs: [(Service, Service)],
  is_portrait: Bool,
  text_size: Int,
  repeat_from: Int,
) {
  var text = "title: {"A long title, ".repeat(9)}\nservices: {odd_names.join(", ")}\n"
  for (a, b) in calls { text += "{odd_names[a]} -> {odd_names[b]}\n" }
  for (a, b) in pairs { text += "together: {odd_names[a]}, {odd_names[b]}\n" }
  check_book(text, :a4, is_portrait, text_size, repeat_from)
}

test "the example keeps every rule" {
  set_time_limit(120s)
  (sheets, services) = (Binder(shop).files(), network_of(shop))
  check_sheets(sheets, services, 8)

  payments = services.names.filter(name => name.starts_with("payment-"))
  check_contacts(sheets, Map.of(payments, name => (name, Text("Payments on-call, ext. 4411"))))

  // Just these have eight callers or more, and no page is crowded.
  figures = section(sheets, "page").flat_map(page => page.figures())
  repeated = figures.filter(figure => figure.kind == "reference").map(figure => figure.name)
  expect Set.of(repeated) == Set.of<Text>(["auth", "config", "event-bus", "secrets"])
}

test "the example keeps every rule with three monitors, which are repeated and have no tabs" {
  set_time_limit(120s)
  watched = network_of(shop).names.chunks(4).map(names => names[0]).join(", ")
  text = "{shop}services: mon1, mon2, mon3\nmon1, mon2, mon3 -> {watched}"
  sheets = Binder(text).files()
  check_sheets(sheets, network_of(text), 8)

  pages = section(sheets, "page")
  tabs = pages.flat_map(page => page.figures()).filter(figure => figure.kind == "tab")
  expect not tabs.any(tab => tab.name.starts_with("mon"))
  expect pages.size <= 18 and tabs.size <= 2 * 60
}

test "the example keeps every rule in large type on upright paper" {
  set_time_limit(120s)
  check_book(shop, :letter, true, 12, 8)
}

test "a lone service, a gateway, and an unrepeated service that all call keep every rule" {
  set_time_limit(120s)
  check_book(each("services: a", samples.gateway(70), samples.teams(6)), :a4, false, 10, 1000)
}

test "services that all call each other keep every rule" {
  set_time_limit(120s)
  all = samples.numbered("s", 12)
  check_book("services: {all}\n{all} -> {all}", :a4, false, 10, each(8, 1000))
}

test "a group that leaves no room for its tabs keeps every rule" {
  set_time_limit(120s)
  members = List.filled_by(16, at => "service-{3 * at}").join(", ")
  check_book(samples.teams(6) + "together: {members}", :a4, false, each(10, 11), 8)
}

test "a group whose page is spread out to make room for its wires keeps every rule" {
  set_time_limit(120s)
  all = ordinary_names(8)
  pages = checked_pages("services: {all}\ntogether: {all}\n{all} -> {all}")
  expect pages[0].square_count() < checked_pages("services: {all}")[0].square_count()
}

test "any small network keeps every rule" (
  calls: List<(Service, Service)>,
  groups: ((Service, Service), (Service, Service)),
  is_portrait: Bool,
  text_size: LargeText,
  repeat_from: Few,
) {
  set_time_limit(120s)
  check_small(calls, [groups.0, groups.1], is_portrait, text_size, repeat_from)
}

// A quick run only generates a few networks, which are nearly empty, so these make sure of busy
// ones.
test "busy small networks keep every rule" {
  set_time_limit(120s)
  for seed in 0..12 {
    var rng = random.new(seed)
    pairs =
      List.filled_by(12 + rng.below(20), _ => (Service(rng.below(12)), Service(rng.below(12))))
    check_small(pairs[2..], pairs[..2], seed % 2 == 0, rng.between(11, 14), rng.between(1, 6))
  }
}
