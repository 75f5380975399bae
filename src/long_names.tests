// Long names keep every rule, and cost room only on the pages that show them.
import random
import ./binder { Binder }
import ./checker { check_book, check_sheets, checked_pages, section }
import ./reader { Printed }
import ./samples { long_names, network_of, ordinary_names, shop }

// The ways that a service named `long` can be tied to the rest. The last two get it repeated.
table Link     | calls: Str {
  unconnected  | ""
  caller       | "long -> ordinaryname10"
  callee       | "ordinaryname10, ordinaryname11 -> long"
  heavily_used | "ordinaryname10, ordinaryname11, ordinaryname12 -> long"
  wide_caller  | "long -> ordinaryname10, ordinaryname11, ordinaryname12, ordinaryname13, ordinaryname14, ordinaryname15"
}

fn shows(page: Printed, name: Str) -> Bool {
  page.figures().any(figure => figure.name == name.replace(" ", ""))
}

test "the example keeps every rule with a long name, which costs only a few pages" {
  set_time_limit(120s)
  name =
    each<Text>("payments-reconciliation-worker", "recommendationservice", samples.function_name)
  (calls, most_pages) = each<(Text, Int)>(("", 15), ("{name} -> cart-api, stock-api", 17))
  text = "{shop}services: {name}\n{calls}"
  sheets = Binder(text).files()
  expect section(sheets, "page").size <= most_pages
  check_sheets(sheets, network_of(text), 8)
}

// Long names make large boxes, and so grids of only a few squares.
test "networks with long names keep every rule, on either paper and either way up" {
  set_time_limit(120s)
  part = each("long-name-", "注文", "Wide", "two words ")
  seed = each(0..4)
  var rng = random.new(seed)
  names = List.filled_by(20, at => "{part.repeat(rng.below(7))}x{at}")
  var text = "services: {names.join(", ")}\ntogether: {names[1]}, {names[2]}\n"
  for _ in 0..30 { text += "{names[rng.below(20)]} -> {names[rng.below(20)]}\n" }
  check_book(text, if seed < 2 { :a4 } else { :letter }, seed % 2 == 0, 9 + seed, 3)
}

// A wide tile keeps these long words whole, and so takes more lines than a square that splits them.
test "networks whose names take more lines in a wider box keep every rule" {
  set_time_limit(120s)
  part = "{"x".repeat(33)}-{"y".repeat(8)}-"
  count = each(12, 16)
  names = List.filled_by(20, at => "{part.repeat(count)}{at}")
  calls = List.filled_by(20, at => "{names[at]} -> {names[(7 * at + 3) % 20]}\n")
  check_book("services: {names.join(", ")}\n{calls.join("")}", :a3, true, 14, 8)
}

test "a page that doesn't show a long name has as many squares as it would without it" {
  set_time_limit(120s)
  (name, link) = (each(long_names), each(Link.all))
  chain = List.filled_by(59, at => "ordinaryname{10 + at} -> ordinaryname{11 + at}\n").join("")
  plain = "services: {ordinary_names(60)}\n{chain}"
  usual = checked_pages(plain)
  pages = checked_pages("{plain}services: {name}\n{link.calls.replace("long", name)}")
  others = pages.filter(page => not shows(page, name))
  expect others.all(page => page.square_count() == usual[0].square_count())
  expect 0 < others.size <= usual.size
}

test "a group that fills its page isn't refused because of a long name outside it" {
  set_time_limit(120s)
  (name, link) = (each(long_names), each(Link.all))
  members = ordinary_names(checked_pages("services: ordinaryname10")[0].square_count())
  pages = checked_pages(
    "services: {members}, {name}\ntogether: {members}\n{link.calls.replace("long", name)}"
  )
  expect pages.size == 2
}
