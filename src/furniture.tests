import ./binder { Binder }
import ./checker { section }
import ./reader { Printed }
import ./samples { pair }

fn first_sheet(text: Str, prefix: Str) -> Printed { section(Binder(text).files(), prefix)[0] }

test "each sheet has the title, which is cut short with an ellipsis if it has to be" {
  prefix = each("overview", "page", "index")
  expect first_sheet(pair, prefix).words[1].text == "Service atlas"
  expect first_sheet(pair + "title: R&D", prefix).words[1].text == "R&D"

  long = first_sheet(pair + "title: {"x".repeat(200)}", prefix).words[1].text
  expect long.starts_with("x".repeat(100)) and long.ends_with("x…")
}

test "each sheet's key says that wires join only at a dot" {
  sheet = first_sheet(pair, each("overview", "page", "index"))
  expect sheet.words.any(words => words.text.contains("Wires join only at a dot."))
}

test "a page is named after the three services with the most arrows" {
  text = "services: a, b, c, d, e, f\nf -> a, b, c, d, e\na, c, e -> d\nd -> c, e"
  expect first_sheet(text, "page").words.any(words => words.text == "d, f, c")
}
