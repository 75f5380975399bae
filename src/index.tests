import ./binder { Binder }
import ./checker { check_text, section }
import ./reader
import ./samples { long_names, network_of }

expect ["node-10", "Zoo", "étoile", "node-2", "Fig", "east"].sorted_by(name => sort_key(name))
  == ["east", "étoile", "Fig", "node-2", "node-10", "Zoo"]

test "a letter with a stroke is sorted with the plain letter" {
  expect ["Zoo", "Øre", "Mike", "Łódź", "pay"].sorted_by(name => sort_key(name))
    == ["Łódź", "Mike", "Øre", "pay", "Zoo"]
}

expect repeat_lines(["p1 A1", "p2 B2", "p10 C3"], 14)
  == [:repeats("also p1 A1,"), :repeats("p2 B2, p10 C3")]

expect repeat_lines([], 14).is_empty()

test "an entry moves whole to the next column, unless no column could hold it" {
  entries = [2, 2, 5].map(size => List.filled(size, Line.name("x")))
  expect fill_columns(entries, 3).map(column => column.size) == [2, 3, 3, 1]
}

test "no column starts with a gap" {
  expect fill_columns([[:name("a")], [:blank], [:name("b")]], 1) == [[:name("a")], [:name("b")]]
}

test "an entry that no column could hold still has its contact under its name" {
  (contact_size, sizes) =
    each<(Size, List<Int>)>((0, [4, 3]), (1, [4, 4]), (2, [2, 4, 3]), (6, [2, 4, 4, 3]))
  entry = [Line.entry("b", "p1 A1")]
    + List.filled(contact_size, Line.contact("Ops"))
    + List.filled(4, Line.repeats("p2 A1"))
  expect fill_columns([[:name("a"), :name("a")], entry], 4).map(column => column.size) == sizes
}

test "the index is printed in alphabetical order" {
  text = "services: node-10, Zoo, étoile, node-2, Fig, east"
  index = section(Binder(text).files(), "index")[0]
  expect reader.index_entries([index]).map(entry => entry.0)
    == ["east", "étoile", "Fig", "node-2", "node-10", "Zoo"]
}

test "a few long names are wrapped in the index, if that saves a sheet" {
  set_time_limit(120s)
  (long, count) = (each(long_names[1..]), each(1, 3))
  text = "services: {samples.numbered("s", 200)}, {samples.numbered(long, count)}"
  sheets = Binder(text).files()
  [index] = section(sheets, "index") else panic("the index has more than one sheet")
  check_text(index, 8)
  expect reader.index_entries([index]).map(entry => entry.0).sorted()
    == network_of(text).names.map(name => name.replace(" ", "")).sorted()
}
