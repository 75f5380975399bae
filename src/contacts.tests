import random
import ./binder { Binder }
import ./book { File }
import ./checker { check_contacts, check_sheets, edition_of, section }
import ./samples { long_names, network_of, odd_names }

// The last is too long for a column.
const odd_contacts: List<Text> = [
  "Payments on-call, ext. 4411",
  "R&D <desk>: #crm-help, then -> web",
  "db",
  "also p1 A1",
  "edition 12345678",
  "注文履歴サービスの当番".repeat(5),
  "wiki/" + "x".repeat(150),
  List.filled_by(99, at => "If nobody answers, ring extension {4400 + at}.").join(" "),
]

// Gives about half of the services a contact.
fn some_contacts(names: [Text], edit rng: random.Rng) -> Map<Text, Text> {
  var given = Map<Text, Text>()
  for name in names {
    if odd_contacts.get(rng.below(2 * odd_contacts.size)) is some(contact) { given[name] = contact }
  }

  given
}

// The contacts are given by name, so that what's expected doesn't depend on reading their lines.
fn contact_text(given: Map<Text, Text>) -> Text {
  given.map((name, contact) => "contact: {name} -> {contact}\n").join("")
}

// Every sheet before the index, without its code.
fn map_sheets(sheets: [File]) -> List<Text> {
  code = edition_of(section(sheets, "index"))
  sheets
    .filter(file => file.name.starts_with("overview") or file.name.starts_with("page"))
    .map(file => file.contents.replace(code, ""))
}

// The lines of the index's entries, apart from their contacts, and the width of its columns.
fn index_outline(sheets: [File]) -> (List<Text>, Int) {
  body = section(sheets, "index").flat_map(sheet => {
    sheet.words.filter(
      words => words.area.top > sheet.strokes[0].points[0].1 and not words.is_italic
    )
  })

  address = body.first_where(words => words.kind == "strong") else panic("there's no entry")
  (
    body.filter(words => words.kind != "quiet").map(words => words.text),
    address.area.right - body[0].area.left,
  )
}

// Checks every rule, and that the contacts add to the index and change nothing else.
fn check_with_contacts(text: Str, given: Map<Text, Text>, is_portrait: Bool, text_size: Int) {
  sheets = Binder(contact_text(given) + text, text_size, 2, :a4, is_portrait).files()
  check_sheets(sheets, network_of(text), text_size)
  check_contacts(sheets, given)

  without = Binder(text, text_size, 2, :a4, is_portrait).files()
  expect map_sheets(sheets) == map_sheets(without)
  expect index_outline(sheets) == index_outline(without)
}

test "the index gives each service its own contact, whole, and nothing else changes" {
  set_time_limit(120s)
  seed = each(0..10)
  var rng = random.new(seed)
  var text = "services: {odd_names.join(", ")}\n"
  for _ in 0..16 {
    text += "{odd_names[rng.below(12)]} -> {odd_names[rng.below(12)]}\n"
  }

  check_with_contacts(text, some_contacts(odd_names, edit rng), seed % 2 == 0, 10 + seed / 2)
}

test "a contact stays under its name at any row, though its repeats overflow a column" {
  set_time_limit(120s)
  services = samples.numbered("s", 60)
  text =
    "services: log, {services}\n{services} -> log\nservices: {samples.numbered("a", each(1..=10))}"
  sheets = Binder("contact: log -> Ops\n{text}", text_size: 24, repeat_from: 2).files()
  expect section(sheets, "index").size > 1
  check_contacts(sheets, Map.of_pairs([("log", "Ops")]))
}

test "contacts that take another sheet don't widen the columns" {
  set_time_limit(120s)
  text = "services: {samples.numbered("s", 200)}, {long_names[3]}\n"
  plain = Binder(text, repeat_from: 2).files()
  expect section(plain, "index").size == 1

  // With this, the index has two sheets whether or not the long name is wrapped.
  line = "contact: {samples.numbered("s", 60)} -> {odd_contacts[0]}"
  sheets = Binder(text + line, repeat_from: 2).files()
  expect section(sheets, "index").size == 2 and index_outline(sheets) == index_outline(plain)
}

test "contacts follow their services through updates, and change no page" {
  set_time_limit(120s)
  var rng = random.new(each(0..4))
  var kept = Binder("services: a", text_size: 14, repeat_from: 2)
  for _ in 0..4 {
    var names = copy odd_names
    rng.shuffle(edit names)
    names.truncate(9)
    var text = "services: {names.join(", ")}\n"
    for _ in 0..8 { text += "{names[rng.below(9)]} -> {names[rng.below(9)]}\n" }

    given = some_contacts(names, edit rng)
    without = kept.updated(text)
    kept = kept.updated(text + contact_text(given))
    sheets = kept.files()
    check_sheets(sheets, network_of(text), 14, is_revised: true)
    check_contacts(sheets, given)

    expect kept.pages_to_reprint == without.pages_to_reprint
    expect kept.record.editions.pages.map(page => page.fingerprint)
      == without.record.editions.pages.map(page => page.fingerprint)
  }
}
