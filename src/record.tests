import ./contacts { Contacts }
import ./samples { network_of }
import ./sheet { Sheet }

fn recorded(text: Str) -> Record {
  made = atlas.build(network_of(text), Sheet.new(:a4, false, 16), 8)
  settings = Settings { paper: :a4, is_portrait: false, text_size: 16, repeat_from: 8 }
  Record.new(made, settings, Editions.first(made, Contacts.new()))
}

test "a record reads back, even if its lines' ends were changed" {
  saved = recorded(samples.teams(2))
  expect saved.pages.size > 1 and not saved.numbered.is_empty()
  expect parse(saved.contents().replace("\n", each("\n", "\r\n"))) == saved
}

test "a record with any byte changed, or cut short anywhere, is damaged" {
  contents = recorded("services: a, b\na -> b").contents()
  for at in 0..contents.size - 1 {
    var changed = copy contents.bytes
    changed[at] ^= 1
    expect parse(changed) fails Damaged {}
    expect parse(contents.bytes[..at]) fails Damaged {}
  }
}

test "so is one that has the right checksum, but a home on a page that it lacks" {
  body = json.encode(recorded("services: a")).replace(`"page":0`, `"page":1`)
  expect parse("{first_line(body)}\n{body}\n") fails Damaged {}
}
