import ./binder { Binder }
import ./samples

test "a record reads back, even if its lines' ends were changed" {
  saved = Binder(samples.teams(2), text_size: 16).record
  expect saved.pages.size > 1 and not saved.numbered.is_empty()
  expect parse(saved.contents().replace("\n", each("\n", "\r\n"))) == saved
}

test "a record with any byte changed, or cut short anywhere, is damaged" {
  contents = Binder("services: a, b\na -> b", text_size: 16).record.contents()
  for at in 0..contents.size - 1 {
    var changed = copy contents.bytes
    changed[at] ^= 1
    expect parse(changed) fails Damaged {}
    expect parse(contents.bytes[..at]) fails Damaged {}
  }
}

test "a record with the right checksum is damaged if it has a home on a page that it lacks" {
  body = json.encode(Binder("services: a", text_size: 16).record).replace(`"page":0`, `"page":1`)
  expect parse("{first_line(body)}\n{body}\n") fails Damaged {}
}
