// Measuring and wrapping text. Everything is set in a monospaced font, so a text's width is a count
// of columns, whichever such font the printer has.
import unicode

pub fn width(text: Str) -> Int { unicode.display_width(text) }

pub fn widest(lines: [Text]) -> Int { lines.map(line => width(line)).max() else 0 }

fn may_break_between(before: Str, after: Str) -> Bool {
  is_camel_hump = before[0] is 'a'..='z' and after[0] is 'A'..='Z'
  after != " " and (before is " " | "-" | "_" | "." | "/" | ":" or is_camel_hump)
}

// Splits a text at the places where a line may end. A word keeps the separator that follows it.
fn words(text: Str) -> List<Text> {
  var found = List<Text>(), word = "", previous: Str? = none
  for grapheme in unicode.graphemes(text) {
    if previous is some(before) and may_break_between(before, grapheme) {
      found.push(replace(edit word, ""))
    }

    word += grapheme
    previous = grapheme
  }

  found + [word]
}

pub fn longest_word(text: Str) -> Int { widest(words(text).map(word => Text(word.trim_end()))) }

// A word is split only if it's too wide for a line of its own.
pub fn wrap(text: Str, columns: Int) -> List<Text> {
  var lines = List<Text>(), line = ""
  for word in words(text) {
    pieces: List<Str> = if width(word.trim_end()) > columns {
      unicode.graphemes(word).list()
    } else {
      [word]
    }

    for piece in pieces {
      if piece != " " and not line.is_empty() and width(line) + width(piece.trim_end()) > columns {
        lines.push(line.trim_end())
        line = ""
      }

      line += piece
    }
  }

  lines.push(line.trim_end())
  lines
}

expect wrap("order-history-api", 14) == ["order-history-", "api"]
expect wrap("Order History API", 13) == ["Order History", "API"]
expect wrap("OrderHistoryService", 12) == ["OrderHistory", "Service"]
expect wrap("abcdefghij", 4) == ["abcd", "efgh", "ij"]
expect wrap("注文履歴サービス", 7) == ["注文履", "歴サー", "ビス"]
expect longest_word("to the warehouse now") == 9

test "wrapping loses only spaces, and every line fits" (text: Text, extra: u8) {
  name = unicode.words(text).join(" ")
  columns = 8 + Int(extra) % 20
  lines = wrap(name, columns)
  expect lines.join("").replace(" ", "") == name.replace(" ", "")
  expect lines.all(line => width(line) <= columns or unicode.grapheme_count(line) == 1)
}
