// The heading and the key, which every sheet has.
import unicode
import ./atlas { Atlas }
import ./canvas { Canvas, in_ticks }
import ./geometry { Point }
import ./lettering
import ./sheet { heading_height, line_height }

// Lists as many whole names as fit.
pub fn join_as_many_as_fit(names: [Text], columns: Int) -> Text {
  var count = names.size
  while count > 0 and lettering.width(names[..count].join(", ")) > columns { count -= 1 }
  names[..count].join(", ")
}

// The heading for one of several sheets, counted from 0.
pub fn numbered(heading: Str, at: Size, count: Size) -> Text {
  if count == 1 { heading } else { "{heading} {at + 1}" }
}

// The heading is followed by `topics`, if there's room.
pub fn new_sheet(atlas: Atlas, code: Str, heading: Str, topics: [Text] = []) -> Canvas {
  claim result.sheet == atlas.sheet

  sheet = atlas.sheet
  var canvas = Canvas.new(sheet)
  canvas.write(heading, Point { x: 0, y: 0 }, :heading)

  left = 2 * heading.size + 3
  title = unicode.truncate(atlas.draft.network.title, max(sheet.width - left - 1, 0))
  edition = "edition {code}"
  canvas.write(title, in_ticks(Point { x: sheet.width, y: 0 }), :strong, :end)
  canvas.write(edition, in_ticks(Point { x: sheet.width, y: line_height }), :quiet, :end)
  topic = join_as_many_as_fit(topics, sheet.width - left - edition.size - 3)
  if not topic.is_empty() {
    canvas.write(topic, in_ticks(Point { x: left, y: line_height }), :plain)
  }

  rule = in_ticks(Point { x: sheet.width, y: heading_height })
  canvas.line(Point { x: 0, y: rule.y }, rule, :rule)
  for at, line in sheet.key_lines() {
    canvas.write(
      line,
      in_ticks(Point { x: 0, y: sheet.body().bottom + 1 + at * line_height }),
      :quiet,
    )
  }

  canvas
}

expect join_as_many_as_fit(["cart", "checkout", "db"], 15) == "cart, checkout"
expect join_as_many_as_fit(["checkout"], 7) == ""
