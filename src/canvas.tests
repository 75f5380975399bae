fn with_text(text: Str, style: Style) -> Text {
  var canvas = Canvas.new(Sheet.new(:letter, true, 9))
  canvas.write(text, Point { x: 0, y: 0 }, style)
  canvas.svg()
}

test "the file has the paper's size, and text is at the chosen size or twice it" {
  expect with_text("a", :plain).contains(`width="612.0pt" height="792.0pt" viewBox="0 0 6120 7920"`)
  expect with_text("a", :plain).contains(`font-size="90"`)
  expect with_text("a", :heading).contains(`font-size="180"`)
}

expect with_text("<R&D>", :plain).contains(">&lt;R&amp;D&gt;</text>")

test "a corner is rounded" {
  points = [(0, 0), (10, 0), (10, 10)].map(((x, y)) => Point { x, y })
  expect rounded(points, 2) == [
    :move(points[0]),
    :line(Point { x: 8, y: 0 }),
    :curve(points[1], Point { x: 10, y: 2 }),
    :line(points[2]),
  ]
}
