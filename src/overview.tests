import ./samples
import ./sheet { Sheet }
import ./network

test "a line to a page on another sheet stops at the edge" {
  area = Rect { left: 0, top: 0, right: 100, bottom: 100 }
  from = Point { x: 50, y: 50 }
  expect exit_point(area, from, Point { x: 250, y: 90 }) == Point { x: 100, y: 60 }
  expect exit_point(area, from, Point { x: 50, y: -70 }) == Point { x: 50, y: 0 }
  expect exit_point(area, from, Point { x: -50, y: 250 }) == Point { x: 25, y: 100 }
}

test "each page is shown on one sheet, however many that takes" {
  made = atlas.build(network.parse(samples.teams(10)), Sheet.new(:a4, false, 15), 8)
  expect views(made).size > 1
  for page in 0..made.layouts.size { expect views(made).count(view => view.shows(page)) == 1 }
}
