// The smallest tiles that there can be, with the widest numbers as low as they can sit. The last
// row of sheets may have some with no pages.
fn cramped(page_count: Size, columns: Size, per_sheet: Point) -> Chart {
  (hung, tile) = (Wall { page_count, columns }, Point { x: 96, y: 66 })
  numbers = List.filled_by(page_count, page => {
    (left, top) = (hung.position(page).x * tile.x + 30, hung.position(page).y * tile.y + 36)
    Rect { left, top, right: left + 36, bottom: top + 18 }
  })

  sheet = Point { x: per_sheet.x * tile.x, y: per_sheet.y * tile.y }
  Chart { wall: hung, tile, sheet, numbers, words: [] }
}

// The legs lead from one page's number to the other's, each on a sheet that's printed, and keep
// away from every other number.
fn check_legs(chart: Chart, tie: Tie, legs: [Leg]) {
  share = Rect { left: 0, top: 0, right: chart.sheet.x, bottom: chart.sheet.y }
  var end = chart.numbers[tie.b].center()
  for leg in legs {
    expect leg.points.all(point => share.has(point))
    expect chart.numbers.any(number => {
      Point { x: number.left / chart.sheet.x, y: number.top / chart.sheet.y } == leg.sheet
    })

    points = leg.points.map(point => Point {
      x: point.x + leg.sheet.x * chart.sheet.x,
      y: point.y + leg.sheet.y * chart.sheet.y,
    })

    expect points[0] == end
    for point in points[1..] {
      for page, number in chart.numbers {
        is_near = number.grown(boldness(tie) / 2 + 3).meets(end, point)
        expect page == tie.a or page == tie.b or not is_near
      }

      end = point
    }
  }

  expect end == chart.numbers[tie.a].center()
}

test "the staircase between any two pages is clear, even for the thickest line" {
  chart = cramped(each(17, 21, 25), 5, Point { x: each(1, 2, 5), y: each(1, 2, 3) })
  for b in 0..chart.wall.page_count {
    for a in 0..b {
      tie = Tie { a, b, count: 10 }
      check_legs(chart, tie, chart.legs(tie, chart.staircase(tie)))
    }
  }
}

test "every line is clear of other pages' numbers, even with too many lines to keep apart" {
  set_time_limit(120s)
  chart = cramped(each(17, 21), 5, Point { x: each(1, 2), y: each(1, 2) })
  count = chart.wall.page_count
  ties = wall.ties(List.filled_by(count * count, at => (at / count, at % count)))
    .map(tie => Tie { ..tie, count: (tie.a + tie.b) % 12 + 1 })
  legs = chart.plot(ties)
  for tie in ties { check_legs(chart, tie, legs.filter(leg => leg.tie == tie)) }
}
