import ./samples { network_of }
import ./sheet { Sheet }

test "each page is shown on one sheet, however many that takes" {
  made = atlas.build(network_of(samples.teams(10)), Sheet.new(:a4, false, 15), 8)
  expect views(made).size > 1
  for page in 0..made.layouts.size { expect views(made).count(view => view.shows(page)) == 1 }
}
