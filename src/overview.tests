import ./binder { built }
import ./samples

test "each page is shown on one sheet, however many that takes" {
  made = built(samples.teams(10), text_size: 15)
  expect views(made).size > 1
  for page in 0..made.layouts.size { expect views(made).count(view => view.shows(page)) == 1 }
}
