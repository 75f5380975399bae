import ./samples { network_of }

test "a cut call gets two tabs, and two calls share a reference" {
  calls = network_of("services: a, b, c, log\na -> b, c, log\nb -> log").calls
  plan = Plan.new([0, 0, 1, 1], calls, [:tabs, :tabs, :repeat_callee, :repeat_callee])
  expect plan.figures[4..] == [
    Figure { page: 0, role: :tab(Tab { number: 1, partner: 5, far_service: 2 }) },
    Figure { page: 1, role: :tab(Tab { number: 1, partner: 4, far_service: 0 }) },
    Figure { page: 0, role: :reference(3) },
  ]
  expect plan.arrows().map(arrow => (arrow.from, arrow.to))
    == [(0, 1), (0, 4), (5, 2), (0, 6), (1, 6)]
}

test "a call keeps its tab number, and a new one takes none that's been in use" {
  calls = network_of("services: a, b, c, d\na -> b, c, d").calls
  plan = Plan.new([0, 1, 1, 1], calls, [:tabs, :tabs, :tabs], [2, none, 0, none])
  expect plan.figures[4..].map(figure => figure.mark())
    == [:tab(3), :tab(3), :tab(5), :tab(5), :tab(1), :tab(1)]
}
