import ./sheet { Sheet }

// Figures 0 to 3 are homes, 4 and 5 are tabs, and 6 is a reference to log.
fn two_pages() -> Draft {
  services =
    network.parse("services: web, cart, order-history, log\nweb -> cart, order-history, log")
  sizing = Sizing.new(Sheet.new(:a4, false, 8), services)
  Draft {
    network: services,
    sizing,
    wall: Wall { page_count: 2, columns: 2 },
    plan: Plan.new([0, 0, 1, 1], services.calls, [:tabs, :tabs, :repeat_callee]),
    grids: List.filled(2, sizing.grid_for([0, 1, 2, 3])),
    tiles: sizing.grid_for([0, 2]),
  }
}

const c2 = Square { column: 2, row: 1 }

test "each kind of figure has its caption" {
  draft = two_pages()
  labels = [0, 3, 5, 6].map(figure => draft.label(figure, c2))
  expect labels.map(label => label.name_lines) == [["web"], ["log"], ["web"], ["log"]]
  expect labels.map(label => label.caption?.text()) == [none, "1 repeat", "#1 p1 C2", "p2 C2"]
  expect labels.map(label => label.is_inline) == [false, false, false, true]
}

test "a page is laid out with its own figures, and its tab faces the other page" {
  draft = two_pages()
  expect draft.facing(4) == :right and draft.facing(5) == :left
  expect draft.lay_out(0) is some(layout)
    and layout.figures == [0, 1, 4, 6]
    and layout.squares[2].column == draft.grids[0].columns - 1
    and layout.wiring.bundles.sum(bundle => bundle.wires.size) == 3
}

test "a tab has room to name any square of its partner's page, which may have more than its own" {
  var draft = two_pages()
  draft.grids[0] = Grid { ..draft.grids[0], columns: 30, rows: 100 }
  caption = draft.label(5, Square { column: 29, row: 99 }).caption?.text()
  expect caption == "#1 p1 AD100" and draft.shape(5, c2).body.width() >= "#1 p1 AD100".size + 2
}
