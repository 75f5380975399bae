import ./samples { network_of }
import ./sheet { Sheet }

// Figures 0 to 3 are homes, 4 and 5 are tabs, and 6 is a reference to log.
fn two_pages(text_size: Int = 8) -> Draft {
  services = network_of("services: web, cart, order-history, log\nweb -> cart, order-history, log")
  sizing = Sizing.new(Sheet.new(:a4, false, text_size), services)
  Draft {
    network: services,
    sizing,
    wall: Wall { page_count: 2, columns: 2 },
    plan: Plan.new([0, 0, 1, 1], services.calls, [:tabs, :tabs, :repeat_callee]),
    grids: List.filled(2, sizing.grid_for([0, 1, 2, 3])),
    tiles: sizing.grid_for([0, 2]),
  }
}

const c2 = Square { column: 2, row: 1 }

test "each kind of figure has its caption" {
  draft = two_pages()
  labels = [0, 3, 5, 6].map(figure => draft.label(figure, c2))
  expect labels.map(label => label.name_lines) == [["web"], ["log"], ["web"], ["log"]]
  expect labels.map(label => label.caption?.text()) == [none, "1 repeat", "#1 p1 C2", "p2 C2"]
  expect labels.map(label => label.is_inline) == [false, false, false, true]
}

test "a page is laid out with its own figures, and its tab faces the other page" {
  draft = two_pages()
  expect draft.facing(4) == :right and draft.facing(5) == :left
  expect draft.lay_out(0) is some(layout)
    and layout.figures == [0, 1, 4, 6]
    and layout.squares[2].column == draft.grids[0].columns - 1
    and layout.wiring.bundles.sum(bundle => bundle.wires.size) == 3
}

test "a tab has room to name any square of its partner's page, which may have more than its own" {
  var draft = two_pages()
  draft.grids[0] = Grid { ..draft.grids[0], columns: 30, rows: 100 }
  caption = draft.label(5, Square { column: 29, row: 99 }).caption?.text()
  expect caption == "#1 p1 AD100" and draft.shape(5, c2).body.width() >= "#1 p1 AD100".size + 2
}

fn Draft.laid_out(self, page: Size) -> Layout { @lay_out(page) else panic("the page is simple") }

// The first page has its figures in the corners, where no search would put them.
fn with_precedent(text_size: Int = 8) -> Draft {
  var draft = two_pages(text_size)
  grid = draft.grids[0]
  corners = [0, grid.columns - 1, grid.square_count() - grid.columns, grid.square_count() - 1]
  pins = Map.of_pairs(List.filled_by(4, at => (Size(at), grid.square_at(corners[at]))))
  draft.precedents = [draft.precedent(draft.best_layout(0, pins) else panic("the wires fit"))]
  draft
}

test "a page that hasn't changed is drawn as it was, even if its tab leads to another grid" {
  var draft = with_precedent()
  before = draft.precedents[0]
  draft.grids[1] = Grid { ..draft.grids[1], columns: 30, rows: 100 }
  expect draft.precedent(draft.laid_out(0)) == before
}

test "a figure that's new to a page leaves the others in their squares" {
  var draft = with_precedent()
  before = draft.laid_out(0).squares
  draft.plan = Plan.new([0, 0, 1, 0], draft.network.calls, [:tabs, :tabs, :repeat_callee])
  expect draft.laid_out(0).figures == [0, 1, 3, 4]
  expect [0, 1, 3].map(at => draft.laid_out(0).squares[at]) == before[..3]
}

test "when a grid loses a row, only the figures that were in it move" {
  var draft = with_precedent()
  before = draft.laid_out(0).squares
  draft.grids[0].rows -= 1
  after = draft.laid_out(0).squares
  expect after[..2] == before[..2] and after.all(square => draft.grids[0].has(square))
}

test "a figure that has no room above it for a new loop is the only one to move" {
  var draft = with_precedent(text_size: 9)
  before = draft.laid_out(0).squares
  draft.network.calls.push(network.Call { caller: 1, callee: 1 })
  draft.plan = Plan.new([0, 0, 1, 1], draft.network.calls, [:tabs, :tabs, :repeat_callee, :tabs])
  after = draft.laid_out(0).squares
  expect [0, 1, 2, 3].filter(at => after[at] != before[at]) == [1]
}
