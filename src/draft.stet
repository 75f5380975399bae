// The atlas once its pages are cut and numbered: what each figure says, how large it is, and how
// one page is laid out.
import json { Json }
import parallel
import ./board { Shape }
import ./geometry { Point, Side }
import ./grid { Grid, Sizing, Square, box_size }
import ./lettering
import ./network { Network }
import ./placement
import ./plan { Arrow, Mark, Plan }
import ./routing { Wiring }
import ./wall { Wall }

pub data Draft {
  network: Network,
  sizing: Sizing,
  wall: Wall,
  plan: Plan,
  grids: List<Grid>,                 // for each page
  tiles: Grid,                       // The overview gives each page at least one square of this.
  precedents: List<Precedent> = [],  // for each page that an earlier atlas had
}

// Where a figure was, and the placeholder that its caption was measured with.
pub data Berth { square: Square, caption_placeholder: Square? }

// Records have always saved the field under this name.
pub Berth is Json { caption_placeholder as "room" }

// How a page was drawn in an earlier atlas. The arrows' ends are positions in `shapes`.
pub data Precedent {
  berths: Map<Mark, Berth>,
  shapes: List<Shape>,
  arrows: List<Arrow>,
  wiring: Wiring,
}

// The grid that a page has unless it's spread out.
pub fn Draft.usual_grid(self, page: Size) -> Grid {
  @sizing.grid_for(@plan.shown_on(page), @plan.tab_width(page))
}

// Each page's grid is chosen for the names and tabs that it shows, and for no others.
pub spec fn Draft.has_own_grids(self) -> Bool {
  every page, grid in @grids {
    usual = @usual_grid(page)
    grid == usual or grid == usual.spread_out(@plan.shown_on(page).size)
  }
}

// It's a draft of that network with that sizing, and its plan is sound.
pub spec fn Draft.is_of(self, network: Network, sizing: Sizing) -> Bool {
  @network == network
    and @sizing == sizing
    and @has_own_grids()
    and @wall.columns > 0
    and plan.is_sound(@plan, network.names.size, network.calls)
}

// Pages are counted from 0 here, and from 1 on paper.
pub data Spot { page: Size, square: Square }

pub fn Spot.name(self) -> Text { "p{@page + 1} {@square.name()}" }

pub type Caption =
  | repeats(Int)  // how many references there are to a home
  | home(Spot)
  | partner(number: Int, spot: Spot)

pub fn Caption.text(self) -> Text {
  match self {
    :repeats(count) => count.with_noun("repeat", "repeats")
    :home(spot) => spot.name()
    :partner(number, spot) => "#{number} {spot.name()}"
  }
}

// The words in a figure. An inline caption follows the name, and any other has a line below it.
pub data Label { name_lines: List<Text>, caption: Caption?, is_inline: Bool = false }

// The squares are those of `figures`, which are positions in the plan.
pub data Layout { figures: List<Size>, squares: List<Square>, wiring: Wiring }

// A layout for each page, or else the pages that can't be drawn.
pub type Outcome = drawn(List<Layout>) | stuck(Set<Size>)

// The list has each of that page's figures once, in the plan's order, and no others.
spec fn Draft.are_figures_of(self, page: Int, figures: [Size]) -> Bool {
  (every a in 0..figures.size {
    figures[a] < @plan.figures.size
      and @plan.figures[figures[a]].page == page
      and every b in 0..a { figures[b] < figures[a] }
  })
    and every at, figure in @plan.figures {
      if figure.page == page { figures.has(at) }
    }
}

// The layout gives each of that page's figures one square of its grid, to itself.
pub spec fn Draft.is_layout_of(self, page: Int, layout: Layout) -> Bool {
  @are_figures_of(page, layout.figures)
    and layout.squares.size == layout.figures.size
    and 0 <= page < @grids.size
    and every a in 0..layout.squares.size {
      @grids[page].has(layout.squares[a])
        and every b in 0..a { layout.squares[a] != layout.squares[b] }
    }
}

const layout_attempts = 4
const large_page = 100  // With more figures than this, the first layout that works is kept.
const hub_arrows = 6  // A reference with this many arrows is a hub.
const smallest_home = Point { x: 12, y: 6 }  // so that a reference looks small beside it

// The figure that this one sends the reader to: a tab's partner, or the home of its service.
pub fn Draft.destination(self, figure: Size) -> Size {
  match @plan.figures[figure].role {
    :home(service) | :reference(service) => service
    :tab(tab) => tab.partner
  }
}

spec fn Draft.points_toward(self, side: Side, page: Size, other: Size) -> Bool {
  page == other or geometry.progress(@wall.position(page), @wall.position(other), side) > 0
}

// The way that a tab points, or none for any other figure.
pub fn Draft.facing(self, figure: Size) -> Side? {
  claim if @plan.figures[figure].role is :tab(tab) {
    result is some(side)
      and @points_toward(side, @plan.figures[figure].page, @plan.figures[tab.partner].page)
  }

  :tab(tab) = @plan.figures[figure].role else return none
  here = @wall.position(@plan.figures[figure].page)
  geometry.side_toward(here, @wall.position(@plan.figures[tab.partner].page))
}

// The references to a service, in page order.
pub fn Draft.references_to(self, service: Size) -> List<Size> {
  var found = List<Size>()
  for at, figure in @plan.figures {
    if figure.role == :reference(service) { found.push(at) }
  }

  found.sorted_by(at => @plan.figures[at].page)
}

fn Draft.address(self, figure: Size, square: Square) -> Spot {
  Spot { page: @plan.figures[@destination(figure)].page, square }
}

pub fn Draft.grid_of(self, figure: Size) -> Grid { @grids[@plan.figures[figure].page] }

fn Draft.berth(self, figure: Size) -> Berth? {
  precedent = try @precedents.get(@plan.figures[figure].page)
  precedent.berths.get(@plan.figures[figure].mark())
}

// A caption is measured before its destination has a square, so this one's name stands in. It's the
// longest on the destination's page. But a figure keeps its earlier placeholder, or a new grid
// there would change the figure's size.
pub fn Draft.caption_placeholder(self, figure: Size) -> Square {
  if @berth(figure)?.caption_placeholder is some(kept) { return kept }

  far_grid = @grid_of(@destination(figure))
  Square { column: max(far_grid.columns, 1) - 1, row: max(far_grid.rows, 1) - 1 }
}

// `square` is where the figure's destination is.
pub fn Draft.label(self, figure: Size, square: Square) -> Label {
  name = @network.names[@plan.figures[figure].service()]
  name_width = @grid_of(figure).name_width
  name_lines = lettering.wrap(name, name_width)
  match @plan.figures[figure].role {
    :home(service) => {
      count = @references_to(service).size
      Label { name_lines, caption: if count > 0 { :repeats(count) } else { none } }
    }
    :reference(_) => {
      one_line = "{name} {@address(figure, @caption_placeholder(figure)).name()}"
      is_inline = lettering.width(one_line) <= name_width
      Label { name_lines, caption: :home(@address(figure, square)), is_inline }
    }
    :tab(tab) => Label { name_lines, caption: :partner(tab.number, @address(figure, square)) }
  }
}

fn Label.box_size(self) -> Point {
  name_width = lettering.widest(@name_lines)
  caption = @caption?.text() else return box_size(name_width, @name_lines.size)
  if @is_inline { return box_size(name_width + 1 + caption.size, 1) }
  box_size(max(name_width, caption.size), @name_lines.size + 1)
}

// A figure has room to name any square, so each page can be laid out without the others.
pub fn Draft.shape(self, figure: Size, square: Square) -> Shape {
  var size = @label(figure, @caption_placeholder(figure)).box_size()
  if @plan.figures[figure].role is :home(_) {
    size = Point { x: max(size.x, smallest_home.x), y: max(size.y, smallest_home.y) }
  }

  Shape { body: @grid_of(figure).box_in(square, size), tip: @facing(figure) }
}

spec fn Draft.is_overfull(self, page: Size) -> Bool {
  page < @grids.size
    and @plan.figures.count(figure => figure.page == page)
      > @grids[page].columns * @grids[page].rows
}

pub spec fn Draft.cannot_draw(self, page: Size) -> Bool {
  @is_overfull(page) or @lay_out(page) is none
}

// The pages with more figures than squares. This is much quicker to find than a layout.
fn Draft.overfull_pages(self) -> Set<Size> {
  claim every page in result { @is_overfull(page) }

  var counts = Map<Size, Int>()
  for at, figure in @plan.figures {
    invariant every page: Size {
      (counts.get(page) else 0) == @plan.figures[..at].count(each => each.page == page)
    }

    counts.increment(figure.page)
  }

  Set.of(counts.keys().filter(page => counts[page] > @grids[page].square_count()))
}

fn Draft.figures_on(self, page: Size) -> List<Size> {
  claim @are_figures_of(page, result)

  var found = List<Size>()
  for at, figure in @plan.figures {
    if figure.page == page { found.push(at) }
  }

  found
}

// The arrows of the page that has these figures, with their ends as positions in that list.
fn Draft.arrows_among(self, figures: [Size]) -> List<Arrow> {
  var positions = Map<Size, Size>()
  for at, figure in figures { positions[figure] = at }

  @plan.arrows().filter_map(arrow => {
    Arrow { from: try positions.get(arrow.from), to: positions[arrow.to] }
  })
}

// What a later atlas needs to draw this page the same way.
pub fn Draft.precedent(self, layout: Layout) -> Precedent {
  var berths = Map<Mark, Berth>(), shapes = List<Shape>()
  for at, figure in layout.figures {
    square = layout.squares[at]
    berths[@plan.figures[figure].mark()] = Berth {
      square,
      caption_placeholder: @caption_placeholder(figure),
    }

    shapes.push(@shape(figure, square))
  }

  Precedent { berths, shapes, arrows: @arrows_among(layout.figures), wiring: layout.wiring }
}

// A page whose boxes and arrows are as they were keeps its wires.
fn Draft.wiring(self, page: Size, shapes: [Shape], arrows: [Arrow]) -> Wiring? {
  if @precedents.get(page) is some(before) and before.shapes == shapes and before.arrows == arrows {
    return before.wiring
  }

  routing.route(@grids[page].area, shapes, arrows)
}

// Each seed gives another layout, or none if its wires don't fit.
fn Draft.try_layout(self, page: Size, seed: Int, pins: Map<Size, Square>) -> Layout? {
  claim if result is some(layout) { @is_layout_of(page, layout) }

  figures = @figures_on(page)
  arrows = @arrows_among(figures)
  facings = figures.map(figure => @facing(figure))
  var hubs = Set<Size>()
  for at, figure in figures {
    arrow_count = arrows.count(arrow => arrow.from == at or arrow.to == at)
    if @plan.figures[figure].role is :reference(_) and arrow_count >= hub_arrows { hubs.add(at) }
  }

  squares = placement.place(@grids[page], facings, arrows, seed, hubs, pins)
  shapes = List.filled_by(figures.size, at => @shape(figures[at], squares[at]))
  Layout { figures, squares, wiring: try @wiring(page, shapes, arrows) }
}

// Returns the least tangled of several layouts, or none if the wires don't fit.
fn Draft.best_layout(self, page: Size, pins: Map<Size, Square>) -> Layout? {
  claim if result is some(layout) { @is_layout_of(page, layout) }

  figure_count = @figures_on(page).size
  if figure_count == pins.size { return @try_layout(page, 0, pins) }
  if figure_count > large_page {
    for seed in 0..layout_attempts {
      if @try_layout(page, seed, pins) is some(layout) { return layout }
    }

    return none
  }

  attempts = parallel.filled_by(layout_attempts, seed => @try_layout(page, seed, pins))
  attempts.filter_map(attempt => attempt).min_by(layout => layout.wiring.tangle)
}

// The figures that could keep their squares: all that the grid has room for, then those without a
// loop, which needs room above its box, then just those that other pages point to, and then none.
fn Draft.pin_choices(self, page: Size) -> List<Map<Size, Square>> {
  figures = @figures_on(page)
  var all = Map<Size, Square>(), pointed_to = Map<Size, Square>()
  for at, figure in figures {
    berth = @berth(figure) else continue
    if not @grids[page].has(berth.square) { continue }

    all[at] = berth.square
    if @plan.figures[figure].role is :tab(_) or not @references_to(figure).is_empty() {
      pointed_to[at] = berth.square
    }
  }

  arrows = @arrows_among(figures)
  without_loops = all.filter((at, _) => not arrows.has(Arrow { from: at, to: at }))
  var choices: List<Map<Size, Square>> = [all, without_loops, pointed_to, Map()]
  choices.dedup()
  choices
}

// Keeps as many figures in their earlier squares as the wires allow.
fn Draft.lay_out(self, page: Size) -> Layout? {
  claim if result is some(layout) { @is_layout_of(page, layout) }

  for pins in @pin_choices(page) {
    if @best_layout(page, pins) is some(layout) { return layout }
  }

  none
}

pub fn Draft.can_draw(self, page: Size) -> Bool {
  claim result or @cannot_draw(page)

  not @overfull_pages().has(page) and @lay_out(page) is not none
}

// The `doubtful` pages are tried first, which saves laying out all the others if one still fails.
pub fn Draft.lay_out_pages(self, doubtful: Set<Size>) -> Outcome {
  claim if result is :drawn(layouts) {
    every page, layout in layouts { @is_layout_of(page, layout) }
  }

  claim if result is :stuck(pages) {
    every page in pages { @cannot_draw(page) }
  }

  var stuck = @overfull_pages()
  if not stuck.is_empty() { return :stuck(stuck) }

  for page in doubtful {
    if @lay_out(page) is none { stuck.add(page) }
  }

  if not stuck.is_empty() { return :stuck(stuck) }

  var layouts = List<Layout>()
  attempts = parallel.filled_by(@wall.page_count, page => @lay_out(page))
  for page, attempt in take attempts {
    invariant if stuck.is_empty() {
      layouts.size == page and every done, layout in layouts { @is_layout_of(done, layout) }
    }

    match take attempt {
      some(layout) => layouts.push(layout)
      none => stuck.add(page)
    }
  }

  if stuck.is_empty() { :drawn(layouts) } else { :stuck(stuck) }
}
