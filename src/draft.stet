// The atlas once its pages are cut and numbered: what each figure says, how large it is, and how
// one page is laid out.
import parallel
import ./board { Shape }
import ./geometry { Point, Side }
import ./grid { Grid, Sizing, Square, box_size }
import ./lettering
import ./network { Network }
import ./placement
import ./plan { Arrow, Plan }
import ./routing { Wiring }
import ./wall { Wall }

pub data Draft {
  network: Network,
  sizing: Sizing,
  wall: Wall,
  plan: Plan,
  grids: List<Grid>,  // for each page
  tiles: Grid,        // The overview gives each page at least one square of this.
}

// Each page's grid is chosen for the names that it shows, and for no others.
pub spec fn Draft.has_own_grids(self) -> Bool {
  every page, grid in @grids {
    shown = @plan.shown_on(page)
    grid == @sizing.grid_for(shown) or grid == @sizing.grid_for(shown).spread_out(shown.size)
  }
}

// It's a draft of that network with that sizing, and its plan is sound.
pub spec fn Draft.is_of(self, network: Network, sizing: Sizing) -> Bool {
  @network == network
    and @sizing == sizing
    and @has_own_grids()
    and @wall.columns > 0
    and plan.is_sound(@plan, network.names.size, network.calls)
}

// Pages are counted from 0 here, and from 1 on paper.
pub data Spot { page: Size, square: Square }

pub fn Spot.name(self) -> Text { "p{@page + 1} {@square.name()}" }

pub type Caption =
  | repeats(Int)  // how many references there are to a home
  | home(Spot)
  | partner(number: Int, spot: Spot)

pub fn Caption.text(self) -> Text {
  match self {
    :repeats(count) => count.with_noun("repeat", "repeats")
    :home(spot) => spot.name()
    :partner(number, spot) => "#{number} {spot.name()}"
  }
}

// The words in a figure. An inline caption follows the name, and any other has a line below it.
pub data Label { name_lines: List<Text>, caption: Caption?, is_inline: Bool = false }

// The squares are those of `figures`, which are positions in the plan.
pub data Layout { figures: List<Size>, squares: List<Square>, wiring: Wiring }

// A layout for each page, or else the pages that can't be drawn.
pub type Outcome = drawn(List<Layout>) | stuck(Set<Size>)

// The list has each of that page's figures once, in the plan's order, and no others.
spec fn Draft.are_figures_of(self, page: Int, figures: [Size]) -> Bool {
  (every a in 0..figures.size {
    figures[a] < @plan.figures.size
      and @plan.figures[figures[a]].page == page
      and every b in 0..a { figures[b] < figures[a] }
  })
    and every at, figure in @plan.figures {
      if figure.page == page { figures.has(at) }
    }
}

// The layout gives each of that page's figures one square of its grid, to itself.
pub spec fn Draft.is_layout_of(self, page: Int, layout: Layout) -> Bool {
  @are_figures_of(page, layout.figures)
    and layout.squares.size == layout.figures.size
    and 0 <= page < @grids.size
    and every a in 0..layout.squares.size {
      @grids[page].has(layout.squares[a])
        and every b in 0..a { layout.squares[a] != layout.squares[b] }
    }
}

const layout_attempts = 4
const large_page = 100  // With more figures than this, the first layout that works is kept.
const hub_arrows = 6  // A reference with this many arrows is a hub.
const smallest_home = Point { x: 12, y: 6 }  // so that a reference looks small beside it

// The figure that this one sends the reader to: a tab's partner, or the home of its service.
pub fn Draft.destination(self, figure: Size) -> Size {
  match @plan.figures[figure].role {
    :home(service) | :reference(service) => service
    :tab(tab) => tab.partner
  }
}

spec fn Draft.points_toward(self, side: Side, page: Size, other: Size) -> Bool {
  page == other or geometry.progress(@wall.position(page), @wall.position(other), side) > 0
}

// The way that a tab points, or none for any other figure.
pub fn Draft.facing(self, figure: Size) -> Side? {
  claim if @plan.figures[figure].role is :tab(tab) {
    result is some(side)
      and @points_toward(side, @plan.figures[figure].page, @plan.figures[tab.partner].page)
  }

  :tab(tab) = @plan.figures[figure].role else return none
  here = @wall.position(@plan.figures[figure].page)
  geometry.side_toward(here, @wall.position(@plan.figures[tab.partner].page))
}

// The references to a service, in page order.
pub fn Draft.references_to(self, service: Size) -> List<Size> {
  var found = List<Size>()
  for at, figure in @plan.figures {
    if figure.role == :reference(service) { found.push(at) }
  }

  found.sorted_by(at => @plan.figures[at].page)
}

fn Draft.address(self, figure: Size, square: Square) -> Spot {
  Spot { page: @plan.figures[@destination(figure)].page, square }
}

pub fn Draft.grid_of(self, figure: Size) -> Grid { @grids[@plan.figures[figure].page] }

// No square on the page of the figure's destination has a longer name than this one.
fn Draft.last_square(self, figure: Size) -> Square {
  far_grid = @grid_of(@destination(figure))
  far_grid.square_at(far_grid.square_count() - 1)
}

// `square` is where the figure's destination is.
pub fn Draft.label(self, figure: Size, square: Square) -> Label {
  name = @network.names[@plan.figures[figure].service()]
  name_width = @grid_of(figure).name_width
  name_lines = lettering.wrap(name, name_width)
  match @plan.figures[figure].role {
    :home(service) => {
      count = @references_to(service).size
      Label { name_lines, caption: if count > 0 { :repeats(count) } else { none } }
    }
    :reference(_) => {
      one_line = "{name} {@address(figure, @last_square(figure)).name()}"
      is_inline = lettering.width(one_line) <= name_width
      Label { name_lines, caption: :home(@address(figure, square)), is_inline }
    }
    :tab(tab) => Label { name_lines, caption: :partner(tab.number, @address(figure, square)) }
  }
}

fn Label.box_size(self) -> Point {
  name_width = lettering.widest(@name_lines)
  caption = @caption?.text() else return box_size(name_width, @name_lines.size)
  if @is_inline { return box_size(name_width + 1 + caption.size, 1) }
  box_size(max(name_width, caption.size), @name_lines.size + 1)
}

// A figure has room to name any square, so each page can be laid out without the others.
pub fn Draft.shape(self, figure: Size, square: Square) -> Shape {
  var size = @label(figure, @last_square(figure)).box_size()
  if @plan.figures[figure].role is :home(_) {
    size = Point { x: max(size.x, smallest_home.x), y: max(size.y, smallest_home.y) }
  }

  Shape { body: @grid_of(figure).box_in(square, size), tip: @facing(figure) }
}

spec fn Draft.is_overfull(self, page: Size) -> Bool {
  page < @grids.size
    and @plan.figures.count(figure => figure.page == page)
      > @grids[page].columns * @grids[page].rows
}

pub spec fn Draft.cannot_draw(self, page: Size) -> Bool {
  @is_overfull(page) or @lay_out(page) is none
}

// The pages with more figures than squares. This is much quicker to find than a layout.
fn Draft.overfull_pages(self) -> Set<Size> {
  claim every page in result { @is_overfull(page) }

  var counts = Map<Size, Int>()
  for at, figure in @plan.figures {
    invariant every page: Size {
      (counts.get(page) else 0) == @plan.figures[..at].count(each => each.page == page)
    }

    counts.increment(figure.page)
  }

  Set.of(counts.keys().filter(page => counts[page] > @grids[page].square_count()))
}

fn Draft.figures_on(self, page: Size) -> List<Size> {
  claim @are_figures_of(page, result)

  var found = List<Size>()
  for at, figure in @plan.figures {
    if figure.page == page { found.push(at) }
  }

  found
}

// Each seed gives another layout, or none if its wires don't fit.
fn Draft.try_layout(self, page: Size, seed: Int) -> Layout? {
  claim if result is some(layout) { @is_layout_of(page, layout) }

  figures = @figures_on(page)
  var positions = Map<Size, Size>()
  for at, figure in figures { positions[figure] = at }

  arrows = @plan.arrows().filter_map(arrow => {
    Arrow { from: try positions.get(arrow.from), to: positions[arrow.to] }
  })

  facings = figures.map(figure => @facing(figure))
  var hubs = Set<Size>()
  for at, figure in figures {
    arrow_count = arrows.count(arrow => arrow.from == at or arrow.to == at)
    if @plan.figures[figure].role is :reference(_) and arrow_count >= hub_arrows { hubs.add(at) }
  }

  squares = placement.place(@grids[page], facings, arrows, seed, hubs)
  shapes = List.filled_by(figures.size, at => @shape(figures[at], squares[at]))
  Layout { figures, squares, wiring: try routing.route(@grids[page].area, shapes, arrows) }
}

// Returns the least tangled of several layouts, or none if the wires don't fit.
fn Draft.lay_out(self, page: Size) -> Layout? {
  claim if result is some(layout) { @is_layout_of(page, layout) }

  if @figures_on(page).size > large_page {
    for seed in 0..layout_attempts {
      if @try_layout(page, seed) is some(layout) { return layout }
    }

    return none
  }

  attempts = parallel.filled_by(layout_attempts, seed => @try_layout(page, seed))
  attempts.filter_map(attempt => attempt).min_by(layout => layout.wiring.tangle)
}

// The `doubtful` pages are tried first, which saves laying out all the others if one still fails.
pub fn Draft.lay_out_pages(self, doubtful: Set<Size>) -> Outcome {
  claim if result is :drawn(layouts) {
    every page, layout in layouts { @is_layout_of(page, layout) }
  }

  claim if result is :stuck(pages) {
    every page in pages { @cannot_draw(page) }
  }

  var stuck = @overfull_pages()
  if not stuck.is_empty() { return :stuck(stuck) }

  for page in doubtful {
    if @lay_out(page) is none { stuck.add(page) }
  }

  if not stuck.is_empty() { return :stuck(stuck) }

  var layouts = List<Layout>()
  attempts = parallel.filled_by(@wall.page_count, page => @lay_out(page))
  for page, attempt in take attempts {
    invariant if stuck.is_empty() {
      layouts.size == page and every done, layout in layouts { @is_layout_of(done, layout) }
    }

    match take attempt {
      some(layout) => layouts.push(layout)
      none => stuck.add(page)
    }
  }

  if stuck.is_empty() { :drawn(layouts) } else { :stuck(stuck) }
}
