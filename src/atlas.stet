// Takes a network all the way to pages that are ready to draw.
part revision

import crc
import ./board { Shape }
import ./crossing { Crossing }
import ./draft { Draft, Label, Layout, Precedent, Spot }
import ./earlier { Earlier }
import ./grid { Grid, Sizing, Square }
import ./moves
import ./network { Network }
import ./partition
import ./plan { Plan }
import ./repeats
import ./scales { Scales }
import ./seating { Company, Seating }
import ./sheet { Sheet }
import ./tally { Tally, Workload }
import ./units { Units }
import ./wall { Wall }

pub type Atlas {
  pub readonly sheet: Sheet,
  pub readonly draft: Draft,
  pub readonly crossings: List<Crossing>,  // for each call
  pub readonly layouts: List<Layout>,      // for each page
  squares: List<Square>,                   // for each figure
  pub readonly checksum: Text,             // A fresh atlas's edition code comes from this.
}
  // Each page's layout has just that page's figures, each in a square of its own.
  claim every page, layout in @layouts { @draft.is_layout_of(page, layout) }

  // A figure's square is the one that its page's layout gave it.
  claim @squares.size == @draft.plan.figures.size
    and every at, figure in @draft.plan.figures { is_at(@layouts, at, figure.page, @squares[at]) }

// Whether someone who turns to that page, and looks in that square, finds the figure.
spec fn is_at(layouts: [Layout], figure: Int, page: Size, square: Square) -> Bool {
  page < layouts.size and any at, each in layouts[page].figures {
    each == figure and layouts[page].squares.get(at) == square
  }
}

// Services that have to share a page, and don't fit on one with their calls.
pub data TooCrowded { names: List<Text> }

// The load that a page can take and still be easy to read. It fills a little over half of an
// ordinary grid. A larger one is left emptier, since its wires are longer and need more room.
fn budget(square_count: Int) -> Int {
  ordinary = min(square_count, 64)
  (9 * ordinary + 5 * (square_count - ordinary)) / 4
}

// A page with this load for each square has little chance of being drawn.
const hopeless_load = 4

pub fn Atlas.spot(self, figure: Size) -> Spot {
  claim is_at(@layouts, figure, result.page, result.square)

  Spot { page: @draft.plan.figures[figure].page, square: @squares[figure] }
}

pub fn Atlas.label(self, figure: Size) -> Label {
  // A tab names its partner's page and square, and a reference names those of its service's home.
  claim if @draft.plan.figures[figure].role is :tab(tab) {
    result.caption == :partner(tab.number, @spot(tab.partner))
  }

  claim if @draft.plan.figures[figure].role is :reference(service) {
    result.caption == :home(@spot(service))
  }

  // The partner or the home really is there.
  claim if @draft.plan.figures[figure].role is :tab(tab) {
    result.caption is some(:partner(_, spot))
      and is_at(@layouts, tab.partner, spot.page, spot.square)
  }

  claim if @draft.plan.figures[figure].role is :reference(service) {
    result.caption is some(:home(spot)) and is_at(@layouts, service, spot.page, spot.square)
  }

  @draft.label(figure, @squares[@draft.destination(figure)])
}

pub fn Atlas.shape(self, figure: Size) -> Shape {
  // A figure is drawn in the middle of the square that captions name for it.
  claim result.body.center() == @draft.grid_of(figure).bounds(@spot(figure).square).center()
  claim result.tip == @draft.facing(figure)

  @draft.shape(figure, @squares[figure])
}

pub fn Atlas.main_services(self, page: Size) -> List<Text> {
  names = @draft.network.names
  @draft.plan.main_services(page, names).map(service => names[service])
}

// The decisions that may have to be revised when a page can't be drawn.
type Cutting {
  network: Network,
  sizing: Sizing,
  units: Units,
  repeat_from: Int,
  crossings: List<Crossing>,
  still_crowded: List<Size> = [],   // in an update, `Earlier.still_crowded`
  handed_back: Set<Size> = Set(),   // the calls whose crossings are final
  spread_units: Set<Size> = Set(),  // those whose wires need wider gaps than usual
}
  // A call is only drawn in an unusual way to repeat a service that's crowded.
  claim @crossings.size == @network.calls.size and every at, call in @network.calls {
    @crossings[at] == crossing.usual(@network.calls, call, @repeat_from)
      or @crossings[at] is :repeat_caller
        and repeats.is_in_crowd(@network, @sizing, @units, @still_crowded, call.caller)
      or @crossings[at] is :repeat_callee
        and repeats.is_in_crowd(@network, @sizing, @units, @still_crowded, call.callee)
  }

fn Cutting.new(
  network: Network,
  sizing: Sizing,
  repeat_from: Int,
  still_crowded: [Size] = [],
) -> Cutting {
  crossings = crossing.choose(network, repeat_from)
  Cutting { network, sizing, units: Units.of(network), repeat_from, crossings, still_crowded }
}

fn Cutting.workload(self) -> Workload {
  allowed = @sizing.capacities.map(squares => budget(squares))
  Workload.new(@units, @network.calls, @crossings, allowed)
}

fn Cutting.too_crowded(self, unit: Size) -> TooCrowded {
  TooCrowded { names: @units.members(unit).map(service => @network.names[service]) }
}

// Returns false if the unit has no calls left to give up.
fn Cutting.relieve(edit self, unit: Size) -> Bool {
  proved require repeats.is_crowded(@network, @sizing, @units, unit)

  crossing.relieve(edit @crossings, @handed_back, @network.calls, @units.unit_of, unit)
}

// Returns false if the unit's page repeats none of its callers.
fn Cutting.hand_back(edit self, unit: Size) -> Bool {
  proved require repeats.is_crowded(@network, @sizing, @units, unit)

  crossing.hand_back(edit @crossings, edit @handed_back, @network.calls, @units.unit_of, unit)
}

// Of the services that a unit's page names even if it has the page to itself, the one whose name
// leaves the fewest squares.
fn Cutting.longest_shown(self, unit: Size) -> Size {
  claim @units.is_near(@network.calls, unit, result)

  var shown = @units.members(unit)
  for at, call in @network.calls {
    if @units.unit_of[call.caller] == unit and @crossings[at] is not :repeat_caller {
      shown.push(call.callee)
    }

    if @units.unit_of[call.callee] == unit and @crossings[at] is not :repeat_callee {
      shown.push(call.caller)
    }
  }

  shown.min_by(service => @sizing.capacities[service]) else panic("a unit has a service")
}

// Whether the unit's own boxes leave no square for one with this outsider's name.
fn Cutting.has_no_room(self, unit: Size, outsider: Size) -> Bool {
  proved require @units.is_near(@network.calls, unit, outsider) and not @units.has(unit, outsider)
  claim if result { repeats.is_crowded(@network, @sizing, @units, unit) }

  @units.members(unit).size >= @sizing.capacities[outsider]
}

// A call is drawn on the other page if one of its names could never fit beside a group. Relieving
// the group would get there too, but only after repeating its busier members for nothing.
fn Cutting.avoid_full_pages(edit self) {
  for at, call in @network.calls {
    (from, to) = (@units.unit_of[call.caller], @units.unit_of[call.callee])
    if from == to { continue }

    if @has_no_room(from, call.callee) {
      @crossings[at] = :repeat_caller
    } else if @has_no_room(to, call.caller) {
      @crossings[at] = :repeat_callee
    }
  }
}

// Doing this before the pages are cut lets the cuts make use of the new references.
fn Cutting.relieve_hopeless_units(edit self) {
  for unit, load in Tally.new(@workload()).loads {
    longest = @longest_shown(unit)
    if load > @sizing.capacities[longest] * hopeless_load {
      members = @units.members(unit)
      if members.size > @sizing.capacity(members) { fail @too_crowded(unit) }

      prove repeats.is_too_bulky(@network, @sizing, @units, unit, longest)
      _ = @relieve(unit)
    }
  }
}

spec fn Cutting.respects_groups(self) -> Bool {
  @units.unit_of.size == @network.names.size
    and units.keeps_together(@network.groups, @units.unit_of)
}

// The plan is sound, and the homes of each group's services are on one page.
spec fn is_faithful(draft: Draft, network: Network) -> Bool {
  plan.is_sound(draft.plan, network.names.size, network.calls) and every group in network.groups {
    every service in group {
      draft.plan.figures[service].page == draft.plan.figures[group[0]].page
    }
  }
}

// The draft keeps every rule on what's drawn, and on what may be repeated.
spec fn Cutting.is_obeyed_by(self, draft: Draft) -> Bool {
  draft.is_of(@network, @sizing)
    and is_faithful(draft, @network)
    and repeats.are_calls_drawn_as_allowed(draft, @units, @repeat_from, @still_crowded)
    and repeats.are_all_needed(draft, @units, @repeat_from, @still_crowded)
    and repeats.are_wide_calls_whole(draft, @repeat_from)
}

// The overview only has to have room for the first name of each page.
fn Cutting.tiles(self, plan: Plan, page_count: Size) -> Grid {
  mains = List.filled_by(page_count, page => plan.main_services(page, @network.names))
  @sizing.grid_for(mains.filter_map(services => services.first()))
}

// `page_of` has each unit's page.
fn Cutting.draft_on(
  self,
  page_of: [Size],
  wall: Wall,
  tiles: Grid,
  spread_pages: [Size],
  numbered: [Size?] = [],
  precedents: [Precedent] = [],
) -> Draft {
  proved require wall.columns > 0
  claim if @respects_groups() { result.is_of(@network, @sizing) }
  claim if @respects_groups() { is_faithful(result, @network) }
  claim if @respects_groups() {
    repeats.are_calls_drawn_as_allowed(result, @units, @repeat_from, @still_crowded)
  }

  claim if @respects_groups() {
    repeats.are_all_needed(result, @units, @repeat_from, @still_crowded)
  }

  claim if @respects_groups() { repeats.are_wide_calls_whole(result, @repeat_from) }
  claim result.wall == wall and plan.keeps_numbers(result.plan, numbered)
  claim every service, unit in @units.unit_of {
    service < result.plan.figures.size and page_of.get(unit) == result.plan.figures[service].page
  }

  planned = Plan.new(@units.homes(page_of), @network.calls, @crossings, numbered)
  grids = List.filled_by(wall.page_count, page => {
    shown = planned.shown_on(page)
    usual = @sizing.grid_for(shown, planned.tab_width(page))
    if spread_pages.has(page) { usual.spread_out(shown.size) } else { usual }
  })

  Draft { network: @network, sizing: @sizing, wall, plan: planned, grids, tiles, precedents }
}

// Numbers the pages, each of which is given as its units.
fn Cutting.draft(self, pages: [List<Size>]) -> Draft {
  claim if @respects_groups() { @is_obeyed_by(result) }

  var page_of = List.filled(@units.count, Size(0))
  for page, units in pages {
    for unit in units { page_of[unit] = page }
  }

  unordered = @units.homes(page_of)
  var ends = List<(Size, Size)>()
  for at, call in @network.calls {
    if @crossings[at] is :tabs { ends.push((unordered[call.caller], unordered[call.callee])) }
  }

  tiles = @tiles(Plan.new(unordered, @network.calls, @crossings), pages.size)
  hung = Wall.new(pages.size, tiles)
  places = hung.arrange(wall.ties(ends))
  spread_pages = @spread_units.map(unit => places[page_of[unit]])
  @draft_on(page_of.map(page => places[page]), hung, tiles, spread_pages)
}

// Whether the homes on that page are the unit's and no others.
fn Cutting.is_alone(self, draft: Draft, page: Size, unit: Size) -> Bool {
  for service, each in @units.unit_of {
    if (draft.plan.figures[service].page == page) != (each == unit) { return false }
  }

  true
}

// The last thing to try for a unit that can't be drawn even on a page of its own.
fn Cutting.rescue(edit self, draft: Draft, page: Size, unit: Size) {
  proved require draft.is_of(@network, @sizing)
    and repeats.is_stuck_alone(draft, @units, unit, page)

  if not @relieve(unit) and not @hand_back(unit) { fail @too_crowded(unit) }
}

// Returns what takes the place of a page that couldn't be drawn, which has these units.
fn Cutting.loosen(edit self, draft: Draft, page: Size, units: [Size]) -> List<List<Size>> {
  proved require draft.is_of(@network, @sizing) and draft.cannot_draw(page)

  unit = units[0]
  if @is_alone(draft, page, unit) {
    has_spare_squares = draft.plan.shown_on(page).size < draft.grids[page].square_count()
    if has_spare_squares and @spread_units.add(unit) { return [[unit]] }

    @rescue(draft, page, unit)
    return [[unit]]
  }

  (first, second) = partition.halve(@workload(), units)
  [first, second]
}

fn finished(sheet: Sheet, draft: Draft, crossings: [Crossing], layouts: [Layout]) -> Atlas {
  claim identical(result.sheet, sheet) and identical(result.draft, draft)
  proved require every page, layout in layouts { draft.is_layout_of(page, layout) }

  squares = List.filled_by(draft.plan.figures.size, figure => {
    layout = layouts[draft.plan.figures[figure].page]
    layout.squares[layout.figures.find(figure) else panic("a layout has all of its page's figures")]
  })

  checksum = crc.crc32(0, "{sheet}{sheet.key_lines()}{draft.network}{draft.plan}{squares}").hex(8)
  Atlas { sheet, draft, crossings, layouts, squares, checksum }
}

pub fn build(network: Network, sheet: Sheet, repeat_from: Int) -> Atlas {
  require not network.names.is_empty()
  claim if succeeds { is_faithful(result.draft, network) }
  claim if succeeds { result.sheet == sheet }
  claim if succeeds { result.draft.is_of(network, Sizing.new(sheet, network)) }

  // A call between two pages has tabs, unless there's a reason to repeat one of its services.
  claim if succeeds {
    repeats.are_calls_drawn_as_allowed(
      result.draft,
      Units.of(network),
      repeat_from,
      repeats.none_still_crowded(),
    )
  }

  claim if succeeds {
    repeats.are_all_needed(
      result.draft,
      Units.of(network),
      repeat_from,
      repeats.none_still_crowded(),
    )
  }

  claim if succeeds { repeats.are_wide_calls_whole(result.draft, repeat_from) }

  var cutting = Cutting.new(network, Sizing.new(sheet, network), repeat_from)
  cutting.avoid_full_pages()
  cutting.relieve_hopeless_units()
  var pages = partition.cut(cutting.workload())
  var revised = Set<Size>()  // the units whose pages failed in the last round

  // Each round that fails splits a page, spreads one out or relieves a unit, and none of those can
  // go on forever.
  loop {
    // Only the crossings, the pages and their spacing are ever revised.
    invariant identical(cutting.network, network) and cutting.repeat_from == repeat_from

    // So a unit that was crowded in an earlier round is crowded in the finished atlas too.
    invariant identical(cutting.units, Units.of(network))
      and cutting.sizing == Sizing.new(sheet, network)
      and cutting.still_crowded.is_empty()

    draft = cutting.draft(pages)
    var page_of = Map<Size, Size>()
    for service, unit in cutting.units.unit_of { page_of[unit] = draft.plan.figures[service].page }

    failed = match draft.lay_out_pages(Set.of(revised.map(unit => page_of[unit]))) {
      :drawn(layouts) => return finished(sheet, draft, cutting.crossings, layouts)
      :stuck(failed) => failed
    }

    revised = Set.of(page_of.keys().filter(unit => failed.has(page_of[unit])))
    pages = pages.flat_map(units => {
      page = page_of[units[0]]
      if failed.has(page) { cutting.loosen(draft, page, units) } else { [units] }
    })
  }
}
