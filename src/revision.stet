// Revises an earlier atlas to match a new network, and disturbs as little of it as it can.
part of atlas

// Whether the unit's services and calls outnumber the squares of a page that shows one of them.
fn Cutting.is_bulky(self, unit: Size) -> Bool {
  claim if result { repeats.is_crowded(@network, @sizing, @units, unit) }

  members = @units.members(unit)
  calls = @network.calls.filter(call => {
    @units.unit_of[call.caller] == unit or @units.unit_of[call.callee] == unit
  })

  near = members + calls.map(call => call.caller) + calls.map(call => call.callee)
  longest = near.min_by(service => @sizing.capacities[service]) else panic("a unit has a service")
  if members.size + calls.size <= @sizing.capacities[longest] { return false }

  prove repeats.is_too_bulky(@network, @sizing, @units, unit, longest)
  true
}

// Tries the unit on a page of its own, after the earlier ones, with tabs for all of its calls.
fn Cutting.is_stuck_with_tabs(self, unit: Size, earlier: Earlier) -> Bool {
  claim if result { repeats.is_crowded(@network, @sizing, @units, unit) }

  last = earlier.precedents.size
  homes: List<Size> = List.filled_by(@network.names.size, service => {
    if @units.unit_of[service] == unit { last } else { earlier.homes[service] else 0 }
  })

  // The tabs are numbered as high as they may have been when the unit was found to be crowded.
  unused = List.filled_by<Size?>(earlier.numbered.size + @network.calls.size, _ => none)
  planned = Plan.new(homes, @network.calls, @network.calls.map(_ => Crossing.tabs), unused)
  grids = List.filled_by(last + 1, page => {
    @sizing.grid_for(planned.shown_on(page), planned.tab_width(page))
  })

  wall = Wall { page_count: last + 1, columns: earlier.wall_columns }
  attempt = Draft {
    network: @network,
    sizing: @sizing,
    wall,
    plan: planned,
    grids,
    tiles: grids[0],
  }

  if not @is_alone(attempt, last, unit) or attempt.can_draw(last) { return false }

  prove attempt.is_of(@network, @sizing) and repeats.is_stuck_alone(attempt, @units, unit, last)
  true
}

// A service that was repeated for being crowded stays so. If its group or its calls have changed,
// it has to be shown to be crowded again. Otherwise it isn't tried, since a try with its tabs
// pointing other ways might happen to fit.
fn Cutting.keep_repeats(edit self, earlier: Earlier) {
  var verdicts = Map<Size, Bool>()
  for crowded in earlier.crowded {
    invariant every unit, is_crowded in verdicts {
      if is_crowded { repeats.is_crowded(@network, @sizing, @units, unit) }
    }

    if not @still_crowded.has(crowded.service) {
      unit = @units.unit_of[crowded.service]
      if not verdicts.has(unit) {
        verdicts[unit] = @is_bulky(unit) or @is_stuck_with_tabs(unit, earlier)
      }

      if not verdicts[unit] { continue }
    }

    for at in crowded.calls {
      @crossings[at] = crossing.repeating(crowded.service, @network.calls[at])
    }
  }
}

fn Cutting.scales(self) -> Scales { Scales.new(@workload(), @sizing, @units) }

// Moving a unit is no use if it would overflow a page of its own. Returns whether it was relieved.
fn Cutting.relieve_if_overflowing(edit self, scales: Scales, unit: Size) -> Bool {
  if scales.weigh([unit]).excess <= 0 { return false }

  members = scales.members[unit]
  if members.size > @sizing.capacity(members) { fail @too_crowded(unit) }
  @is_bulky(unit) and @relieve(unit)
}

// As in a fresh atlas, doing this before they're seated lets them make use of the references.
fn Cutting.relieve_new_units(edit self, homes: [Size?]) {
  var scales = @scales()
  for unit in 0..@units.count {
    if scales.members[unit].any(service => homes[service] is not none) { continue }
    while @relieve_if_overflowing(scales, unit) { scales = @scales() }
  }
}

// The decisions that may have to be revised when a page of an update can't be drawn.
type Revision {
  cutting: Cutting,
  earlier: Earlier,
  seating: Seating,
  spread_pages: Set<Size> = Set(),  // those whose wires have turned out to need wider gaps
}
  claim @cutting.respects_groups()

  // A service only ceases to be a resident for a reason that lets it move.
  claim every service, unit in @cutting.units.unit_of {
    if @seating.stays.get(unit) is some(stay) {
      moves.is_allowed(
        @cutting.network, @cutting.sizing, @cutting.units, @earlier.homes, service, stay,
      )
    }
  }

fn Revision.new(network: Network, sheet: Sheet, repeat_from: Int, earlier: Earlier) -> Revision {
  var cutting = Cutting.new(
    network,
    Sizing.new(sheet, network, earlier.tab_width),
    repeat_from,
    earlier.still_crowded(),
  )
  cutting.keep_repeats(earlier)
  cutting.avoid_full_pages()
  cutting.relieve_new_units(earlier.homes)

  taken = earlier.precedents.map(precedent => precedent.berths.map((_, berth) => berth.square))
  seating = Seating.new(cutting.scales(), cutting.units, earlier.homes, taken)
  Revision { cutting, earlier, seating }
}

// A page that was spread out stays so, unless it has lost so many boxes that it would lose squares.
fn Revision.stays_spread_out(self, outline: Plan, page: Size) -> Bool {
  shown = outline.shown_on(page)
  grid = @cutting.sizing.grid_for(shown, outline.tab_width(page)).spread_out(shown.size)
  @earlier.precedents[page].berths.all((_, berth) => grid.has(berth.square))
}

fn Revision.draft(self, pages: [Company]) -> Draft {
  claim @cutting.is_obeyed_by(result)
  claim moves.are_all_allowed(result, @cutting.units, @earlier.homes)
  claim plan.keeps_numbers(result.plan, @earlier.numbered)
  claim result.wall.page_count == pages.size and result.wall.columns == @earlier.wall_columns

  var seats = Map<Size, Size>()
  for page, company in pages {
    for unit in company.units() { seats[unit] = page }
  }

  page_of = List.filled_by(@seating.stays.size, unit => @seating.stays[unit] else seats[unit])
  homes = @cutting.units.homes(page_of)
  outline = Plan.new(homes, @cutting.network.calls, @cutting.crossings, @earlier.numbered)
  @cutting.draft_on(
    page_of,
    Wall { page_count: pages.size, columns: @earlier.wall_columns },
    @cutting.tiles(outline, pages.size),
    @spread_pages.union(@earlier.spread_pages.filter(page => @stays_spread_out(outline, page)))
      .keys(),
    @earlier.numbered,
    @earlier.precedents,
  )
}

// Whether every service that has its home on that page had it there before.
fn Revision.has_no_strangers(self, draft: Draft, page: Size) -> Bool {
  claim if result { moves.has_no_strangers(draft, @earlier.homes, page) }

  for service, home in @earlier.homes {
    if draft.plan.figures[service].page == page and home != page { return false }
  }

  true
}

fn Revision.evict(edit self, draft: Draft, page: Size, unit: Size, is_overfull: Bool) {
  proved require draft.is_of(@cutting.network, @cutting.sizing) and draft.cannot_draw(page)
  require @has_no_strangers(draft, page) and @seating.stays[unit] == page

  // This draft is the failed try that lets the page's residents move.
  prove moves.is_outgrown(@cutting.network, @cutting.sizing, @earlier.homes, page)
  @seating.evict(unit, page, is_overfull)
}

// For a page that can't be drawn with just its residents and the groups that gather there.
fn Revision.make_room(edit self, scales: Scales, draft: Draft, page: Size, company: Company) {
  proved require draft.is_of(@cutting.network, @cutting.sizing) and draft.cannot_draw(page)

  spare_squares = draft.grids[page].square_count() - draft.plan.shown_on(page).size
  if spare_squares > 0 and @spread_pages.add(page) { return }

  first = company.units()[0]
  if @cutting.is_alone(draft, page, first) { return @cutting.rescue(draft, page, first) }

  // The page may not need wider gaps once a unit has gone.
  _ = @spread_pages.swap_remove(page)
  if company.groups.last() is some(group) { return @seating.turn_away_group(group, page) }

  // allow(slow-guard): It's one pass over the services, after a round that planned all of them.
  @evict(draft, page, scales.easiest_to_spare(company.residents), spare_squares < 0)
}

// Makes the least change that might let the pages be drawn. Their residents are the last to move.
fn Revision.loosen(edit self, scales: Scales, draft: Draft, pages: [Company], failed: Set<Size>) {
  proved require draft.is_of(@cutting.network, @cutting.sizing)
  proved require every page in failed { draft.cannot_draw(page) }

  var has_thinned = false
  for page in failed {
    if @seating.thin_out(scales, page, pages[page]) { has_thinned = true }
  }

  if has_thinned { return }

  // What follows frees squares, which the parties that were turned away may then have.
  for page in failed {
    if draft.plan.shown_on(page).size > draft.grids[page].square_count() { @seating.reopen(page) }
  }

  // Repeating the unit with the most tabs may make room on the other pages too.
  units = failed.keys().flat_map(page => pages[page].units())
  for unit in units.sorted_by(unit => scales.members[unit].size - scales.weigh([unit]).shown.size) {
    if @cutting.relieve_if_overflowing(scales, unit) { return }
  }

  for page in failed { @make_room(scales, draft, page, pages[page]) }
}

// A caption keeps its earlier room, which is too little if its destination has moved to a square
// with a longer name. Returns whether any had to be given more.
fn Revision.widen_captions(edit self, made: Atlas) -> Bool {
  var has_widened = false
  for at, figure in made.draft.plan.figures {
    needed = made.spot(made.draft.destination(at)).square.name().size
    if figure.role is not :home(_) and made.draft.caption_placeholder(at).name().size < needed {
      @earlier.precedents[figure.page].berths[figure.mark()].caption_placeholder = none
      has_widened = true
    }
  }

  has_widened
}

pub fn revise(network: Network, sheet: Sheet, repeat_from: Int, earlier: Earlier) -> Atlas {
  // It keeps the same rules as a fresh atlas.
  claim if succeeds { is_faithful(result.draft, network) and result.sheet == sheet }
  claim if succeeds {
    result.draft.is_of(network, Sizing.new(sheet, network, earlier.tab_width))
  }

  claim if succeeds {
    repeats.are_calls_drawn_as_allowed(
      result.draft,
      Units.of(network),
      repeat_from,
      earlier.still_crowded(),
    )
      and repeats.are_all_needed(
        result.draft,
        Units.of(network),
        repeat_from,
        earlier.still_crowded(),
      )
      and repeats.are_wide_calls_whole(result.draft, repeat_from)
  }

  // No service moves without a reason, and a call that's still cut keeps its number.
  claim if succeeds {
    moves.are_all_allowed(result.draft, Units.of(network), earlier.homes)
  }

  claim if succeeds { plan.keeps_numbers(result.draft.plan, earlier.numbered) }

  // Every earlier page still hangs where it did.
  claim if succeeds {
    result.draft.wall.page_count >= earlier.precedents.size
      and result.draft.wall.columns == earlier.wall_columns
  }

  var revision = Revision.new(network, sheet, repeat_from, earlier)
  var doubtful = Set<Size>()

  // Evictions, reliefs and splits can't go on forever. Between them, each round that fails turns a
  // unit away from a page for the first time, or spreads a page out.
  loop {
    invariant identical(revision.cutting.network, network)
      and identical(revision.cutting.units, Units.of(network))
      and revision.cutting.sizing == Sizing.new(sheet, network, earlier.tab_width)
      and revision.cutting.repeat_from == repeat_from
      and revision.cutting.still_crowded == earlier.still_crowded()

    invariant revision.earlier.homes == earlier.homes
      and revision.earlier.numbered == earlier.numbered
      and revision.earlier.wall_columns == earlier.wall_columns
      and revision.seating.page_count() == earlier.precedents.size

    scales = revision.cutting.scales()
    pages = revision.seating.arrange(scales)
    draft = revision.draft(pages)
    match draft.lay_out_pages(doubtful.filter(page => page < pages.size)) {
      :drawn(layouts) => {
        made = finished(sheet, draft, revision.cutting.crossings, layouts)
        if not revision.widen_captions(made) { return made }
      }
      :stuck(failed) => {
        revision.loosen(scales, draft, pages, failed)
        doubtful = failed
      }
    }
  }
}
