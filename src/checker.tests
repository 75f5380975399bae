// Checks the rules in NOTES.md on finished sheets, going by what reader.tests finds on them.
import ./binder { Binder }
import ./book { File }
import ./folder
import ./network { Network }
import ./reader { Area, Figure, Printed, Shade, Stroke, Wall, around }
import ./samples { network_of }
import ./sheet { Paper }

pub fn section(sheets: [File], prefix: Str) -> List<Printed> {
  sheets.filter(file => file.name.starts_with(prefix)).map(file => reader.read(file.contents))
}

// A figure, and its address as someone would read it off the page.
data Found { page: Int, address: Text, figure: Figure }

const unprintable_edge = 283  // 10 mm

pub fn check_text(sheet: Printed, text_size: Int) {
  for at, words in sheet.words {
    expect words.size >= 10 * text_size
    expect sheet.paper.grown(-unprintable_edge).covers(words.area)
    expect words.shade == if words.kind == "page_number" { Shade.white } else { Shade.dark }
    expect not sheet.words[..at].any(other => other.area.inside().touches(words.area))
  }
}

fn check_nothing_overlaps(page: Printed, figures: [Figure]) {
  pieces = page.strokes.filter(stroke => stroke.kind == "wire").flat_map(wire => wire.pieces())
  for at, figure in figures {
    inside = around(figure.outline).inside()
    expect not pieces.any(piece => piece.touches(inside))
    expect not page.words.any(words => inside.touches(words.area) and not inside.covers(words.area))
    expect figures[..at].all(other => {
      other.square != figure.square and not around(other.outline).touches(inside)
    })
  }
}

// The places where two strokes' ink meets, each given as a piece of either.
fn overlaps(lower: Stroke, upper: Stroke) -> List<(Area, Area)> {
  over = upper.ink()
  lower.ink()
    .flat_map(below => over.filter(above => above.touches(below)).map(above => (below, above)))
}

// Whether one of the strokes whitens the paper on both sides of a piece of wire, where it passes
// over another.
fn has_gap(between: [Stroke], below: Area, above: Area, width: Int) -> Bool {
  between.any(stroke => {
    stroke.pen is :white
      and stroke.ink().any(band => band.covers(above.grown(width)) and band.crosses(below))
  })
}

// Two wires that touch either join at a dot or pass at a gap, and nothing else rubs out a wire.
fn check_wires_are_unmistakable(page: Printed) {
  strokes = page.strokes.filter(stroke => stroke.kind.starts_with("wire"))
  dots = page.dots()
  for dot in dots {
    expect strokes.count(stroke => stroke.is_wire() and stroke.has_dot(dot)) == 2
  }

  extents = strokes.map(stroke => around(stroke.points).grown(stroke.width))
  for top, upper in strokes {
    for bottom, lower in strokes[..top] {
      if lower.pen is :white or not extents[top].touches(extents[bottom]) { continue }

      for (below, above) in overlaps(lower, upper) {
        if upper.pen is :white {
          center_line = above.grown(-upper.width / 2)
          expect lower.is_wire() and above.crosses(below) and center_line.crosses(below)
          expect strokes[top..].any(wire => wire.is_wire() and wire.points == upper.points)
        } else if upper.is_wire() and lower.is_wire() {
          has_dot = dots.any(dot => dot.touches(below) and dot.touches(above))
          expect has_dot != above.crosses(below)
          expect has_dot or has_gap(strokes[bottom..top], below, above, upper.width)
        }
      }
    }
  }
}

fn home_of(found: [Found], name: Str) -> Found {
  homes = found.filter(each => each.figure.kind == "home" and each.figure.name == name)
  expect homes.size == 1
  homes[0]
}

// A tab's point is its only corner that's in line with the middle.
fn pointing(tab: Figure) -> (Int, Int) {
  corners = tab.outline.filter(a => tab.outline.count(b => a.0 == b.0 or a.1 == b.1) > 1)
  tip = tab.outline.first_where(point => not corners.has(point)) else panic("a tab has no point")
  (x, y) = around(corners).middle()
  ((tip.0 - x).sign(), (tip.1 - y).sign())
}

fn partner_of(found: [Found], tab: Found) -> Found {
  number = tab.figure.caption.cut(' ').0
  others = found.filter(
    each => each.address != tab.address and each.figure.caption.starts_with("{number} ")
  )
  expect others.size == 1 and others[0].page != tab.page
  expect tab.figure.caption == "{number} {others[0].address}"
  others[0]
}

// The overview's sheets have each page once, and fit together into rows that are in page order.
fn check_wall(overviews: [Printed], wall: Wall, page_count: Size) {
  pages = overviews.flat_map(sheet => sheet.tiles()).map(tile => tile.page)
  expect pages.sorted() == List.filled_by(page_count, at => at + 1)

  columns = wall.places.count((_, place) => place.1 == 0)
  for at in 0..page_count { expect wall.places[at + 1] == (at % columns, at / columns) }
}

fn check_tabs(found: [Found], wall: Wall) {
  for tab in found.filter(each => each.figure.kind == "tab") {
    partner = partner_of(found, tab)
    (dx, dy) = pointing(tab.figure)
    expect pointing(partner.figure) == (-dx, -dy)

    // The partner's page lies that way, and no further in any other.
    (across, down) = wall.offset(tab.page, partner.page)
    expect across * dx + down * dy == max(across.abs(), down.abs())
  }
}

// How many tabs lead from one page to another.
fn tab_counts(found: [Found]) -> Map<(Int, Int), Int> {
  var counts = Map<(Int, Int), Int>()
  for tab in found.filter(each => each.figure.kind == "tab") {
    counts.increment((tab.page, partner_of(found, tab).page))
  }

  counts
}

// There's one line between any two pages that share tabs, and no other. It can be followed from
// sheet to sheet, and touches no other page's number.
fn check_ties(overviews: [Printed], counts: Map<(Int, Int), Int>) {
  ties = reader.ties(overviews)
  expect ties.map(tie => (min(tie.from, tie.to), max(tie.from, tie.to))).sorted()
    == counts.keys().filter(((a, b)) => a < b).sorted()
  for tie in ties { expect tie.touched == Set.of([tie.from, tie.to]) }

  // No two run together for more than a few letters.
  for sheet in overviews {
    lines = sheet.strokes.filter(stroke => stroke.is_tie())
    for at, line in lines {
      for other in lines[..at] { expect line.stretch_along(other) <= 4 * sheet.words[1].size }
    }
  }

  // More tabs make a thicker line, up to ten.
  weighed = ties.map(tie => (tie, min(counts[(tie.from, tie.to)], 10)))
  for (tie, count) in weighed {
    for (other, other_count) in weighed.filter(((other, _)) => other.kind == tie.kind) {
      expect (tie.width < other.width) == (count < other_count)
    }
  }
}

// Each tile has its page's figures in miniature, under the name of a service that lives there.
fn check_tiles(overview: Printed, found: [Found]) {
  for tile in overview.tiles() {
    figures = found.filter(each => each.page == tile.page).map(each => each.figure)
    drawn = overview.strokes.filter(stroke => tile.frame.covers(around(stroke.points)))
    for kind in ["home", "reference", "tab"] {
      expect drawn.count(stroke => stroke.kind == "small_{kind}")
        == figures.count(figure => figure.kind == kind)
    }

    caption =
      overview.words.filter(words => words.kind == "strong" and tile.frame.covers(words.area))
    names = caption.map(words => words.text).join("").replace(" ", "")
    if figures.is_empty() {
      expect names == "(empty)"
    } else {
      for name in names.split(',') {
        expect figures.any(figure => figure.kind == "home" and figure.name == name)
      }
    }

    // No line or badge shows through a name.
    for words in caption {
      expect overview.strokes.last_where(stroke => around(stroke.points).touches(words.area))
          is some(last)
        and last.fill is :white
        and around(last.points).covers(words.area)
    }
  }
}

// Follows each arrow, and each tab to its partner, and returns the calls that this finds.
fn calls_shown(pages: [Printed], found: [Found]) -> List<(Text, Text)> {
  var arrows = List<(Found, Found)>()
  for at, page in pages {
    here = found.filter(each => each.page == at + 1)
    arrows.extend(
      page.arrows(here.map(each => each.figure)).map(((from, to)) => (here[from], here[to]))
    )
  }

  for tab in found.filter(each => each.figure.kind == "tab") {
    expect arrows.count(((from, to)) => from == tab or to == tab) == 1
  }

  arrows.filter(((from, _)) => from.figure.kind != "tab").map(((from, to)) => {
    if to.figure.kind == "tab" {
      partner = partner_of(found, to)
      expect partner.figure.name == from.figure.name
      expect arrows.has((partner, home_of(found, to.figure.name)))
    }

    (from.figure.name, to.figure.name)
  })
}

fn check_index(sheets: [Printed], found: [Found], names: [Text]) {
  entries = reader.index_entries(sheets)
  expect entries.map(entry => entry.0).sorted() == names.sorted()
  for (name, addresses) in entries {
    repeats = found.filter(each => each.figure.kind == "reference" and each.figure.name == name)
    expect addresses == [home_of(found, name).address] + repeats.map(each => each.address)
    expect repeats.all(each => each.figure.caption == addresses[0])
    expect home_of(found, name).figure.caption == match repeats.size {
      0 => ""
      1 => "1 repeat"
      else => "{repeats.size} repeats"
    }
  }
}

// The code in the corner, which has to be the same on every sheet.
pub fn edition_of(sheets: [Printed]) -> Text {
  codes = sheets.map(sheet => {
    sheet.words.filter_map(words => if words.is_italic {
      none
    } else {
      words.text.strip_prefix("edition ")
    })
  })

  expect codes.all(each => each.size == 1 and each == codes[0])
  codes[0][0]
}

// The pages share the overview's code, unless it gives each one's, with no line showing through.
fn check_codes(overviews: [Printed], pages: [Printed], indexes: [Printed], is_revised: Bool) {
  _ = edition_of(if is_revised { overviews + indexes } else { overviews + pages + indexes })
  if not is_revised { return }

  for sheet in overviews {
    for tile in sheet.tiles() {
      code = edition_of([pages[tile.page - 1]])
      words = sheet.words.first_where(words => words.text == code and tile.frame.covers(words.area))
        else panic("page {tile.page}'s code isn't given")
      expect sheet.strokes.last_where(stroke => around(stroke.points).touches(words.area))
          is some(last)
        and last.fill is :white
    }
  }
}

// Checks every rule that shows on the sheets of one atlas, apart from those on contacts.
pub fn check_sheets(sheets: [File], services: Network, text_size: Int, is_revised: Bool = false) {
  (overviews, pages, indexes) =
    (section(sheets, "overview"), section(sheets, "page"), section(sheets, "index"))
  for sheet in overviews + pages + indexes { check_text(sheet, text_size) }
  check_codes(overviews, pages, indexes, is_revised)
  expect sheets.all(file => folder.is_from_atlas(file.contents))

  var found = List<Found>()
  for at, page in pages {
    expect page.words[0].text == "Page {at + 1}"
    figures = page.figures()
    expect figures.is_empty() == page.words.any(words => words.text == "This page is empty.")
    check_nothing_overlaps(page, figures)
    check_wires_are_unmistakable(page)
    found.extend(figures.map(figure => Found {
      page: at + 1,
      address: "p{at + 1} {figure.square}",
      figure,
    }))
  }

  names = services.names.map(name => name.replace(" ", ""))
  expect found.count(each => each.figure.kind == "home") == names.size
  for group in services.groups {
    expect Set.of(group.map(service => home_of(found, names[service]).page)).size == 1
  }

  wall = reader.wall(overviews)
  check_wall(overviews, wall, pages.size)
  check_tabs(found, wall)
  check_ties(overviews, tab_counts(found))
  for overview in overviews { check_tiles(overview, found) }

  check_index(indexes, found, names)
  expect calls_shown(pages, found).sorted()
    == services.calls.map(call => (names[call.caller], names[call.callee])).sorted()
}

pub fn check_contacts(sheets: [File], given: Map<Text, Text>) {
  expect reader.index_contacts(section(sheets, "index"))
    == Map.of_pairs(given.map((name, contact) => (name.replace(" ", ""), contact.replace(" ", ""))))
  expect (section(sheets, "overview") + section(sheets, "page")).all(
    sheet => not sheet.words.any(words => words.is_italic)
  )
}

// Makes a fresh atlas, and checks its sheets.
pub fn check_book(text: Str, paper: Paper, is_portrait: Bool, text_size: Int, repeat_from: Int) {
  sheets = Binder(text, text_size, repeat_from, paper, is_portrait).files()
  check_sheets(sheets, network_of(text), text_size)
}

// Checks every rule, and returns the pages.
pub fn checked_pages(text: Str) -> List<Printed> {
  sheets = Binder(text, text_size: 10, repeat_from: 3).files()
  check_sheets(sheets, network_of(text), 10)
  section(sheets, "page")
}
