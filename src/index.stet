// The index: each service's home page and square, its contact, and where its repeats are.
import text_search
import unicode
import ./atlas { Atlas }
import ./canvas { Canvas, baseline_ticks, in_ticks }
import ./contacts { Contacts }
import ./furniture
import ./geometry { Point }
import ./lettering
import ./sheet { line_height }

// In steps.
const gutter = 4
const leader_room = 3
const indent = 2
const narrowest_column = 22
const longest_unbroken_name = 36

type Line =
  | name(Text)  // the start of a name that's too long for one line
  | entry(name: Text, address: Text)
  | contact(Text)
  | repeats(Text)
  | blank

// The whole index, before it's divided among sheets.
data Columns { lines: List<List<Line>>, width: Int, per_sheet: Int }

// Ignores case and accents, and puts "node-2" before "node-10".
fn sort_key(name: Str) -> Text {
  var key = "", digits = ""
  for c in (text_search.fold(name) + " ").chars {
    if c.is_digit() {
      digits.push_char(c)
    } else if unicode.char_width(c) > 0 {
      if not digits.is_empty() { key += replace(edit digits, "").pad_start(20, '0') }
      key.push_char(c)
    }
  }

  key
}

// The services in the order that the index lists them.
pub fn order(names: [Text]) -> List<Size> {
  keyed = List.filled_by(names.size, service => (sort_key(names[service]), Size(service)))
  keyed.sorted().map(((_, service)) => service)
}

// Never breaks a line between a page and its square.
fn repeat_lines(addresses: [Text], columns: Int) -> List<Line> {
  claim every line in result { line is :repeats(_) }

  var lines = List<Line>(), line = "also"
  for at, address in addresses {
    item = if at < addresses.size - 1 { "{address}," } else { address }
    if line.size + 1 + item.size > columns {
      lines.push(:repeats(replace(edit line, item)))
    } else {
      line += " {item}"
    }
  }

  if not addresses.is_empty() { lines.push(:repeats(line)) }
  lines
}

fn contact_lines(contact: Text?, columns: Int) -> List<Line> {
  claim result.size == if contact is some(text) { lettering.wrap(text, columns).size } else { 0 }
  claim if contact is some(text) {
    every at, line in lettering.wrap(text, columns) { result[at] == :contact(line) }
  }

  claim every line in result { line is :contact(_) }

  lettering.wrap(contact else return [], columns).map(line => Line.contact(line))
}

fn entry_lines(
  atlas: Atlas,
  contacts: Contacts,
  service: Size,
  name_width: Int,
  column_width: Int,
) -> List<Line> {
  // An entry has its own service's contact, and no other.
  claim result.filter(line => line is :contact(_))
    == contact_lines(contacts.of(atlas.draft.network.names[service]), column_width - indent)

  name = atlas.draft.network.names[service]
  var name_lines = lettering.wrap(name, name_width)
  last = name_lines.pop() else panic("a name has at least one line")
  addresses = atlas.draft.references_to(service).map(figure => atlas.spot(figure).name())
  name_lines.map(line => Line.name(line))
    + [Line.entry(last, atlas.spot(service).name())]
    + contact_lines(contacts.of(name), column_width - indent)
    + repeat_lines(addresses, column_width - indent)
}

// How many of an entry's first lines have to be in one column. That's all of them if they fit, and
// otherwise as much of its name and contact as does.
fn unbroken_size(entry: [Line], height: Int) -> Int {
  if entry.size <= height { return entry.size }
  last = entry.find_last_where(line => line is :contact(_)) else return 0
  min(last + 1, height)
}

spec fn unblank(lines: [Line]) -> List<Line> { lines.filter(line => line is not :blank) }

spec fn printed(runs: [List<Line>]) -> List<Line> { runs.flat_map(lines => unblank(lines)) }

fn fill_columns(entries: [List<Line>], height: Int) -> List<List<Line>> {
  // Reading down the columns gives every entry's lines, in order.
  claim printed(result) == printed(entries)

  var columns = List<List<Line>>(), column = List<Line>()
  for done, entry in entries {
    invariant printed(columns) + unblank(column) == printed(entries[..done])

    if column.size + unbroken_size(entry, height) > height {
      columns.push(replace(edit column, []))
    }

    for at, line in entry {
      invariant printed(columns) + unblank(column)
        == printed(entries[..done]) + unblank(entry[..at])

      if column.size == height { columns.push(replace(edit column, [])) }
      if line is not :blank or not column.is_empty() { column.push(line) }
    }
  }

  columns + [column]
}

fn write_line(edit canvas: Canvas, line: Line, start: Point, column_width: Int) {
  match line {
    :blank => {}
    :name(name) => canvas.write(name, in_ticks(start), :plain)
    :contact(text) => canvas.write(text, in_ticks(start.moved(:right, indent)), :contact)
    :repeats(text) => canvas.write(text, in_ticks(start.moved(:right, indent)), :quiet)
    :entry(name, address) => {
      canvas.write(name, in_ticks(start), :plain)
      canvas.write(address, in_ticks(start.moved(:right, column_width)), :strong, :end)
      from = in_ticks(start.moved(:right, lettering.width(name) + 1))
      to = in_ticks(start.moved(:right, column_width - address.size - 1))
      canvas.line(from.moved(:bottom, baseline_ticks), to.moved(:bottom, baseline_ticks), :leader)
    }
  }
}

fn draw_sheet(
  atlas: Atlas,
  code: Str,
  heading: Str,
  columns: [List<Line>],
  column_width: Int,
) -> Canvas {
  claim result.sheet == atlas.sheet

  top = atlas.sheet.body().top + 2
  var canvas = furniture.new_sheet(atlas, code, heading)
  for column, lines in columns {
    for row, line in lines {
      start = Point { x: column * (column_width + gutter), y: top + row * line_height }
      write_line(edit canvas, line, start, column_width)
    }
  }

  canvas
}

// The columns are wide enough for a name of `name_width`, and longer ones may be wrapped.
fn Columns.new(atlas: Atlas, contacts: Contacts, name_width: Int) -> Columns {
  names = atlas.draft.network.names
  body = atlas.sheet.body()
  address_width =
    lettering.widest(List.filled_by(names.size, service => atlas.spot(service).name()))
  wanted = name_width + leader_room + address_width
  column_count = max((body.width() + gutter) / (max(wanted, narrowest_column) + gutter), 1)
  column_width = (body.width() + gutter) / column_count - gutter

  keyed = order(names).map(service => (sort_key(names[service]), service))
  var entries = List<List<Line>>()
  for at, (key, service) in keyed {
    if at > 0 and key[0] != keyed[at - 1].0[0] { entries.push([:blank]) }
    entries.push(
      entry_lines(
        atlas,
        contacts,
        service,
        column_width - leader_room - address_width,
        column_width,
      )
    )
  }

  lines = fill_columns(entries, (body.height() - 2) / line_height)
  Columns { lines, width: column_width, per_sheet: column_count }
}

fn Columns.sheet_count(self) -> Int { @lines.size.ceil_div(@per_sheet) }

// Up to a twentieth of the names are wrapped to save sheets, but no more than that takes. The
// sheets are counted without contacts, or one of those could tip the choice toward wider columns.
fn chosen_name_width(atlas: Atlas) -> Int {
  widths = atlas.draft.network.names.map(name => min(lettering.width(name), longest_unbroken_name))
  var choices = widths.sorted().reversed()
  choices.truncate(widths.size / 20 + 1)
  choices.dedup()
  choices.min_by(width => Columns.new(atlas, Contacts.new(), width).sheet_count())
    else panic("there's at least one name")
}

pub fn draw(atlas: Atlas, contacts: Contacts, code: Str) -> List<Canvas> {
  claim every canvas in result { canvas.sheet == atlas.sheet }

  columns = Columns.new(atlas, contacts, chosen_name_width(atlas))
  sheets = columns.lines.chunks(columns.per_sheet).list()
  List.filled_by(sheets.size, at => {
    draw_sheet(atlas, code, furniture.numbered("Index", at, sheets.size), sheets[at], columns.width)
  })
}
