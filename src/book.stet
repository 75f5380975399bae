// The files of a finished atlas, in the order that they're printed.
import ./atlas { Atlas }
import ./canvas { Canvas, in_points }
import ./contacts { Contacts }
import ./editions { Editions }
import ./index
import ./map_page
import ./overview
import ./record

pub data File { name: Text, contents: Text }

type Section = overview | page | index

// The numbers are padded, so that the names sort in order.
fn sheet_name(section: Section, at: Size, count: Size) -> Text {
  "{section.name}-{(at + 1).zero_pad("{count}".size)}.svg"
}

fn section_files(section: Section, sheets: [Canvas]) -> List<File> {
  List.filled_by(sheets.size, at => File {
    name: sheet_name(section, at, sheets.size),
    contents: sheets[at].svg(),
  })
}

// Whether an atlas could have a sheet with this name.
pub fn is_sheet_name(name: Str) -> Bool {
  (section, some(rest)) = name.cut('-') else return false
  digits = rest.strip_suffix(".svg") else return false
  Section.from_name(section) is not none and digits.parse_digits(10) is not none
}

// A sheet keeps this much of its name when its number needs another digit.
pub fn unpadded(name: Str) -> Text {
  (section, some(rest)) = name.cut('-') else return name
  "{section}-{rest[rest.skip(0, "0")..]}"
}

const code_size = 8

pub const print_name = "print.html"
pub const reprint_name = "reprint.html"

// Returns none if these aren't the contents of a sheet.
fn edition_of_sheet(contents: [u8]) -> Text? {
  line = try (try contents.utf8()).lines().first_where(line => {
    line.starts_with(`<text class="quiet" `) and line.contains(">edition ")
  })

  Text((try line.cut_text(">edition ").1).first_bytes(code_size))
}

// The line with a sheet's title, as much of it as the heading has room for.
pub fn title_line(contents: [u8]) -> Text? {
  try (try contents.utf8()).lines().first_where(line => line.starts_with(`<text class="strong" `))
}

// Returns none if these aren't the contents of a page for printing.
pub fn edition_of_print_page(contents: [u8]) -> Text? {
  lines = (try contents.utf8()).lines()
  if not lines.any(line => line.starts_with("<img src='./overview-")) { return none }
  (try lines.filter_map(line => line.strip_prefix("<title>Atlas ")).first()).cut('<').0
}

// Whether these are the contents of a sheet, a page for printing or a record, from any atlas.
pub fn is_from_atlas(contents: [u8]) -> Bool {
  record.is_record(contents)
    or edition_of_sheet(contents) is not none
    or edition_of_print_page(contents) is not none
}

// The code of a sheet or a page for printing.
pub fn code_of(contents: [u8]) -> Text? {
  edition_of_sheet(contents) else edition_of_print_page(contents)
}

// The names that a saved atlas gave its sheets and its page for reprinting, each with its code. The
// page for printing tells what an older or a lost record doesn't, and what neither tells is left
// out.
pub fn codes_by_name(recorded: Editions?, print_contents: [u8]) -> Map<Text, Text> {
  printed = edition_of_print_page(print_contents)
  known: Editions? = if printed is none or printed == recorded?.latest { recorded } else { none }
  latest = printed else known?.latest else return Map()

  var codes = Map<Text, Text>()
  for section in Section.all {
    if known is some(editions) and section.recorded_codes(editions) is some(each) {
      for at, code in each { codes[sheet_name(section, at, each.size)] = code }
    } else {
      for name in section.printed_names(print_contents) { codes[name] = latest }
    }
  }

  if known?.is_revised == true { codes[reprint_name] = latest }
  codes
}

fn Section.recorded_codes(self, editions: Editions) -> List<Text>? {
  match self {
    :overview => (try editions.guides).overview.map(_ => editions.latest)
    :page => editions.pages.map(page => page.code)
    :index => (try editions.guides).index.map(_ => editions.latest)
  }
}

// Only a name that's in its turn counts, in case the user has added one.
fn Section.printed_names(self, print_contents: [u8]) -> List<Text> {
  lines =
    print_contents.utf8_lossy().lines().filter(line => line.starts_with("<img src='./{@name}-"))
  List
    .filled_by(lines.size, at => sheet_name(self, at, lines.size))
    .filter(name => lines.any(line => line.starts_with("<img src='./{name}'")))
}

// A sheet that's whole and has the right code counts, even if it has been edited by hand.
pub fn is_same_version(contents: [u8], file: File) -> Bool {
  contents == file.contents.bytes
    or contents.contains("</svg>")
      and edition_of_sheet(contents) is some(code)
      and edition_of_sheet(file.contents) == code
}

// A web page that prints some sheets at its true size. It has none of the user's text, so nothing
// in it needs escaping.
fn print_page(name: Str, atlas: Atlas, code: Str, sheets: [File]) -> File {
  size = "{in_points(atlas.sheet.paper_width)} {in_points(atlas.sheet.paper_height)}"
  images = sheets.map(sheet => "<img src='./{sheet.name}' alt='{sheet.name}'>\n").join("")
  contents = """
    <!doctype html>
    <title>Atlas {code}</title>
    <style>
    @page \{ size: {size}; margin: 0 }
    body \{ margin: 0 }
    img \{ display: block; break-inside: avoid }
    </style>
    {images}
    """
  File { name, contents }
}

// If an update has given any sheets a new code, there's a second web page for reprinting those.
pub fn files(
  atlas: Atlas,
  contacts: Contacts,
  editions: Editions,
  pages_to_reprint: [Size] = [],
  has_new_code: Bool = false,
) -> List<File> {
  drawn = List.filled_by(
    atlas.layouts.size,
    page => map_page.draw(atlas, page, editions.pages[page].code),
  )
  front = section_files(:overview, overview.draw(atlas, editions))
  pages = section_files(:page, drawn)
  back = section_files(:index, index.draw(atlas, contacts, editions.latest))

  var all = front + pages + back
  all.push(print_page(print_name, atlas, editions.latest, all))
  if has_new_code or not pages_to_reprint.is_empty() {
    reprinted = front + pages_to_reprint.map(page => pages[page]) + back
    all.push(print_page(reprint_name, atlas, editions.latest, reprinted))
  }

  all
}

expect sheet_name(:page, 0, 12) == "page-01.svg"
expect unpadded("page-010.svg") == "page-10.svg"
expect is_sheet_name(sheet_name(each(Section.all), 4, 100))
expect not is_sheet_name(each("page-.svg", "page-1.svg.bak", "page-one.svg", "logo-1.svg", "page"))
