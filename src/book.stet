// The files of a finished atlas, in the order that they're printed.
import ./atlas { Atlas }
import ./canvas { Canvas, in_points }
import ./contacts { Contacts }
import ./editions { Editions }
import ./index
import ./map_page
import ./overview
import ./sheet { Sheet }

pub data File { name: Text, contents: Text }

pub type Section = overview | page | index

// The numbers are padded, so that the names sort in order.
pub fn sheet_name(section: Section, at: Size, count: Size) -> Text {
  "{section.name}-{(at + 1).zero_pad("{count}".size)}.svg"
}

fn section_files(section: Section, sheets: [Canvas]) -> List<File> {
  List.filled_by(sheets.size, at => File {
    name: sheet_name(section, at, sheets.size),
    contents: sheets[at].svg(),
  })
}

// Whether an atlas could have a sheet with this name.
pub fn is_sheet_name(name: Str) -> Bool {
  (section, some(rest)) = name.cut('-') else return false
  digits = rest.strip_suffix(".svg") else return false
  Section.from_name(section) is not none and digits.parse_digits(10) is not none
}

// A sheet keeps this much of its name when its number needs another digit.
pub fn unpadded(name: Str) -> Text {
  (section, some(rest)) = name.cut('-') else return name
  "{section}-{rest[rest.skip(0, "0")..]}"
}

pub const print_name = "print.html"
pub const reprint_name = "reprint.html"

pub data Book {
  sheet: Sheet,
  code: Text,  // the latest
  overview: List<File>,
  pages: List<File>,
  index: List<File>,
}

pub fn Book.new(atlas: Atlas, contacts: Contacts, editions: Editions) -> Book {
  pages = List.filled_by(
    atlas.layouts.size,
    page => map_page.draw(atlas, page, editions.pages[page].code),
  )

  Book {
    sheet: atlas.sheet,
    code: editions.latest,
    overview: section_files(:overview, overview.draw(atlas, editions)),
    pages: section_files(:page, pages),
    index: section_files(:index, index.draw(atlas, contacts, editions.latest)),
  }
}

// A web page that prints some sheets at their true size. It has none of the user's text, so nothing
// in it needs escaping.
fn Book.print_page(self, name: Str, sheets: [File]) -> File {
  size = "{in_points(@sheet.paper_width)} {in_points(@sheet.paper_height)}"
  images = sheets.map(sheet => "<img src='./{sheet.name}' alt='{sheet.name}'>\n").join("")
  contents = """
    <!doctype html>
    <title>Atlas {@code}</title>
    <style>
    @page \{ size: {size}; margin: 0 }
    body \{ margin: 0 }
    img \{ display: block; break-inside: avoid }
    </style>
    {images}
    """
  File { name, contents }
}

// Every sheet, and then the web page that prints them all.
pub fn Book.files(self) -> List<File> {
  var all = @overview + @pages + @index
  all.push(@print_page(print_name, all))
  all
}

// The web page that prints the overview, these pages and the index.
pub fn Book.reprint_page(self, pages: [Size]) -> File {
  @print_page(reprint_name, @overview + pages.map(page => @pages[page]) + @index)
}

expect sheet_name(:page, 0, 12) == "page-01.svg"
expect unpadded("page-010.svg") == "page-10.svg"
expect is_sheet_name(sheet_name(each(Section.all), 4, 100))
expect not is_sheet_name(each("page-.svg", "page-1.svg.bak", "page-one.svg", "logo-1.svg", "page"))
