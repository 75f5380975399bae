// The files of a finished atlas, in the order that they're printed.
import ./atlas { Atlas }
import ./canvas { Canvas, in_points }
import ./index
import ./map_page
import ./overview

pub data File { name: Text, contents: Text }

type Section = overview | page | index

// The numbers are padded, so that the names sort in order.
fn sheet_name(section: Section, at: Size, count: Size) -> Text {
  "{section.name}-{(at + 1).zero_pad("{count}".size)}.svg"
}

fn section_files(section: Section, sheets: [Canvas]) -> List<File> {
  List.filled_by(sheets.size, at => File {
    name: sheet_name(section, at, sheets.size),
    contents: sheets[at].svg(),
  })
}

// Whether an atlas could have a sheet with this name.
pub fn is_sheet_name(name: Str) -> Bool {
  (section, some(rest)) = name.cut('-') else return false
  digits = rest.strip_suffix(".svg") else return false
  Section.from_name(section) is not none and digits.parse_digits(10) is not none
}

// Whether these are the contents of a sheet or of the page for printing, from any atlas.
pub fn is_from_atlas(contents: [u8]) -> Bool {
  lines = (contents.utf8() else return false).lines()
  lines.any(line => line.starts_with(`<text class="quiet" `) and line.contains(">edition "))
    or lines.any(line => line.starts_with("<title>Atlas "))
      and lines.any(line => line.starts_with("<img src='./overview-"))
}

// A web page that prints every sheet at its true size. It has none of the user's text, so nothing
// in it needs escaping.
fn print_page(atlas: Atlas, sheets: [File]) -> File {
  size = "{in_points(atlas.sheet.paper_width)} {in_points(atlas.sheet.paper_height)}"
  images = sheets.map(sheet => "<img src='./{sheet.name}' alt='{sheet.name}'>\n").join("")
  contents = """
    <!doctype html>
    <title>Atlas {atlas.edition}</title>
    <style>
    @page \{ size: {size}; margin: 0 }
    body \{ margin: 0 }
    img \{ display: block; break-inside: avoid }
    </style>
    {images}
    """
  File { name: "print.html", contents }
}

pub fn files(atlas: Atlas) -> List<File> {
  pages = List.filled_by(atlas.layouts.size, page => map_page.draw(atlas, page))
  sheets = section_files(:overview, overview.draw(atlas))
    + section_files(:page, pages)
    + section_files(:index, index.draw(atlas))
  sheets + [print_page(atlas, sheets)]
}

expect sheet_name(:page, 0, 12) == "page-01.svg"
expect is_sheet_name(sheet_name(each(Section.all), 4, 100))
expect not is_sheet_name(each("page-.svg", "page-1.svg.bak", "page-one.svg", "logo-1.svg", "page"))
