// The files of a finished atlas, in the order that they're printed.
import ./atlas { Atlas }
import ./canvas { Canvas }
import ./index
import ./map_page
import ./overview

pub data File { name: Text, contents: Text }

type Section = overview | page | index

// The numbers are padded, so that the names sort in order.
fn sheet_name(section: Section, at: Size, count: Size) -> Text {
  "{section.name}-{(at + 1).zero_pad("{count}".size)}.svg"
}

fn section_files(section: Section, sheets: [Canvas]) -> List<File> {
  List.filled_by(sheets.size, at => File {
    name: sheet_name(section, at, sheets.size),
    contents: sheets[at].svg(),
  })
}

pub fn files(atlas: Atlas) -> List<File> {
  pages = List.filled_by(atlas.layouts.size, page => map_page.draw(atlas, page))
  section_files(:overview, overview.draw(atlas))
    + section_files(:page, pages)
    + section_files(:index, index.draw(atlas))
}

expect sheet_name(:page, 0, 12) == "page-01.svg"
