// The files of a finished atlas, in the order that they're printed.
import ./atlas { Atlas }
import ./map_page

pub data File { name: Text, contents: Text }

// The numbers are padded, so that the names sort in order.
fn sheet_name(kind: Str, at: Size, count: Size) -> Text {
  "{kind}-{(at + 1).zero_pad("{count}".size)}.svg"
}

pub fn files(atlas: Atlas) -> List<File> {
  count = atlas.layouts.size
  List.filled_by(count, page => File {
    name: sheet_name("page", page, count),
    contents: map_page.draw(atlas, page).svg(),
  })
}

expect sheet_name("page", 0, 12) == "page-01.svg"
