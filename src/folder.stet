// The folder that an atlas is saved in, and the rules that protect its user's files there:
// - A file is replaced only if some atlas made it. If any other is in the way, nothing is saved.
// - A file is removed only if it has a name and the code that the earlier atlas gave it.
// - An update leaves a sheet alone if it's the right version, and so keeps any edit to it.
import io
import ./book { File, Section, print_name, reprint_name }
import ./editions { Editions }
import ./record { Record }

// A file that no atlas made has the name of one that this atlas needs.
pub data InTheWay { name: Text }

const code_size = 8

// Returns none if these aren't the contents of a sheet.
fn edition_of_sheet(contents: [u8]) -> Text? {
  line = try (try contents.utf8()).lines().first_where(line => {
    line.starts_with(`<text class="quiet" `) and line.contains(">edition ")
  })

  Text((try line.cut_text(">edition ").1).first_bytes(code_size))
}

// Returns none if these aren't the contents of a page for printing.
pub fn edition_of_print_page(contents: [u8]) -> Text? {
  lines = (try contents.utf8()).lines()
  if not lines.any(line => line.starts_with("<img src='./overview-")) { return none }
  (try lines.filter_map(line => line.strip_prefix("<title>Atlas ")).first()).cut('<').0
}

// The code of a sheet or a page for printing.
fn code_of(contents: [u8]) -> Text? {
  edition_of_sheet(contents) else edition_of_print_page(contents)
}

// Whether these are the contents of a sheet, a page for printing or a record, from any atlas.
pub fn is_from_atlas(contents: [u8]) -> Bool {
  record.is_record(contents)
    or edition_of_sheet(contents) is not none
    or edition_of_print_page(contents) is not none
}

// A sheet that's whole and has the right code counts, even if it has been edited by hand.
fn is_same_version(contents: [u8], file: File) -> Bool {
  contents == file.contents.bytes
    or contents.contains("</svg>")
      and edition_of_sheet(contents) is some(code)
      and edition_of_sheet(file.contents) == code
}

// A file that we aren't allowed to read is taken to be someone else's.
fn is_atlas_file(path: Path) -> Bool {
  {
    io.stat(path)?.kind is some(:file) and is_from_atlas(io.read(path))
  } catch io.Error { reason: :denied, .. } {
    false
  }
}

// Empty if the file is missing, or no atlas made it.
fn read_atlas_file(path: Path) -> List<u8> {
  if is_atlas_file(path) { io.read(path) } else { [] }
}

// What the folder has for a sheet, if that's the same version. One that can't be read is missing.
pub fn saved_version(folder: Path, sheet: File) -> Text? {
  contents = read_atlas_file("{folder}/{sheet.name}").utf8_lossy() catch _ { return none }
  if is_same_version(contents, sheet) { contents } else { none }
}

fn has_code(path: Path, code: Str) -> Bool { code_of(read_atlas_file(path)) == code }

// The code of the atlas that the folder's page for printing belongs to, if it has one.
pub fn printed_edition(folder: Path) -> Text? {
  edition_of_print_page(io.read("{folder}/{print_name}") catch _ { return none })
}

// Whether the sheets are from neither the recorded atlas nor an unfinished save of its update. A
// version from before --update would replace the sheets, and leave the record.
pub fn has_other_atlas(folder: Path, recorded: Editions, updated: Editions) -> Bool {
  printed_edition(folder) is some(code) and code != recorded.latest and code != updated.latest
}

// Returns none if the record is lost or damaged.
fn recorded_editions(folder: Path) -> Editions? {
  contents = read_atlas_file("{folder}/{record.file_name}")
  record.parse(contents).editions catch record.Damaged(_) { none }
}

fn recorded_codes(editions: Editions, section: Section) -> List<Text>? {
  match section {
    :overview => (try editions.guides).overview.map(_ => editions.latest)
    :page => editions.pages.map(page => page.code)
    :index => (try editions.guides).index.map(_ => editions.latest)
  }
}

// Only a name that's in its turn counts, in case the user has added one.
fn printed_names(print_contents: [u8], section: Section) -> List<Text> {
  lines = print_contents.utf8_lossy()
    .lines()
    .filter(line => line.starts_with("<img src='./{section.name}-"))
  List
    .filled_by(lines.size, at => book.sheet_name(section, at, lines.size))
    .filter(name => lines.any(line => line.starts_with("<img src='./{name}'")))
}

// The names that the folder's atlas gave its sheets and its page for reprinting, each with its
// code. The page for printing tells what an older or a lost record doesn't, and what neither tells
// is left out.
fn given_names(folder: Path) -> Map<Text, Text> {
  recorded = recorded_editions(folder)
  print_contents = read_atlas_file("{folder}/{print_name}")
  printed = edition_of_print_page(print_contents)
  known: Editions? = if printed is none or printed == recorded?.latest { recorded } else { none }
  latest = printed else known?.latest else return Map()

  var codes = Map<Text, Text>()
  for section in Section.all {
    if known is some(editions) and recorded_codes(editions, section) is some(each) {
      for at, code in each { codes[book.sheet_name(section, at, each.size)] = code }
    } else {
      for name in printed_names(print_contents, section) { codes[name] = latest }
    }
  }

  if known?.is_revised == true { codes[reprint_name] = latest }
  codes
}

fn is_stale(name: Str, files: [File], is_update: Bool) -> Bool {
  // Neither a file of the user's own nor a sheet that was just saved is stale.
  claim if result {
    (book.is_sheet_name(name) or name == reprint_name and not is_update)
      and every file in files { file.name != name }
  }

  is_outdated = book.is_sheet_name(name) or name == reprint_name and not is_update
  is_outdated and not files.any(file => file.name == name)
}

// An update leaves alone the files that it doesn't change.
fn save_file(folder: Path, file: File, is_update: Bool) {
  path: Path = "{folder}/{file.name}"
  if is_update and io.exists(path) and is_same_version(io.read(path), file) { return }
  io.save(path, file.contents)
}

// A page that's left alone may need another digit. Its file is moved in one step, so however the
// run ends, a hand edit is under one name or the other.
fn rename_kept_pages(folder: Path, files: [File], given: [Text]) {
  claim before io.rename(_, _) { last is_same_version returned true }

  old_names = Map.of(given, name => (book.unpadded(name), name))
  for file in files {
    old_name = old_names.get(book.unpadded(file.name)) else continue
    path: Path = "{folder}/{old_name}"
    if old_name != file.name and is_same_version(read_atlas_file(path), file) {
      io.rename(path, "{folder}/{file.name}")
    }
  }
}

// Sheets that are left from an earlier, longer atlas are removed, or they'd be printed with this
// one. They go before the files that list them do, and the record is saved last, so that a run
// which fails can be run again.
pub fn save(folder: Path, drawn: [File], kept: Record, is_update: Bool) {
  claim before io.remove(_, _) { last is_stale returned true }

  // A file is only removed if it's been found to have the code that it was saved with.
  claim before io.remove(removed, _) { last has_code(removed, _) returned true }

  files = drawn + [File { name: record.file_name, contents: kept.contents() }]
  io.make_folders(folder)
  for file in files {
    path: Path = "{folder}/{file.name}"
    if io.exists(path) and not is_atlas_file(path) { fail InTheWay { name: file.name } }
  }

  given = given_names(folder)
  if is_update { rename_kept_pages(folder, files, given.keys()) }

  for file in files {
    if book.is_sheet_name(file.name) { save_file(folder, file, is_update) }
  }

  for name, code in given {
    path: Path = "{folder}/{name}"
    if is_stale(name, files, is_update) and has_code(path, code) { io.remove(path) }
  }

  for file in files {
    if not book.is_sheet_name(file.name) { save_file(folder, file, is_update) }
  }
}
