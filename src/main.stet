// atlas FILE --out FOLDER [--update]
import cli
import io
import system
import ./atlas { Atlas, TooCrowded }
import ./book
import ./editions { Editions }
import ./grid { NameTooLong }
import ./network { Input, Network }
import ./record { CallerCount, Record, Settings }
import ./repeats
import ./sheet { Paper, TextSize, TextTooLarge }
import ./units { Units }
import ./update { Update }

// Cuts a map of services and their calls into pages that can be printed.
data Options {
  file: cli.FileOrDash,       // the services and calls, or - for standard input
  out: cli.File,              // the folder to save the atlas in
  update: Bool,               // revise the atlas that's in the folder, and keep its options
  paper: Paper?,              // the size of the paper (default: a4)
  portrait: Bool,             // turn the paper upright
  text_size: TextSize?,       // the size of the smallest text (default: 8)
  repeat_from: CallerCount?,  // repeat a service that has this many callers (default: 8)
}

const defaults = Settings { paper: :a4, is_portrait: false, text_size: 8, repeat_from: 8 }

Options is cli.Cli {
  file as "FILE", out as "-o --out FOLDER", paper as "--paper", text_size as "--text-size POINTS"
}

// The ways that a run can fail. Each one holds the message for the user.
type Failure =
  | bad_network(Text)
  | does_not_fit(Text)
  | read_failed(Text)
  | cannot_update(Text)
  | write_failed(Text)

// A file that no atlas made has the name of one that this atlas needs.
data InTheWay { name: Text }

fn read_input(file: cli.FileOrDash) -> Input {
  bytes = io.reader_or_stdin(file.path()).read_all() catch e { fail Failure.read_failed("{e}") }
  text = bytes.utf8() else fail Failure.bad_network("the input isn't UTF-8")
  parsed = network.parse_input(text) catch e {
    fail Failure.bad_network("line {e.number}: {e.problem.message()}")
  }

  if parsed.network.names.is_empty() { fail Failure.bad_network("there's no `services:` line") }
  parsed
}

fn describe(crowded: TooCrowded) -> Text {
  first = "\"{crowded.names[0]}\""
  if crowded.names.size == 1 { return "{first} and its calls don't fit on one page" }
  "the {crowded.names.size} services that stay together with {first} don't fit on one page"
}

// An option that isn't given is taken from `usual`.
fn Options.settings(self, usual: Settings) -> Settings {
  claim if @paper is some(paper) { result.paper == paper }
  claim if @text_size is some(points) { result.text_size == points }
  claim if @repeat_from is some(count) { result.repeat_from == count }
  claim result.is_portrait == (@portrait or usual.is_portrait)

  Settings {
    paper: @paper else usual.paper,
    is_portrait: @portrait or usual.is_portrait,
    text_size: @text_size else usual.text_size,
    repeat_from: @repeat_from else usual.repeat_from,
  }
}

fn no_atlas(why: Str) -> Failure { :cannot_update("no atlas to update: {why}") }

fn read_record(options: Options) -> Record {
  // An update has whichever options were given.
  claim if succeeds { options.settings(result.settings) == result.settings }

  folder = options.out.path()
  contents = io.read("{folder}/{record.file_name}") catch e {
    if e.reason is not :missing { fail no_atlas("{e}") }
    if printed_edition(folder) is none { fail no_atlas("the folder has none") }
    fail no_atlas("it has no {record.file_name}, so it predates --update or has lost that file")
  }

  saved = record.parse(contents) catch _ { fail no_atlas("{record.file_name} is damaged") }
  (kept, asked) = (saved.settings, options.settings(saved.settings))
  var clashes = List<Text>()
  if asked.paper != kept.paper { clashes.push("--paper {kept.paper.name}") }
  if asked.is_portrait != kept.is_portrait { clashes.push("no --portrait") }
  if asked.text_size != kept.text_size { clashes.push("--text-size {kept.text_size}") }
  if asked.repeat_from != kept.repeat_from { clashes.push("--repeat-from {kept.repeat_from}") }
  if not clashes.is_empty() {
    fail Failure.cannot_update(
      "the atlas has {clashes.join(" and ")}, which an update can't change"
    )
  }

  saved
}

// The code of the atlas that the folder's page for printing belongs to, if it has one.
fn printed_edition(folder: Path) -> Text? {
  book.edition_of_print_page(io.read("{folder}/{book.print_name}") catch _ { return none })
}

// The sheets of the overview and the index. One that can't be read counts as missing.
fn read_guides(folder: Path) -> List<book.File> {
  (io.list_names(folder) catch _ { return [] }).filter_map(name => {
    if not book.is_sheet_name(name) or name.starts_with("page-") { return none }
    contents = read_atlas_file("{folder}/{name}") catch _ { return none }
    book.File { name, contents: contents.utf8_lossy() }
  })
}

fn make_atlas(services: Network, settings: Settings) -> Atlas {
  // The text size and the paper are those that were asked for.
  claim if succeeds { result.sheet.text_size == settings.text_size }
  claim if succeeds { result.sheet.is_on(settings.paper, settings.is_portrait) }

  // So is the number that makes a service heavily used, or a caller wide.
  claim if succeeds {
    repeats.are_calls_drawn_as_allowed(result.draft, Units.of(services), settings.repeat_from, [])
  }

  if_it_fits(settings, "", () => atlas.build(services, settings.sheet(), settings.repeat_from))
}

fn make_update(input: Input, saved: Record, found: [book.File]) -> Update {
  if_it_fits(
    saved.settings,
    ", without --update",
    () => Update.new(saved, input.network, input.contacts, found),
  )
}

fn if_it_fits<T: Owned>(
  settings: Settings,
  more_advice: Str,
  make: fn() -> T fails TextTooLarge | NameTooLong | TooCrowded,
) -> T {
  make() catch e {
    problem = match e {
      TextTooLarge(_) => "the paper is too small for text of {settings.text_size} points"
      NameTooLong(_) => "a page has no room for the longest name at {settings.text_size} points"
      TooCrowded(crowded) => describe(crowded)
    }

    fail Failure.does_not_fit(
      "{problem}; try a larger --paper or a smaller --text-size{more_advice}"
    )
  }
}

// A file that we aren't allowed to read is taken to be someone else's.
fn is_atlas_file(path: Path) -> Bool {
  {
    io.stat(path)?.kind is some(:file) and book.is_from_atlas(io.read(path))
  } catch io.Error { reason: :denied, .. } {
    false
  }
}

// Empty if the file is missing, or no atlas made it.
fn read_atlas_file(path: Path) -> List<u8> {
  if is_atlas_file(path) { io.read(path) } else { [] }
}

// The names that the folder's atlas gave its files, each with that file's code.
fn given_names(folder: Path) -> Map<Text, Text> {
  recorded: Editions? = record.parse(
    read_atlas_file("{folder}/{record.file_name}")
  ).editions catch record.Damaged(_) {
    none
  }

  book.codes_by_name(recorded, read_atlas_file("{folder}/{book.print_name}"))
}

fn has_code(path: Path, code: Str) -> Bool { book.code_of(read_atlas_file(path)) == code }

// An update leaves alone the files that it doesn't change.
fn save_file(folder: Path, file: book.File, is_update: Bool) {
  path: Path = "{folder}/{file.name}"
  if is_update and io.exists(path) and book.is_same_version(io.read(path), file) { return }
  io.save(path, file.contents)
}

// A page that's left alone may need another digit. Its file is moved in one step, so however the
// run ends, a hand edit is under one name or the other.
fn rename_kept_pages(folder: Path, files: [book.File], given: [Text]) {
  claim before io.rename(_, _) { last book.is_same_version returned true }

  old_names = Map.of(given, name => (book.unpadded(name), name))
  for file in files {
    old_name = old_names.get(book.unpadded(file.name)) else continue
    path: Path = "{folder}/{old_name}"
    if old_name != file.name and book.is_same_version(read_atlas_file(path), file) {
      io.rename(path, "{folder}/{file.name}")
    }
  }
}

// Sheets that are left from an earlier, longer atlas are removed, or they'd be printed with this
// one. They go before the files that list them do, so that a run which fails can be run again.
fn save(folder: Path, files: [book.File], is_update: Bool) {
  claim before io.remove(_, _) { last is_stale returned true }

  // A file is only removed if it's been found to have the code that it was saved with.
  claim before io.remove(removed, _) { last has_code(removed, _) returned true }

  io.make_folders(folder)
  for file in files {
    path: Path = "{folder}/{file.name}"
    if io.exists(path) and not is_atlas_file(path) { fail InTheWay { name: file.name } }
  }

  given = given_names(folder)
  if is_update { rename_kept_pages(folder, files, given.keys()) }

  for file in files {
    if book.is_sheet_name(file.name) { save_file(folder, file, is_update) }
  }

  for name, code in given {
    path: Path = "{folder}/{name}"
    if is_stale(name, files, is_update) and has_code(path, code) { io.remove(path) }
  }

  for file in files {
    if not book.is_sheet_name(file.name) { save_file(folder, file, is_update) }
  }
}

fn is_stale(name: Str, files: [book.File], is_update: Bool) -> Bool {
  // Neither a file of the user's own nor a sheet that was just saved is stale.
  claim if result {
    (book.is_sheet_name(name) or name == book.reprint_name and not is_update)
      and every file in files { file.name != name }
  }

  is_outdated = book.is_sheet_name(name) or name == book.reprint_name and not is_update
  is_outdated and not files.any(file => file.name == name)
}

fn summary(made: Atlas) -> Text {
  figures = made.draft.plan.figures
  services = made.draft.network.names.size.with_noun("service", "services")
  pages = made.layouts.size.with_noun("page", "pages")
  cut_count = figures.count(figure => figure.role is :tab(_)) / 2
  calls = made.draft.network.calls.size.with_noun("call", "calls")
  references = figures.count(figure => figure.role is :reference(_)).with_noun("repeat", "repeats")
  "{services} on {pages}, with {cut_count} of {calls} cut and {references}"
}

// The record is saved last, so that an update that's interrupted can be run again.
fn save_atlas(options: Options, files: [book.File], kept: Record) {
  all = files + [book.File { name: record.file_name, contents: kept.contents() }]
  save(options.out.path(), all, options.update) catch e {
    fail Failure.write_failed(match e {
      InTheWay(file) =>
        "the folder has a {file.name} that isn't an atlas's; move it, or choose another --out"
      io.Error(reason) => "the atlas is incomplete: {reason}"
    })
  }
}

fn start_afresh(options: Options) {
  settings = options.settings(defaults)
  input = read_input(options.file)
  made = make_atlas(input.network, settings)
  editions = Editions.first(made, input.contacts)
  save_atlas(
    options,
    book.files(made, input.contacts, editions),
    Record.new(made, settings, editions),
  )
  Console.print(summary(made))
}

fn join_or_none(items: [Text]) -> Text {
  if items.is_empty() { "none" } else { items.join(", ") }
}

fn bring_up_to_date(options: Options) {
  saved = read_record(options)
  input = read_input(options.file)
  found: List<book.File> = if saved.editions.guides is none {
    read_guides(options.out.path())
  } else {
    []
  }

  done = make_update(input, saved, found)

  // A version from before --update would replace the sheets, and leave the record.
  if printed_edition(options.out.path()) is some(code)
      and code != saved.editions.latest
      and code != done.editions.latest {
    fail no_atlas("{record.file_name} is from another atlas than the folder's sheets")
  }

  files =
    book.files(done.atlas, input.contacts, done.editions, done.pages_to_reprint, done.has_new_code)
  save_atlas(options, files, Record.new(done.atlas, saved.settings, done.editions))
  Console.print(summary(done.atlas))
  Console.print("pages to reprint: {join_or_none(done.pages_to_reprint.map(page => "{page + 1}"))}")
  Console.print("services moved: {join_or_none(done.moved)}")
  if done.has_new_code and done.pages_to_reprint.is_empty() {
    what = if done.has_new_contacts {
      "the index's contacts have"
    } else {
      "the overview or the index has"
    }

    io.print_error("atlas: {what} changed, so print {book.reprint_name}")
  }
}

fn run(options: Options) {
  if options.update { bring_up_to_date(options) } else { start_afresh(options) }
}

fn report_error(exit_code: u8, message: Str) -> u8 {
  io.report(exit_code, "atlas: {system.unquoted_line(message)}")
}

pub fn main() -> u8 {
  // No file is changed until there's a whole atlas, so a refusal leaves the folder as it was.
  claim never uses files except [files.read, save]
  claim before save(_, _, _) { make_atlas returned _ or make_update returned _ }

  options = cli.read<Options>("atlas") catch e { return cli.report(e) }
  run(options) catch failure {
    return match failure {
      :bad_network(message) | :does_not_fit(message) => report_error(1, message)
      :read_failed(message) | :cannot_update(message) => report_error(2, message)
      :write_failed(message) => report_error(3, message)
    }
  }

  0
}
