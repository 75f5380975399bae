// atlas FILE --out FOLDER [--update]
import cli
import io
import system
import ./atlas { Atlas, TooCrowded }
import ./book { Book }
import ./editions { Editions }
import ./folder { InTheWay }
import ./grid { NameTooLong }
import ./network { Input, Network }
import ./older_records
import ./record { CallerCount, Record, Settings }
import ./repeats
import ./sheet { Paper, TextSize, TextTooLarge }
import ./units { Units }
import ./update { Update }

// Cuts a map of services and their calls into pages that can be printed.
data Options {
  file: cli.FileOrDash,       // the services and calls, or - for standard input
  out: cli.File,              // the folder to save the atlas in
  update: Bool,               // revise the atlas that's in the folder, and keep its options
  paper: Paper?,              // the size of the paper (default: a4)
  portrait: Bool,             // turn the paper upright
  text_size: TextSize?,       // the size of the smallest text (default: 8)
  repeat_from: CallerCount?,  // repeat a service that has this many callers (default: 8)
}

const defaults = Settings { paper: :a4, is_portrait: false, text_size: 8, repeat_from: 8 }

Options is cli.Cli {
  file as "FILE", out as "-o --out FOLDER", paper as "--paper", text_size as "--text-size POINTS"
}

// The ways that a run can fail. Each one holds the message for the user.
type Failure =
  | bad_network(Text)
  | does_not_fit(Text)
  | read_failed(Text)
  | cannot_update(Text)
  | write_failed(Text)

fn read_input(file: cli.FileOrDash) -> Input {
  bytes = io.reader_or_stdin(file.path()).read_all() catch e { fail Failure.read_failed("{e}") }
  text = bytes.utf8() else fail Failure.bad_network("the input isn't UTF-8")
  parsed = network.parse_input(text) catch e {
    fail Failure.bad_network("line {e.number}: {e.problem.message()}")
  }

  if parsed.network.names.is_empty() { fail Failure.bad_network("there's no `services:` line") }
  parsed
}

fn describe(crowded: TooCrowded) -> Text {
  first = "\"{crowded.names[0]}\""
  if crowded.names.size == 1 { return "{first} and its calls don't fit on one page" }
  "the {crowded.names.size} services that stay together with {first} don't fit on one page"
}

// An option that isn't given is taken from `usual`.
fn Options.settings(self, usual: Settings) -> Settings {
  claim if @paper is some(paper) { result.paper == paper }
  claim if @text_size is some(points) { result.text_size == points }
  claim if @repeat_from is some(count) { result.repeat_from == count }
  claim result.is_portrait == (@portrait or usual.is_portrait)

  Settings {
    paper: @paper else usual.paper,
    is_portrait: @portrait or usual.is_portrait,
    text_size: @text_size else usual.text_size,
    repeat_from: @repeat_from else usual.repeat_from,
  }
}

fn no_atlas(why: Str) -> Failure { :cannot_update("no atlas to update: {why}") }

fn read_record(options: Options) -> Record {
  // An update has whichever options were given.
  claim if succeeds { options.settings(result.settings) == result.settings }

  out = options.out.path()
  contents = io.read("{out}/{record.file_name}") catch e {
    if e.reason is not :missing { fail no_atlas("{e}") }
    if folder.printed_edition(out) is none { fail no_atlas("the folder has none") }
    fail no_atlas("it has no {record.file_name}, so it predates --update or has lost that file")
  }

  saved = record.parse(contents) catch _ { fail no_atlas("{record.file_name} is damaged") }
  (kept, asked) = (saved.settings, options.settings(saved.settings))
  var clashes = List<Text>()
  if asked.paper != kept.paper { clashes.push("--paper {kept.paper.name}") }
  if asked.is_portrait != kept.is_portrait { clashes.push("no --portrait") }
  if asked.text_size != kept.text_size { clashes.push("--text-size {kept.text_size}") }
  if asked.repeat_from != kept.repeat_from { clashes.push("--repeat-from {kept.repeat_from}") }
  if not clashes.is_empty() {
    fail Failure.cannot_update(
      "the atlas has {clashes.join(" and ")}, which an update can't change"
    )
  }

  saved
}

fn make_atlas(services: Network, settings: Settings) -> Atlas {
  // The text size and the paper are those that were asked for.
  claim if succeeds { result.sheet.text_size == settings.text_size }
  claim if succeeds { result.sheet.is_on(settings.paper, settings.is_portrait) }

  // So is the number that makes a service heavily used, or a caller wide.
  claim if succeeds {
    repeats.are_calls_drawn_as_allowed(
      result.draft,
      Units.of(services),
      settings.repeat_from,
      repeats.none_still_crowded(),
    )
  }

  if_it_fits(settings, "", () => atlas.build(services, settings.sheet(), settings.repeat_from))
}

fn make_update(input: Input, saved: Record) -> Update {
  if_it_fits(
    saved.settings,
    ", without --update",
    () => Update.new(saved, input.network, input.contacts),
  )
}

fn if_it_fits<T: Owned>(
  settings: Settings,
  more_advice: Str,
  make: fn() -> T fails TextTooLarge | NameTooLong | TooCrowded,
) -> T {
  make() catch e {
    problem = match e {
      TextTooLarge(_) => "the paper is too small for text of {settings.text_size} points"
      NameTooLong(_) => "a page has no room for the longest name at {settings.text_size} points"
      TooCrowded(crowded) => describe(crowded)
    }

    fail Failure.does_not_fit(
      "{problem}; try a larger --paper or a smaller --text-size{more_advice}"
    )
  }
}

fn summary(made: Atlas) -> Text {
  figures = made.draft.plan.figures
  services = made.draft.network.names.size.with_noun("service", "services")
  pages = made.layouts.size.with_noun("page", "pages")
  cut_count = figures.count(figure => figure.role is :tab(_)) / 2
  calls = made.draft.network.calls.size.with_noun("call", "calls")
  references = figures.count(figure => figure.role is :reference(_)).with_noun("repeat", "repeats")
  "{services} on {pages}, with {cut_count} of {calls} cut and {references}"
}

fn save_atlas(options: Options, files: [book.File], kept: Record) {
  folder.save(options.out.path(), files, kept, options.update) catch e {
    fail Failure.write_failed(match e {
      InTheWay(file) =>
        "the folder has a {file.name} that isn't an atlas's; move it, or choose another --out"
      io.Error(reason) => "the atlas is incomplete: {reason}"
    })
  }
}

fn start_afresh(options: Options) {
  settings = options.settings(defaults)
  input = read_input(options.file)
  made = make_atlas(input.network, settings)
  editions = Editions.first(made, input.contacts)
  files = Book.new(made, input.contacts, editions).files()
  save_atlas(options, files, Record.new(made, settings, editions))
  Console.print(summary(made))
}

fn join_or_none(items: [Text]) -> Text {
  if items.is_empty() { "none" } else { items.join(", ") }
}

fn report_update(done: Update) {
  Console.print(summary(done.atlas))
  Console.print("pages to reprint: {join_or_none(done.pages_to_reprint.map(page => "{page + 1}"))}")
  Console.print("services moved: {join_or_none(done.moved)}")
  if done.has_new_code and done.pages_to_reprint.is_empty() {
    what = if done.has_new_contacts {
      "the index's contacts have"
    } else {
      "the overview or the index has"
    }

    io.print_error("atlas: {what} changed, so print {book.reprint_name}")
  }
}

fn bring_up_to_date(options: Options) {
  out = options.out.path()
  saved = read_record(options)
  input = read_input(options.file)
  var done = make_update(input, saved)
  older_records.renew_guides_if_in_doubt(edit done, saved, input.contacts, out)
  if folder.has_other_atlas(out, saved.editions, done.editions) {
    fail no_atlas("{record.file_name} is from another atlas than the folder's sheets")
  }

  kept = Record.new(done.atlas, saved.settings, done.editions)
  save_atlas(options, done.files(input.contacts), kept)
  report_update(done)
}

fn run(options: Options) {
  if options.update { bring_up_to_date(options) } else { start_afresh(options) }
}

fn report_error(exit_code: u8, message: Str) -> u8 {
  io.report(exit_code, "atlas: {system.unquoted_line(message)}")
}

pub fn main() -> u8 {
  // No file is changed until there's a whole atlas, so a refusal leaves the folder as it was.
  claim never uses files except [files.read, folder.save]
  claim before folder.save(_, _, _, _) { make_atlas returned _ or make_update returned _ }

  options = cli.read<Options>("atlas") catch e { return cli.report(e) }
  run(options) catch failure {
    return match failure {
      :bad_network(message) | :does_not_fit(message) => report_error(1, message)
      :read_failed(message) | :cannot_update(message) => report_error(2, message)
      :write_failed(message) => report_error(3, message)
    }
  }

  0
}
