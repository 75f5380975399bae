// atlas FILE --out FOLDER
import cli
import io
import system
import ./atlas { Atlas, TooCrowded }
import ./book
import ./editions { Editions }
import ./grid { NameTooLong }
import ./network { Network }
import ./record { CallerCount, Record, Settings }
import ./repeats
import ./sheet { Paper, Sheet, TextSize, TextTooLarge }
import ./units { Units }

// Cuts a map of services and their calls into pages that can be printed.
data Options {
  file: cli.FileOrDash,          // the services and calls, or - for standard input
  out: cli.File,                 // the folder to save the atlas in
  paper: Paper = :a4,            // the size of the paper
  portrait: Bool,                // turn the paper upright
  text_size: TextSize = 8,       // the size of the smallest text
  repeat_from: CallerCount = 8,  // repeat a service that has this many callers
}

Options is cli.Cli {
  file as "FILE", out as "-o --out FOLDER", paper as "--paper", text_size as "--text-size POINTS"
}

// The ways that a run can fail. Each one holds the message for the user.
type Failure = bad_network(Text) | does_not_fit(Text) | read_failed(Text) | write_failed(Text)

// A file that no atlas made has the name of one that this atlas needs.
data InTheWay { name: Text }

fn read_network(file: cli.FileOrDash) -> Network {
  bytes = io.reader_or_stdin(file.path()).read_all() catch e { fail Failure.read_failed("{e}") }
  text = bytes.utf8() else fail Failure.bad_network("the input isn't UTF-8")
  parsed = network.parse(text) catch e {
    fail Failure.bad_network("line {e.number}: {e.problem.message()}")
  }

  if parsed.names.is_empty() { fail Failure.bad_network("there's no `services:` line") }
  parsed
}

fn describe(crowded: TooCrowded) -> Text {
  first = "\"{crowded.names[0]}\""
  if crowded.names.size == 1 { return "{first} and its calls don't fit on one page" }
  "the {crowded.names.size} services that stay together with {first} don't fit on one page"
}

fn make_atlas(services: Network, options: Options) -> Atlas {
  // The text size and the paper are those that were asked for.
  claim if succeeds { result.sheet.text_size == options.text_size }
  claim if succeeds { result.sheet.is_on(options.paper, options.portrait) }

  // So is the number that makes a service heavily used, or a caller wide.
  claim if succeeds {
    repeats.are_calls_drawn_as_allowed(result.draft, Units.of(services), options.repeat_from)
  }

  atlas.build(
    services,
    Sheet.new(options.paper, options.portrait, options.text_size),
    options.repeat_from,
  ) catch e {
    problem = match e {
      TextTooLarge(_) => "the paper is too small for text of {options.text_size} points"
      NameTooLong(_) => "a page has no room for the longest name at {options.text_size} points"
      TooCrowded(crowded) => describe(crowded)
    }

    fail Failure.does_not_fit("{problem}; try a larger --paper or a smaller --text-size")
  }
}

// A file that we aren't allowed to read is taken to be someone else's.
fn is_atlas_file(path: Path) -> Bool {
  {
    io.stat(path)?.kind is some(:file) and book.is_from_atlas(io.read(path))
  } catch io.Error { reason: :denied, .. } {
    false
  }
}

// Sheets that are left from an earlier, longer atlas are removed, or they'd be printed with this
// one.
fn save(folder: Path, files: [book.File]) {
  claim before io.remove(_, _) { last is_stale returned true }

  // Only an atlas's own files are ever removed.
  claim before io.remove(removed, _) { last is_atlas_file(removed) returned true }

  io.make_folders(folder)
  for file in files {
    path: Path = "{folder}/{file.name}"
    if io.exists(path) and not is_atlas_file(path) { fail InTheWay { name: file.name } }
  }

  for file in files { io.save("{folder}/{file.name}", file.contents) }

  for name in io.list_names(folder) {
    path: Path = "{folder}/{name}"
    if is_stale(name, files) and is_atlas_file(path) { io.remove(path) }
  }
}

fn is_stale(name: Str, files: [book.File]) -> Bool {
  // Neither a file of the user's own nor a sheet that was just saved is stale.
  claim if result {
    book.is_sheet_name(name) and every file in files { file.name != name }
  }

  book.is_sheet_name(name) and not files.any(file => file.name == name)
}

fn summary(made: Atlas) -> Text {
  figures = made.draft.plan.figures
  services = made.draft.network.names.size.with_noun("service", "services")
  pages = made.layouts.size.with_noun("page", "pages")
  cut_count = figures.count(figure => figure.role is :tab(_)) / 2
  calls = made.draft.network.calls.size.with_noun("call", "calls")
  references = figures.count(figure => figure.role is :reference(_)).with_noun("repeat", "repeats")
  "{services} on {pages}, with {cut_count} of {calls} cut and {references}"
}

fn run(options: Options) {
  made = make_atlas(read_network(options.file), options)
  settings = Settings {
    paper: options.paper,
    is_portrait: options.portrait,
    text_size: options.text_size,
    repeat_from: options.repeat_from,
  }

  // The record is saved last, so it never tells of sheets that weren't.
  editions = Editions.first(made)
  contents = Record.new(made, settings, editions).contents()
  files = book.files(made, editions) + [book.File { name: record.file_name, contents }]
  save(options.out.path(), files) catch e {
    fail Failure.write_failed(match e {
      InTheWay(file) =>
        "the folder has a {file.name} that isn't an atlas's; move it, or choose another --out"
      io.Error(reason) => "the atlas is incomplete: {reason}"
    })
  }

  Console.print(summary(made))
}

fn report_error(exit_code: u8, message: Str) -> u8 {
  io.report(exit_code, "atlas: {system.unquoted_line(message)}")
}

fn main() -> u8 {
  // No file is changed until there's a whole atlas, so a refusal leaves the folder as it was.
  claim never uses files except [files.read, save]
  claim before save(_, _) { make_atlas returned _ }

  options = cli.read<Options>("atlas") catch e { return cli.report(e) }
  run(options) catch failure {
    return match failure {
      :bad_network(message) | :does_not_fit(message) => report_error(1, message)
      :read_failed(message) => report_error(2, message)
      :write_failed(message) => report_error(3, message)
    }
  }

  0
}
