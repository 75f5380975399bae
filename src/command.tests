// Helpers for the tests that run the real command on a simulated machine, with its atlas in `out`.
import server/scenarios {
  CommandResult, main_host, read_file, read_file_bytes, run_command, write_file,
}
import ./folder
import ./main
import ./record
import ./samples { pair }

// The machine starts with a small network in the file `in`.
pub fn with_tool(scene: fn()) {
  scenarios.run(main.main, autostart: false, files: [("in", pair)], scene)
}

pub const small_atlas: List<Text> = ["out/overview-1.svg", "out/page-1.svg", "out/index-1.svg"]

pub fn saved(path: Str) -> Text { read_file(path) else panic("{path} wasn't saved") }

pub fn all_files() -> Map<Text, List<u8>> { main_host().edit_disk(disk => disk.files) }

pub fn names_in(folder: Str) -> Set<Text> {
  Set.of(all_files().keys().filter_map(path => Text(try path.strip_prefix("{folder}/"))))
}

pub fn remove_file(path: Str) {
  main_host().edit_disk(disk => { _ = disk.files.swap_remove(path) })
}

// The sheets that a page for printing has, in order.
pub fn printed_by(page: Str) -> List<Text> {
  saved("out/{page}")
    .lines()
    .filter_map(line => Text(try line.strip_prefix("<img src='./")?.cut('\'').0))
}

pub fn saved_sheets() -> Map<Text, Text> {
  Map.of(printed_by("print.html"), name => (name, saved("out/{name}")))
}

// Makes the folder's record like one from before it described the overview, the index and the
// groups.
pub fn age_record() {
  var kept = record.parse(saved("out/atlas-record.txt"))
  kept.editions.guides = none
  for edit home in kept.homes { home.unit = none }
  write_file("out/atlas-record.txt", kept.contents())
}

pub fn update_with(input: Str, options: Str = "") -> CommandResult {
  run_command("- --out out --update {options}", input)
}

// Expects this report, and that swapping the reprinted sheets into the old ones gives the new ones.
pub fn expect_update(input: Str, summary: Str, pages: [Int], moved: Str = "none") {
  before = all_files()
  expect update_with(input) == CommandResult {
    stdout: "{summary}\npages to reprint: {pages.map(page => "{page}").join(", ")}\n"
      + "services moved: {moved}\n",
  }

  changed = printed_by("print.html")
    .filter(name => { before.get("out/{name}") != read_file_bytes("out/{name}") })

  expect changed == printed_by("reprint.html")
  expect changed == ["overview-1.svg"] + pages.map(page => "page-{page}.svg") + ["index-1.svg"]
}

// After an update, the sheets are just what the program would draw now. Those that have changed
// have a new code, and the user is told to reprint them. Doing it again changes nothing.
pub fn check_reprints(input: Str) {
  (before, old_code) = (saved_sheets(), folder.edition_of_print_page(saved("out/print.html")))
  result = update_with(input)
  after = saved_sheets()
  changed = after.keys().filter(name => before.get(name) != after[name])
  expect result.exit_code == 0
  expect result.stderr.contains("print reprint.html")
    == (result.stdout.contains("reprint: none") and not changed.is_empty())
  if not changed.is_empty() {
    expect printed_by("reprint.html") == changed
    corner = ">edition {old_code else panic("it has no code")}<"
    expect changed.all(name => not after[name].contains(corner))
  }

  for name, _ in after { remove_file("out/{name}") }
  again = update_with(input)
  expect again.stdout.contains("reprint: none") and again.stderr == "" and saved_sheets() == after
}
