// What a run keeps, replaces, renames and removes in its folder.
import server/scenarios { CommandResult, main_host, read_file, run_command, write_file }
import ./command {
  age_record, all_files, names_in, printed_by, remove_file, saved, small_atlas, update_with,
  with_tool,
}
import ./samples { group, pair, team, trio }

table Refusal   | arguments: Str           | exit_code: Int {
  missing_file  | "absent"                 | 2
  wrong_option  | "in --paper a5"          | 2
  not_text      | "binary"                 | 1
  no_services   | "empty"                  | 1
  typo          | "typo"                   | 1
  large_text    | "in --text-size 60"      | 1
  crowded_group | "crowded --text-size 14" | 1
}

const own_names: List<Text> = [
  "overview-1.svg",
  "page-1.svg",
  "index-1.svg",
  "print.html",
  "reprint.html",
  "atlas-record.txt",
  "page-01.svg",
  "page-2.svg",
  "index-2024.svg",
  "overview-0.svg",
  "page-3.svg/notes",
]

const own_contents: List<Text> = [
  "",
  "services: web\n",
  "<svg xmlns=\"http://www.w3.org/2000/svg\">\n<text>edition 2</text>\n</svg>\n",
  "<!doctype html>\n<title>My own page</title>\n",
  "<!doctype html>\n<title>Atlas of the world</title>\n",
]

fn loners(count: Size) -> Text {
  List.filled_by(count, at => "services: s{at + 1}\n").join("")
}

// What the user makes of the files of an atlas with five pages.
const copies: List<(Text, Text)> = [
  ("index-1.svg", "index-2.svg"),
  ("index-1.svg", "index-01.svg"),
  ("overview-1.svg", "overview-0.svg"),
  ("page-5.svg", "page-6.svg"),
  ("page-5.svg", "page-005.svg"),
  ("page-1.svg", "overview-7.svg"),
  ("print.html", "page-99.svg"),
  ("atlas-record.txt", "page-98.svg"),
]

type Mishap = none_at_all | older_record | lost_record | lost_print_page | print_page_lists_a_copy

fn annotated(sheet: Str) -> Text {
  sheet.replace("</svg>", `<text y="300">MY NOTE</text></svg>`)
}

// Ways to edit a sheet by hand that leave it whole, and with its code.
fn edits_of(sheet: Str) -> List<Text> {
  [
    annotated(sheet),
    sheet + "<!-- checked -->\n",
    sheet.replace("\n", "\r\n"),
    sheet.replace(`fill="#5c626b"`, `fill="#000000"`),
    sheet.replace("</text>\n", "</text><!-- checked -->\n"),
  ]
}

// At 22 points each of these has a page to itself.
fn singles(count: Size) -> Text { "services: {samples.numbered("standalone", count)}\n" }

// Makes an atlas, edits every page, and returns those.
fn edited_pages(count: Size) -> List<Text> {
  _ = run_command("- -o out --text-size 22", singles(count))
  names = printed_by("print.html").filter(name => name.starts_with("page-"))
  expect names.size == count
  List.filled_by(count, at => {
    edits = edits_of(saved("out/{names[at]}"))
    write_file("out/{names[at]}", edits[at % edits.size])
    edits[at % edits.size]
  })
}

// The folder has just the atlas, whose first pages are these.
fn check_pages_are(pages: [Text]) {
  sheets = printed_by("print.html")
  expect names_in("out") == Set.of(sheets + ["print.html", "reprint.html", "atlas-record.txt"])
  for at, name in sheets.filter(name => name.starts_with("page-")).first_items(pages.size) {
    expect saved("out/{name}") == pages[at]
  }
}

test "a refused run leaves an earlier atlas as it was" with scenarios {
  set_time_limit(120s)
  with_tool(() => {
    write_file("binary", [0xff])
    write_file("empty", "")
    write_file("typo", "services: web, db\nweb -> bd\n")
    write_file("crowded", group(samples.numbered("s", 30)))
    write_file("large", samples.gateway(30))
    expect run_command("large -o out --text-size 14").exit_code == 0

    earlier = all_files()
    expect earlier.has("out/page-2.svg")
    for refusal in Refusal.all {
      expect run_command("{refusal.arguments} -o out").exit_code == refusal.exit_code
      expect all_files() == earlier
    }
  })
}

test "an update that's refused leaves the folder as it was" with scenarios {
  set_time_limit(120s)
  with_tool(() => {
    _ = run_command("in -o out")
    write_file("out/reprint.html", "mine")
    before = all_files()
    expect update_with(pair + "web -> bd").exit_code == 1
    expect update_with(pair + group(team("order", 99))).exit_code == 1
    expect update_with(trio).exit_code == 3
    expect all_files() == before
  })
}

test "a drawing of the user's own is kept, even if it's named like a sheet" with scenarios {
  with_tool(() => {
    write_file("out/page-404.svg", "mine")
    expect run_command("in -o out").exit_code == 0
    expect read_file("out/page-404.svg") == "mine"
  })
}

test "a file that's in the way is named" with scenarios {
  with_tool(() => {
    write_file("out/print.html", "mine")
    expect run_command("in -o out").stderr
      == "atlas: the folder has a print.html that isn't an "
        + "atlas's; move it, or choose another --out\n"
  })
}

test "no run changes a file that no atlas made, and one that's in the way stops it" with scenarios {
  set_time_limit(120s)
  (name, contents) = (each(own_names), each(own_contents))
  with_tool(() => {
    write_file("out/{name}", contents)
    earlier = all_files()
    exit_code = run_command("in -o out").exit_code
    expect read_file("out/{name}") == contents
    if name[..] is "print.html" | "atlas-record.txt" or small_atlas.has("out/{name}") {
      expect exit_code == 3 and all_files() == earlier
    } else {
      expect exit_code == 0 and small_atlas.all(path => read_file(path) is not none)
    }
  })
}

test "sheets from an earlier atlas are removed, and other files are kept" with scenarios {
  with_tool(() => {
    write_file("large", samples.gateway(100))
    expect run_command("large -o out").exit_code == 0
    expect read_file("out/page-2.svg") is not none

    write_file("out/logo.svg", "mine")
    expect run_command("in -o out").exit_code == 0
    expect read_file("out/page-2.svg") is none and read_file("out/page-1.svg") is not none
    expect read_file("out/logo.svg") == "mine"
  })
}

test "a dated copy of the index outlasts an update and a fresh run" with scenarios {
  options = each("--update", "")
  with_tool(() => {
    _ = run_command("in -o out")
    mine = saved("out/index-1.svg")
    write_file("out/index-20270109.svg", mine)
    expect run_command("in -o out {options}").exit_code == 0
    expect read_file("out/index-20270109.svg") == mine
  })
}

test "a run removes the earlier atlas's leftovers, and none of the user's copies" with scenarios {
  set_time_limit(120s)
  mishap = each(Mishap.all)
  (count, options) = each((1, ""), (120, ""), (60, "--update"), (120, "--update"))
  if mishap is :lost_record and options == "--update" { return }

  with_tool(() => {
    _ = run_command("- -o out --text-size 14", loners(60))
    mine = Map.of(copies, ((from, to)) => (to, saved("out/{from}")))
    for name, contents in mine { write_file("out/{name}", contents) }
    match mishap {
      :none_at_all => {}
      :older_record => age_record()
      :lost_record => remove_file("out/atlas-record.txt")
      :lost_print_page => remove_file("out/print.html")
      :print_page_lists_a_copy =>
        write_file("out/print.html", saved("out/print.html") + "<img src='./index-2.svg'>\n")
    }

    expect run_command("- -o out --text-size 14 {options}", loners(count)).exit_code == 0
    var needed = Set.of(printed_by("print.html") + ["print.html", "atlas-record.txt"])
    if (count, options) == (120, "--update") { needed.add("reprint.html") }
    expect names_in("out") == needed.union(Set.of(mine.keys()))
    expect mine.all((name, contents) => needed.has(name) or saved("out/{name}") == contents)
  })
}

test "a run keeps a file that the user has put under one of the earlier atlas's names"
    with scenarios {
  set_time_limit(120s)
  (from, to) = each(("other/page-1.svg", "out/page-2.svg"), ("out/print.html", "out/reprint.html"))
  with_tool(() => {
    _ = run_command("in -o other")
    _ = run_command("- -o out --text-size 14", loners(60))
    mine = saved(from)
    write_file(to, mine)
    expect run_command("in -o out").exit_code == 0 and read_file(to) == mine
  })
}

test "reprint.html outlasts an update that lists nothing, but not a fresh atlas" with scenarios {
  with_tool(() => {
    _ = run_command("in -o out")
    _ = update_with(trio)
    write_file("out/page-1.svg", saved("out/page-1.svg").replace(">db<", ">db (mine)<"))
    before = all_files()
    expect update_with(trio).exit_code == 0 and all_files() == before
    expect before.has("out/reprint.html")
    expect run_command("in -o out").exit_code == 0 and read_file("out/reprint.html") is none
  })
}

test "an update makes a sheet again if it's missing or cut short" with scenarios {
  with_tool(() => {
    _ = run_command("in -o out")
    before = all_files()
    remove_file("out/overview-1.svg")
    write_file("out/page-1.svg", saved("out/page-1.svg").trim_suffix("</svg>\n"))
    expect update_with(pair).stdout.contains("reprint: none") and all_files() == before
  })
}

test "an update that was cut off after any of its files can be run again" with scenarios {
  names = ["overview-1.svg", "page-1.svg", "index-1.svg", "print.html", "reprint.html"]
  count = each(1..=5)
  with_tool(() => {
    _ = run_command("in -o out")
    _ = run_command("in -o whole")
    report = run_command("- -o whole --update", trio)
    for name in names[..count] { write_file("out/{name}", saved("whole/{name}")) }
    expect update_with(trio) == report
    expect names.all(name => saved("out/{name}") == saved("whole/{name}"))
  })
}

test "a note on an unlisted page outlasts the update that reaches ten pages" with scenarios {
  set_time_limit(120s)
  with_tool(() => {
    expect run_command("- -o out --text-size 14", loners(60)).stdout
      == "60 services on 5 pages, with 0 of 0 calls cut and 0 repeats\n"
    mine = annotated(saved("out/page-2.svg"))
    write_file("out/page-2.svg", mine)
    expect update_with(loners(120)) == CommandResult {
      stdout: "120 services on 10 pages, with 0 of 0 calls cut and 0 repeats\n"
        + "pages to reprint: 6, 7, 8, 9, 10\nservices moved: none\n",
    }

    expect saved("out/page-02.svg") == mine and read_file("out/page-2.svg") is none
  })
}

test "an unlisted page keeps any edit, however many pages an update adds" with scenarios {
  set_time_limit(120s)
  (count, more) = each((5, 9), (9, 10), (5, 100), (12, 100))
  mishap: Mishap = each(:none_at_all, :older_record, :lost_print_page)
  with_tool(() => {
    pages = edited_pages(count)
    if mishap is :older_record { age_record() }
    if mishap is :lost_print_page { remove_file("out/print.html") }
    expect update_with(singles(more)).stdout.contains("reprint: {count + 1}")
    expect printed_by("print.html").has("page-{more}.svg")
    check_pages_are(pages)
  })
}

test "an unlisted page keeps its edit, even if an unedited copy of it has its new name"
    with scenarios {
  set_time_limit(120s)
  with_tool(() => {
    _ = run_command("- -o other --text-size 22", singles(5))
    pages = edited_pages(5)
    write_file("out/page-01.svg", saved("other/page-1.svg"))
    expect update_with(singles(10)).exit_code == 0
    check_pages_are(pages)
  })
}

test "an edit outlasts a save that fails anywhere, and the same input then finishes the update"
    with scenarios {
  set_time_limit(120s)
  with_tool(() => {
    pages = edited_pages(5)
    before = all_files()
    var changes = 0
    loop {
      main_host().edit_disk(disk => {
        disk.files = before
        disk.failing_changes = [changes]
      })

      _ = update_with(singles(10))
      if main_host().edit_disk(disk => not disk.failing_changes.is_empty()) { break }

      expect pages.all(page => all_files().any((_, contents) => contents == page.bytes))
      expect update_with(singles(10)).exit_code == 0
      check_pages_are(pages)
      changes += 1
    }

    expect changes > 10
  })
}
