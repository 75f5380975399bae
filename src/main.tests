// These tests run the real main on a simulated machine.
import server/scenarios {
  CommandResult, main_host, read_file, read_file_bytes, run_command, write_file,
}
import ./reader { Printed }
import ./samples { group, pair, shop }

fn with_tool(scene: fn()) {
  scenarios.run(main, autostart: false, files: [("in", pair)], scene)
}

test "saves the pages, and says what it made" with scenarios {
  with_tool(() => {
    expect run_command("in -o out")
      == CommandResult { stdout: "2 services on 1 page, with 0 of 1 call cut and 0 repeats\n" }
    expect read_file("out/page-1.svg") is some(page) and page.contains(">web</text>")
    expect read_file("out/index-1.svg") is some(index) and index.contains(">web</text>")
  })
}

test "sheets from an earlier atlas are removed, and other files are kept" with scenarios {
  with_tool(() => {
    write_file("large", samples.gateway(100))
    expect run_command("large -o out").exit_code == 0
    expect read_file("out/page-2.svg") is not none

    write_file("out/logo.svg", "mine")
    expect run_command("in -o out").exit_code == 0
    expect read_file("out/page-2.svg") is none and read_file("out/page-1.svg") is not none
    expect read_file("out/logo.svg") == "mine"
  })
}

test "a drawing of the user's own is kept, even if it's named like a sheet" with scenarios {
  with_tool(() => {
    write_file("out/page-404.svg", "mine")
    expect run_command("in -o out").exit_code == 0
    expect read_file("out/page-404.svg") == "mine"
  })
}

test "a file that's in the way is named" with scenarios {
  with_tool(() => {
    write_file("out/print.html", "mine")
    expect run_command("in -o out").stderr
      == "atlas: the folder has a print.html that isn't an "
        + "atlas's; move it, or choose another --out\n"
  })
}

test "the page for printing has every sheet, in order" with scenarios {
  with_tool(() => {
    _ = run_command("in -o out")
    expect read_file("out/print.html") is some(page)
      and page.lines().filter_map(line => line.strip_prefix("<img src='./")?.cut('.').0)
        == ["overview-1", "page-1", "index-1"]
  })
}

test "a record for updates is saved with the sheets" with scenarios {
  with_tool(() => {
    _ = run_command("in -o out --paper a3")
    kept = record.parse(saved("out/atlas-record.txt"))
    expect kept.settings.paper is :a3 and kept.homes.map(home => home.name) == ["web", "db"]
  })
}

const small_atlas: List<Text> = ["out/overview-1.svg", "out/page-1.svg", "out/index-1.svg"]

fn saved(path: Str) -> Text { read_file(path) else panic("{path} wasn't saved") }

fn smallest_text(sheet: Printed) -> Int? { sheet.words.map(words => words.size).min() }

test "the smallest text on each sheet has the size that was asked for" with scenarios {
  set_time_limit(120s)
  with_tool(() => {
    for points in 4..=24 {
      expect run_command("in -o out --text-size {points}").exit_code == 0
      for path in small_atlas {
        expect smallest_text(reader.read(saved(path))) == 10 * points
      }
    }
  })
}

// The sides are in tenths of a point, from the papers' standard sizes.
table Format      | options: Str                 | width: Int | height: Int {
  unstated        | ""                           | 8419       | 5953
  upright         | "--portrait"                 | 5953       | 8419
  a4              | "--paper a4"                 | 8419       | 5953
  a3              | "--paper a3"                 | 11906      | 8419
  upright_a2      | "--paper a2 --portrait"      | 11906      | 16838
  letter          | "--paper letter"             | 7920       | 6120
  upright_tabloid | "--paper tabloid --portrait" | 7920       | 12240
}

test "each sheet is printed unscaled on the chosen paper, at 8 points by default" with scenarios {
  format = each(Format.all)
  (width, height) = (F64(format.width) / 10.0, F64(format.height) / 10.0)
  (across, down) = ("{width.to_fixed(1)}pt", "{height.to_fixed(1)}pt")
  with_tool(() => {
    expect run_command("in -o out {format.options}").exit_code == 0
    expect saved("out/print.html").contains("size: {across} {down}; margin: 0")
    for path in small_atlas {
      sheet = reader.read(saved(path))
      expect saved(path).contains(" width=\"{across}\" height=\"{down}\" ")
      expect (sheet.paper.right, sheet.paper.bottom) == (format.width, format.height)
      expect smallest_text(sheet) == 80
    }
  })
}

// Returns the names in the dashed boxes of an atlas in which `log` has this many callers, besides
// itself. Its group and theirs are too large to share a page.
fn repeated_names(callers: Size, options: Str) -> List<Text> {
  (near, far) = (samples.numbered("a", 11), samples.numbered("b", 12))
  input = """
    services: log, {near}, {far}
    together: log, {near}
    together: {far}
    log, {samples.numbered("b", callers)} -> log
    """
  expect run_command("- -o out --text-size 12 {options}", input).stdout.contains("on 2 pages")
  ["out/page-1.svg", "out/page-2.svg"]
    .flat_map(path => reader.read(saved(path)).figures())
    .filter(figure => figure.kind == "reference")
    .map(figure => figure.name)
}

test "a service is repeated from exactly the number of callers that was asked for" with scenarios {
  set_time_limit(120s)
  (options, callers) = each(("", 8), ("--repeat-from 2", 2), ("--repeat-from 5", 5))
  with_tool(() => {
    expect repeated_names(callers, options) == ["log"]
    expect repeated_names(callers - 1, options).is_empty()
  })
}

test "an option that's out of range is refused" with scenarios {
  options = each("--repeat-from 0", "--text-size 7.5", "--paper a5")
  with_tool(() => { expect run_command("in -o out {options}").exit_code == 2 })
}

test "text that's too large is refused, and not shrunk" with scenarios {
  with_tool(() => {
    expect run_command("in -o out --text-size 60") == CommandResult {
      exit_code: 1,
      stderr: "atlas: the paper is too small for text of 60 points; "
        + "try a larger --paper or a smaller --text-size\n",
    }

    expect run_command("in -o out --text-size 3").exit_code == 2
    expect read_file("out/page-1.svg") is none
  })
}

test "a short name isn't blamed for text that's too large for the paper" with scenarios {
  with_tool(() => {
    expect not run_command("in -o out --portrait --text-size 21").stderr.contains("name")
  })
}

test "a refusal blames a name just when a shorter one would do" with scenarios {
  set_time_limit(120s)
  way_up = each("", "--portrait")
  with_tool(() => {
    for points in 16..=34 {
      options = "- -o out --text-size {points} {way_up}"
      short = run_command(options, input: "services: a")
      long = run_command(options, input: "services: {"x".repeat(2000)}")
      expect long.exit_code == 1 and not short.stderr.contains("name")
      expect long.stderr.contains("the longest name") == (short.exit_code == 0)
    }
  })
}

test "a folder that can't be written is reported" with scenarios {
  with_tool(() => { expect run_command("in -o in/out").exit_code == 3 })
}

test "input that's missing or wrong is refused" with scenarios {
  with_tool(() => {
    expect run_command("x -o out")
      == CommandResult { exit_code: 2, stderr: "atlas: \"x\": no such file or folder\n" }
    expect run_command("- -o out", input: "")
      == CommandResult { exit_code: 1, stderr: "atlas: there's no `services:` line\n" }
    expect run_command("- -o out", input: "services: a\na -> b") == CommandResult {
      exit_code: 1,
      stderr: "atlas: line 2: \"b\" isn't on any `services:` line\n",
    }
  })
}

fn all_files() -> Map<Text, List<u8>> { main_host().edit_disk(disk => disk.files) }

table Refusal   | arguments: Str           | exit_code: Int {
  missing_file  | "absent"                 | 2
  wrong_option  | "in --paper a5"          | 2
  not_text      | "binary"                 | 1
  no_services   | "empty"                  | 1
  typo          | "typo"                   | 1
  large_text    | "in --text-size 60"      | 1
  crowded_group | "crowded --text-size 14" | 1
}

test "a refused run leaves an earlier atlas as it was" with scenarios {
  set_time_limit(120s)
  with_tool(() => {
    write_file("binary", [0xff])
    write_file("empty", "")
    write_file("typo", "services: web, db\nweb -> bd\n")
    write_file("crowded", group(samples.numbered("s", 30)))
    write_file("large", samples.gateway(30))
    expect run_command("large -o out --text-size 14").exit_code == 0

    earlier = all_files()
    expect earlier.has("out/page-2.svg")
    for refusal in Refusal.all {
      expect run_command("{refusal.arguments} -o out").exit_code == refusal.exit_code
      expect all_files() == earlier
    }
  })
}

const own_names: List<Text> = [
  "overview-1.svg",
  "page-1.svg",
  "index-1.svg",
  "print.html",
  "reprint.html",
  "atlas-record.txt",
  "page-01.svg",
  "page-2.svg",
  "index-2024.svg",
  "overview-0.svg",
  "page-3.svg/notes",
]

const own_contents: List<Text> = [
  "",
  "services: web\n",
  "<svg xmlns=\"http://www.w3.org/2000/svg\">\n<text>edition 2</text>\n</svg>\n",
  "<!doctype html>\n<title>Atlas of the world</title>\n",
]

test "no run changes a file that no atlas made, and one that's in the way stops it" with scenarios {
  set_time_limit(120s)
  (name, contents) = (each(own_names), each(own_contents))
  with_tool(() => {
    write_file("out/{name}", contents)
    earlier = all_files()
    exit_code = run_command("in -o out").exit_code
    expect read_file("out/{name}") == contents
    if name[..] is "print.html" | "atlas-record.txt" or small_atlas.has("out/{name}") {
      expect exit_code == 3 and all_files() == earlier
    } else {
      expect exit_code == 0 and small_atlas.all(path => read_file(path) is not none)
    }
  })
}

// The first `count` of the names that end in 01, 02 and so on.
fn team(prefix: Str, count: Size) -> Text {
  List.filled_by(count, at => "{prefix}service{(at + 1).zero_pad(2)}").join(", ")
}

// What's printed for these calls among two groups that are too large to share a page.
fn summary_for(calls: Str, options: Str = "") -> Text {
  input = group(team("order", 30)) + group(team("stock", 30)) + calls
  run_command("- --out atlas {options}", input).stdout
}

test "a service that calls 16 others is repeated, and its calls aren't cut" with scenarios {
  set_time_limit(120s)
  with_tool(() => {
    expect summary_for("orderservice01 -> {team("stock", 16)}")
      == "60 services on 2 pages, with 0 of 16 calls cut and 1 repeat\n"
  })
}

test "a call to itself, or one that's listed twice, doesn't make a caller wide" with scenarios {
  set_time_limit(120s)
  with_tool(() => {
    expect summary_for("orderservice01 -> {team("stock", 15)}, orderservice01, stockservice01")
      == "60 services on 2 pages, with 15 of 16 calls cut and 0 repeats\n"
  })
}

test "a larger --repeat-from asks for more callees, however large it is" with scenarios {
  set_time_limit(120s)
  repeat_from = each(9, Int.max_value())
  with_tool(() => {
    expect summary_for("orderservice01 -> {team("stock", 16)}", "--repeat-from {repeat_from}")
      == "60 services on 2 pages, with 16 of 16 calls cut and 0 repeats\n"
  })
}

test "callees on a wide caller's own page count, and a call to it is still cut" with scenarios {
  set_time_limit(120s)
  near = team("order", 16).trim_prefix("orderservice01, ") + ", stockservice01"
  with_tool(() => {
    expect summary_for("orderservice01 -> {near}\nstockservice02 -> orderservice01")
      == "60 services on 2 pages, with 1 of 17 calls cut and 1 repeat\n"
  })
}

test "a wide caller's call to a heavily used service goes to that one's repeat" with scenarios {
  set_time_limit(120s)
  calls = "orderservice01 -> {team("stock", 4)}\nstockservice02 -> stockservice01"
  with_tool(() => {
    expect summary_for(calls, "--repeat-from 2")
      == "60 services on 2 pages, with 0 of 5 calls cut and 2 repeats\n"
  })
}

test "a wide caller whose callees are all on its page isn't repeated" with scenarios {
  set_time_limit(120s)
  all = team("order", 20)
  input = group(all) + "orderservice01 -> {all.trim_prefix("orderservice01, ")}"
  with_tool(() => {
    expect run_command("- --out atlas", input).stdout
      == "20 services on 1 page, with 0 of 19 calls cut and 0 repeats\n"
  })
}

test "a long name doesn't crowd out a group on another page" with scenarios {
  set_time_limit(120s)
  input = group(team("order", 45))
    + group("{team("stock", 12)}, {samples.function_name}")
    + "{samples.function_name} -> {team("stock", 2)}\nstockservice03 -> orderservice01\n"
  with_tool(() => {
    expect run_command("- --out atlas", input)
      == CommandResult { stdout: "58 services on 2 pages, with 1 of 3 calls cut and 0 repeats\n" }
  })
}

test "a name that fits on no page is refused" with scenarios {
  set_time_limit(120s)
  with_tool(() => {
    result = run_command("- --out atlas", input: "services: web, {"x".repeat(9000)}\n")
    expect result.exit_code == 1 and result.stdout == "" and result.stderr.contains("longest")
  })
}

fn update_with(input: Str, options: Str = "") -> CommandResult {
  run_command("- --out out --update {options}", input)
}

// The sheets that a page for printing has, in order.
fn printed_by(page: Str) -> List<Text> {
  saved("out/{page}")
    .lines()
    .filter_map(line => Text(try line.strip_prefix("<img src='./")?.cut('\'').0))
}

// Expects this report, and that swapping the reprinted sheets into the old ones gives the new ones.
fn expect_update(input: Str, summary: Str, pages: [Int], moved: Str = "none") {
  before = all_files()
  expect update_with(input) == CommandResult {
    stdout: "{summary}\npages to reprint: {listed(pages.map(page => "{page}"))}\n"
      + "services moved: {moved}\n",
  }

  changed = printed_by("print.html")
    .filter(name => { before.get("out/{name}") != read_file_bytes("out/{name}") })

  expect changed == printed_by("reprint.html")
  expect changed == ["overview-1.svg"] + pages.map(page => "page-{page}.svg") + ["index-1.svg"]
}

test "updates follow updates, and each lists what it changed" with scenarios {
  set_time_limit(120s)
  (order, stock) = (group(team("order", 30)), group(team("stock", 30)))
  (audit, depot) = (group(team("audit", 30)), group(team("depot", 30)))
  call = "stockservice02 -> auditservice02\n"
  first = order + stock + audit + "orderservice01 -> stockservice01\n" + call
  with_tool(() => {
    summary = "90 services on 3 pages, with 2 of 2 calls cut and 0 repeats\n"
    expect run_command("- --out out --repeat-from 2", first).stdout == summary

    before = all_files()
    expect update_with(first.lines().reversed().join("\n"), "--repeat-from 2 --paper a4").stdout
      == "{summary}pages to reprint: none\nservices moved: none\n"
    expect all_files() == before

    expect_update(
      order + stock + audit + call,
      "90 services on 3 pages, with 1 of 1 call cut and 0 repeats",
      [1, 2],
    )

    calls = "orderservice03 -> giftwrap\n{call}"
    grown = depot + group("{team("order", 30)}, giftwrap") + stock + audit + calls
    expect_update(grown, "121 services on 4 pages, with 1 of 2 calls cut and 0 repeats", [2, 4])

    second = "depotservice01 -> auditservice02\n"
    expect_update(grown + second, "121 services on 4 pages, with 0 of 3 calls cut and 2 repeats", [
      1, 3, 4,
    ])

    last = group("{team("order", 30)}, giftwrap, stockservice02") + audit + depot + calls + second
    expect_update(
      last,
      "92 services on 4 pages, with 0 of 3 calls cut and 2 repeats",
      [1, 2],
      "stockservice02",
    )
    expect saved("out/page-1.svg").contains(">This page is empty.<")

    refused = update_with(last, "--text-size 10")
    expect refused.exit_code == 2
      and refused.stdout == ""
      and refused.stderr.contains("--text-size")
  })
}

const trio = "services: web, db, cache\nweb -> db, cache\n"

test "an update inherits the options, and refuses any that differs" with scenarios {
  (given, other) = each(
    ("--paper a3", "--paper a4"),
    ("--text-size 9", "--text-size 8"),
    ("--repeat-from 3", "--repeat-from 8"),
    ("", "--portrait"),
  )
  with_tool(() => {
    _ = run_command("in -o out {given}")
    before = all_files()
    refused = update_with(trio, other)
    expect refused.exit_code == 2 and refused.stderr.contains(other.cut(' ').0)
    expect update_with(pair).exit_code == 0 and update_with(pair, given).exit_code == 0
    expect all_files() == before
  })
}

fn remove_file(path: Str) {
  main_host().edit_disk(disk => { _ = disk.files.swap_remove(path) })
}

test "without an atlas and its own record, there's nothing to update" with scenarios {
  why = each("has none", "predates", "is damaged", "another atlas")
  with_tool(() => {
    if why != "has none" { _ = run_command("in -o out") }
    if why == "predates" { remove_file("out/atlas-record.txt") }
    if why == "is damaged" {
      write_file("out/atlas-record.txt", saved("out/atlas-record.txt").replace("web", "wet"))
    }

    if why == "another atlas" {
      _ = run_command("in -o other --paper a3")
      write_file("out/atlas-record.txt", saved("other/atlas-record.txt"))
    }

    before = all_files()
    refused = update_with(pair)
    expect refused.exit_code == 2 and refused.stdout == "" and all_files() == before
    expect refused.stderr.starts_with("atlas: no atlas to update: ")
      and refused.stderr.contains(why)
    expect run_command("in -o out").exit_code == 0 and update_with(trio).exit_code == 0
  })
}

test "an update that's refused leaves the folder as it was" with scenarios {
  set_time_limit(120s)
  with_tool(() => {
    _ = run_command("in -o out")
    write_file("out/reprint.html", "mine")
    before = all_files()
    expect update_with(pair + "web -> bd").exit_code == 1
    expect update_with(pair + group(team("order", 99))).exit_code == 1
    expect update_with(trio).exit_code == 3
    expect all_files() == before
  })
}

test "reprint.html outlasts an update that lists nothing, but not a fresh atlas" with scenarios {
  with_tool(() => {
    _ = run_command("in -o out")
    _ = update_with(trio)
    write_file("out/page-1.svg", saved("out/page-1.svg").replace(">db<", ">db (mine)<"))
    before = all_files()
    expect update_with(trio).exit_code == 0 and all_files() == before
    expect before.has("out/reprint.html")
    expect run_command("in -o out").exit_code == 0 and read_file("out/reprint.html") is none
  })
}

test "an update makes a sheet again if it's missing or cut short" with scenarios {
  with_tool(() => {
    _ = run_command("in -o out")
    before = all_files()
    remove_file("out/overview-1.svg")
    write_file("out/page-1.svg", saved("out/page-1.svg").trim_suffix("</svg>\n"))
    expect update_with(pair).stdout.contains("reprint: none") and all_files() == before
  })
}

test "an update that was cut off after any of its files can be run again" with scenarios {
  names = ["overview-1.svg", "page-1.svg", "index-1.svg", "print.html", "reprint.html"]
  count = each(1..=5)
  with_tool(() => {
    _ = run_command("in -o out")
    _ = run_command("in -o whole")
    report = run_command("- -o whole --update", trio)
    for name in names[..count] { write_file("out/{name}", saved("whole/{name}")) }
    expect update_with(trio) == report
    expect names.all(name => saved("out/{name}") == saved("whole/{name}"))
  })
}

test "a wrong contact line is refused, with its number and any service at fault" with scenarios {
  (input, message) = each(
    (
      "{pair}contact: web, ledger -> Finance on-call\n",
      "line 3: \"ledger\" isn't on any `services:` line",
    ),
    (
      "services: web, orders-db\ncontact: web, orders-db -> Web on-call\nweb -> orders-db\n"
        + "contact: orders-db -> Storage on-call\n",
      "line 4: the service \"orders-db\" already has a different contact",
    ),
    ("services: web, db\ncontact: db ->   \nweb -> db\n", "line 2: the contact is missing"),
    (
      "{pair}contact: db, Storage on-call\n",
      "line 3: expected `contact: services -> whom to ring`",
    ),
    ("{pair}contact: -> Storage on-call\n", "line 3: a name is missing"),
  )
  with_tool(() => {
    before = all_files()
    expect run_command("- --out atlas", input)
      == CommandResult { exit_code: 1, stderr: "atlas: {message}\n" }
    expect all_files() == before
  })
}

const payments = "services: web, payment-api, payment-db\nweb -> payment-api\n"
  + "payment-api -> payment-db\ncontact: payment-api, payment-db -> Payments on-call, ext. 4411\n"

const on_call = "Paymentson-call,ext.4411"

// Each name in the saved index that has a contact, and that contact without its spaces.
fn saved_contacts() -> List<(Text, Text)> {
  sheets = printed_by("print.html").filter(name => name.starts_with("index"))
  reader.index_contacts(sheets.map(name => reader.read(saved("out/{name}"))))
    .map((name, contact) => (name, contact))
}

test "contacts are in the index, and not in the summary" with scenarios {
  desk = "R&D<desk>:#crm-help,then->web"
  odd = """
    contact: contact-api -> R&D <desk>: #crm-help, then -> web
    services: web, contact-api, contact
    web -> contact-api
    contact -> web
    contact: contact,  contact-api ->   R&D <desk>:  #crm-help, then -> web
    """
  summary = CommandResult { stdout: "3 services on 1 page, with 0 of 2 calls cut and 0 repeats\n" }
  with_tool(() => {
    expect run_command("- --out out", payments) == summary
    expect saved_contacts() == [("payment-api", on_call), ("payment-db", on_call)]
    expect run_command("- --out out", odd) == summary
    expect saved_contacts() == [("contact", desk), ("contact-api", desk)]
  })
}

test "a long contact is printed whole" with scenarios {
  long = List.filled_by(12, at => "If nobody answers, ring extension {4400 + at}. ").join("")
    + "wiki/{"storage-runbook/".repeat(8)}"
  with_tool(() => {
    expect run_command("- --out out --portrait --text-size 12", "{pair}contact: db -> {long}\n")
      == CommandResult { stdout: "2 services on 1 page, with 0 of 1 call cut and 0 repeats\n" }
    expect saved_contacts() == [("db", long.replace(" ", ""))]
  })
}

test "an update gives a new service its contact" with scenarios {
  added = "services: refunds\nrefunds -> payment-api\ncontact: refunds -> Returns desk, ext. 4420\n"
  with_tool(() => {
    _ = run_command("- --out out", payments)
    expect_update(payments + added, "4 services on 1 page, with 0 of 3 calls cut and 0 repeats", [
      1,
    ])
    expect saved_contacts()
      == [("payment-api", on_call), ("payment-db", on_call), ("refunds", "Returnsdesk,ext.4420")]
  })
}

test "an update of just the contacts reprints the overview and the index" with scenarios {
  report = "2 services on 1 page, with 0 of 1 call cut and 0 repeats\n"
    + "pages to reprint: none\nservices moved: none\n"
  note = "atlas: the index's contacts have changed, so print reprint.html\n"
  steps: List<List<(Text, Text)>> = [[("db", "4411")], [("db", "4412")], [("web", "4412")], []]
  with_tool(() => {
    _ = run_command("in -o out")
    page = saved("out/page-1.svg")
    for given in steps {
      input = pair + given.map(((name, contact)) => "contact: {name} -> {contact}\n").join("")
      expect update_with(input) == CommandResult { stdout: report, stderr: note }
      expect saved_contacts() == given and saved("out/page-1.svg") == page
      expect printed_by("reprint.html") == ["overview-1.svg", "index-1.svg"]
      code = book.edition_of_print_page(saved("out/reprint.html")) else panic("it has no code")
      expect printed_by("reprint.html")
        .all(name => saved("out/{name}").contains(">edition {code}<"))

      before = all_files()
      expect update_with(input) == CommandResult { stdout: report } and all_files() == before
    }
  })
}

test "an index sheet goes when the contact that needed it does" with scenarios {
  with_tool(() => {
    _ = run_command("- -o out --text-size 20", "{pair}contact: db -> {"Ring 4411. ".repeat(100)}")
    expect read_file("out/index-2.svg") is not none
    expect update_with(pair).exit_code == 0 and saved_contacts().is_empty()
    expect read_file("out/index-2.svg") is none
  })
}

fn titled(version: Str) -> Text {
  "title: Northwind Shop, production services in Europe, {version}\nservices: a\n"
}

test "a change to the end of the title, which only the index shows, reprints it" with scenarios {
  summary = "1 service on 1 page, with 0 of 0 calls cut and 0 repeats\n"
  with_tool(() => {
    expect run_command("- -o out --portrait --text-size 14", titled("v1")).stdout == summary
    result = update_with(titled("v2"))
    expect result.stdout == "{summary}pages to reprint: none\nservices moved: none\n"
    expect saved("out/index-1.svg").contains("Europe, v2<")
    expect result.exit_code == 0 and result.stderr.contains("print reprint.html")
  })
}

fn saved_sheets() -> Map<Text, Text> {
  Map.of(printed_by("print.html"), name => (name, saved("out/{name}")))
}

// After an update, the sheets are just what the program would draw now. Those that have changed
// have a new code, and the user is told to reprint them. Doing it again changes nothing.
fn check_reprints(input: Str) {
  (before, old_code) = (saved_sheets(), book.edition_of_print_page(saved("out/print.html")))
  result = update_with(input)
  after = saved_sheets()
  changed = after.keys().filter(name => before.get(name) != after[name])
  expect result.exit_code == 0
  expect result.stderr.contains("print reprint.html")
    == (result.stdout.contains("reprint: none") and not changed.is_empty())
  if not changed.is_empty() {
    expect printed_by("reprint.html") == changed
    corner = ">edition {old_code else panic("it has no code")}<"
    expect changed.all(name => not after[name].contains(corner))
  }

  for name, _ in after { remove_file("out/{name}") }
  again = update_with(input)
  expect again.stdout.contains("reprint: none") and again.stderr == "" and saved_sheets() == after
}

test "an update reprints whichever sheets show a change to the title, wherever it is"
    with scenarios {
  set_time_limit(120s)

  // With a hundred services, the index has two sheets and so a longer heading.
  services = "services: {samples.numbered("s", each(1, 100))}\n"
  with_tool(() => {
    var title = "x".repeat(60)
    _ = run_command("- -o out --portrait --text-size 14", "title: {title}\n{services}")
    for at in reverse 42..53 {
      title = title[..at] + "y" + title[at + 1..]
      check_reprints("title: {title}\n{services}")
    }
  })
}

test "an update reprints the sheets that show a new name, even if a page's wrapping hides it"
    with scenarios {
  set_time_limit(120s)
  words = ["order", "history", "archive", "export", "service"]
  at = each(1..5)
  with_tool(() => {
    _ = run_command("- -o out --text-size 16", "services: a, b, c, {words.join("-")}")
    check_reprints("services: a, b, c, {words[..at].join("-")}- {words[at..].join("-")}")
  })
}

// Makes the folder's record like one from before it described the overview, the index and the
// groups.
fn age_record() {
  var kept = record.parse(saved("out/atlas-record.txt"))
  kept.editions.guides = none
  for edit home in kept.homes { home.unit = none }
  write_file("out/atlas-record.txt", kept.contents())
}

test "with an older record, the index is reprinted just if it changes" with scenarios {
  set_time_limit(120s)
  names = "services: a, b, c, order-history-archive-export-service"
  (first, options, second) = each<(Text, Text, Text)>(
    (titled("v1"), "--portrait --text-size 14", titled("v2")),
    (names, "--text-size 16", names.replace("history-", "history- ")),
  )
  with_tool(() => {
    _ = run_command("- -o out {options}", first)
    age_record()
    write_file("out/index-1.svg", saved("out/index-1.svg").replace(">a<", ">a (mine)<"))
    before = saved_sheets()
    expect update_with(first).stderr == "" and saved_sheets() == before
    expect read_file("out/reprint.html") is none

    check_reprints(second)
    expect read_file("out/reprint.html") is not none
  })
}

test "with an older record, a lost sheet gets a new code just if it may have differed"
    with scenarios {
  set_time_limit(120s)
  (input, lost, may_differ) = each<(Text, Text, Bool)>(
    (titled("v1"), "index-1.svg", true),
    (titled("v1"), "overview-1.svg", false),
    (samples.chain(12), "index-1.svg", false),
    (samples.chain(12), "overview-1.svg", true),
  )
  with_tool(() => {
    _ = run_command("- -o out --portrait --text-size 14", input)
    age_record()
    before = saved("out/{lost}")
    remove_file("out/{lost}")
    result = update_with(input)
    expect result.stdout.contains("reprint: none")
    expect result.stderr.contains("print reprint.html") == may_differ
    expect (saved("out/{lost}") != before) == may_differ
  })
}

test "a dated copy of the index outlasts an update and a fresh run" with scenarios {
  options = each("--update", "")
  with_tool(() => {
    _ = run_command("in -o out")
    mine = saved("out/index-1.svg")
    write_file("out/index-20270109.svg", mine)
    expect run_command("in -o out {options}").exit_code == 0
    expect read_file("out/index-20270109.svg") == mine
  })
}

fn loners(count: Size) -> Text {
  List.filled_by(count, at => "services: s{at + 1}\n").join("")
}

fn names_in(folder: Str) -> Set<Text> {
  Set.of(all_files().keys().filter_map(path => Text(try path.strip_prefix("{folder}/"))))
}

// What the user makes of the files of an atlas with five pages.
const copies: List<(Text, Text)> = [
  ("index-1.svg", "index-2.svg"),
  ("index-1.svg", "index-01.svg"),
  ("overview-1.svg", "overview-0.svg"),
  ("page-5.svg", "page-6.svg"),
  ("page-5.svg", "page-005.svg"),
  ("page-1.svg", "overview-7.svg"),
  ("print.html", "page-99.svg"),
  ("atlas-record.txt", "page-98.svg"),
]

type Mishap = none_at_all | older_record | lost_record | lost_print_page | print_page_lists_a_copy

test "a run removes the earlier atlas's leftovers, and none of the user's copies" with scenarios {
  set_time_limit(120s)
  mishap = each(Mishap.all)
  (count, options) = each((1, ""), (120, ""), (60, "--update"), (120, "--update"))
  if mishap is :lost_record and options == "--update" { return }

  with_tool(() => {
    _ = run_command("- -o out --text-size 14", loners(60))
    mine = Map.of(copies, ((from, to)) => (to, saved("out/{from}")))
    for name, contents in mine { write_file("out/{name}", contents) }
    match mishap {
      :none_at_all => {}
      :older_record => age_record()
      :lost_record => remove_file("out/atlas-record.txt")
      :lost_print_page => remove_file("out/print.html")
      :print_page_lists_a_copy =>
        write_file("out/print.html", saved("out/print.html") + "<img src='./index-2.svg'>\n")
    }

    expect run_command("- -o out --text-size 14 {options}", loners(count)).exit_code == 0
    var needed = Set.of(printed_by("print.html") + ["print.html", "atlas-record.txt"])
    if (count, options) == (120, "--update") { needed.add("reprint.html") }
    expect names_in("out") == needed.union(Set.of(mine.keys()))
    expect mine.all((name, contents) => needed.has(name) or saved("out/{name}") == contents)
  })
}

test "a run keeps a file that the user has put under one of the earlier atlas's names"
    with scenarios {
  set_time_limit(120s)
  (from, to) = each(("other/page-1.svg", "out/page-2.svg"), ("out/print.html", "out/reprint.html"))
  with_tool(() => {
    _ = run_command("in -o other")
    _ = run_command("- -o out --text-size 14", loners(60))
    mine = saved(from)
    write_file(to, mine)
    expect run_command("in -o out").exit_code == 0 and read_file(to) == mine
  })
}

fn annotated(sheet: Str) -> Text {
  sheet.replace("</svg>", `<text y="300">MY NOTE</text></svg>`)
}

test "a note on an unlisted page outlasts the update that reaches ten pages" with scenarios {
  set_time_limit(120s)
  with_tool(() => {
    expect run_command("- -o out --text-size 14", loners(60)).stdout
      == "60 services on 5 pages, with 0 of 0 calls cut and 0 repeats\n"
    mine = annotated(saved("out/page-2.svg"))
    write_file("out/page-2.svg", mine)
    expect update_with(loners(120)) == CommandResult {
      stdout: "120 services on 10 pages, with 0 of 0 calls cut and 0 repeats\n"
        + "pages to reprint: 6, 7, 8, 9, 10\nservices moved: none\n",
    }

    expect saved("out/page-02.svg") == mine and read_file("out/page-2.svg") is none
  })
}

// Ways to edit a sheet by hand that leave it whole, and with its code.
fn edits_of(sheet: Str) -> List<Text> {
  [
    annotated(sheet),
    sheet + "<!-- checked -->\n",
    sheet.replace("\n", "\r\n"),
    sheet.replace(`fill="#5c626b"`, `fill="#000000"`),
    sheet.replace("</text>\n", "</text><!-- checked -->\n"),
  ]
}

// At 22 points each of these has a page to itself.
fn singles(count: Size) -> Text { "services: {samples.numbered("standalone", count)}\n" }

// Makes an atlas, edits every page, and returns those.
fn edited_pages(count: Size) -> List<Text> {
  _ = run_command("- -o out --text-size 22", singles(count))
  names = printed_by("print.html").filter(name => name.starts_with("page-"))
  expect names.size == count
  List.filled_by(count, at => {
    edits = edits_of(saved("out/{names[at]}"))
    write_file("out/{names[at]}", edits[at % edits.size])
    edits[at % edits.size]
  })
}

// The folder has just the atlas, whose first pages are these.
fn check_pages_are(pages: [Text]) {
  sheets = printed_by("print.html")
  expect names_in("out") == Set.of(sheets + ["print.html", "reprint.html", "atlas-record.txt"])
  for at, name in sheets.filter(name => name.starts_with("page-")).first_items(pages.size) {
    expect saved("out/{name}") == pages[at]
  }
}

test "an unlisted page keeps any edit, however many pages an update adds" with scenarios {
  set_time_limit(120s)
  (count, more) = each((5, 9), (9, 10), (5, 100), (12, 100))
  mishap: Mishap = each(:none_at_all, :older_record, :lost_print_page)
  with_tool(() => {
    pages = edited_pages(count)
    if mishap is :older_record { age_record() }
    if mishap is :lost_print_page { remove_file("out/print.html") }
    expect update_with(singles(more)).stdout.contains("reprint: {count + 1}")
    expect printed_by("print.html").has("page-{more}.svg")
    check_pages_are(pages)
  })
}

test "an unlisted page keeps its edit, even if an unedited copy of it has its new name"
    with scenarios {
  set_time_limit(120s)
  with_tool(() => {
    _ = run_command("- -o other --text-size 22", singles(5))
    pages = edited_pages(5)
    write_file("out/page-01.svg", saved("other/page-1.svg"))
    expect update_with(singles(10)).exit_code == 0
    check_pages_are(pages)
  })
}

test "an edit outlasts a save that fails anywhere, and the same input then finishes the update"
    with scenarios {
  set_time_limit(120s)
  with_tool(() => {
    pages = edited_pages(5)
    before = all_files()
    var changes = 0
    loop {
      main_host().edit_disk(disk => {
        disk.files = before
        disk.failing_changes = [changes]
      })

      _ = update_with(singles(10))
      if main_host().edit_disk(disk => not disk.failing_changes.is_empty()) { break }

      expect pages.all(page => all_files().any((_, contents) => contents == page.bytes))
      expect update_with(singles(10)).exit_code == 0
      check_pages_are(pages)
      changes += 1
    }

    expect changes > 10
  })
}

test "at 21 points, an update with the same network lists no page" with scenarios {
  input = "services: a, b, c\na -> a, b\nb -> a, b, c\nc -> b, c\n"
  reordered = "c -> c, b\nb -> c, b, a\na -> b, a\nservices: c, b, a\ncontact: a -> ext. 4411\n"
  summary = "3 services on 3 pages, with 0 of 7 calls cut and 2 repeats\n"
  report = "{summary}pages to reprint: none\nservices moved: none\n"
  is_older = each(false, true)
  with_tool(() => {
    expect run_command("- -o out --text-size 21", input).stdout == summary
    if is_older { age_record() }
    expect update_with(input) == CommandResult { stdout: report }

    result = update_with(reordered)
    expect result.stdout == report and result.stderr.contains("reprint.html")
  })
}

test "the example at 13 points has 77 pages, and nine sheets of overview" with scenarios {
  set_time_limit(120s)
  with_tool(() => {
    expect run_command("- -o out --text-size 13", shop).stdout
      == "169 services on 77 pages, with 138 of 325 calls cut and 96 repeats\n"
    expect printed_by("print.html").count(name => name.starts_with("overview-")) == 9
  })
}
