// The command's options, its summary and its refusals.
import server/scenarios { CommandResult, read_file, run_command, write_file }
import ./command { all_files, printed_by, remove_file, saved, small_atlas, update_with, with_tool }
import ./reader { Printed }
import ./samples { group, pair, shop, team, trio }

fn smallest_text(sheet: Printed) -> Int? { sheet.words.map(words => words.size).min() }

// The sides are in tenths of a point, from the papers' standard sizes.
table Format      | options: Str                 | width: Int | height: Int {
  unstated        | ""                           | 8419       | 5953
  upright         | "--portrait"                 | 5953       | 8419
  a4              | "--paper a4"                 | 8419       | 5953
  a3              | "--paper a3"                 | 11906      | 8419
  upright_a2      | "--paper a2 --portrait"      | 11906      | 16838
  letter          | "--paper letter"             | 7920       | 6120
  upright_tabloid | "--paper tabloid --portrait" | 7920       | 12240
}

test "saves the pages, and says what it made" with scenarios {
  with_tool(() => {
    expect run_command("in -o out")
      == CommandResult { stdout: "2 services on 1 page, with 0 of 1 call cut and 0 repeats\n" }
    expect read_file("out/page-1.svg") is some(page) and page.contains(">web</text>")
    expect read_file("out/index-1.svg") is some(index) and index.contains(">web</text>")
  })
}

test "the page for printing has every sheet, in order" with scenarios {
  with_tool(() => {
    _ = run_command("in -o out")
    expect read_file("out/print.html") is some(page)
      and page.lines().filter_map(line => line.strip_prefix("<img src='./")?.cut('.').0)
        == ["overview-1", "page-1", "index-1"]
  })
}

test "a record for updates is saved with the sheets" with scenarios {
  with_tool(() => {
    _ = run_command("in -o out --paper a3")
    kept = record.parse(saved("out/atlas-record.txt"))
    expect kept.settings.paper is :a3 and kept.homes.map(home => home.name) == ["web", "db"]
  })
}

test "the example at 13 points has 77 pages, and nine sheets of overview" with scenarios {
  set_time_limit(120s)
  with_tool(() => {
    expect run_command("- -o out --text-size 13", shop).stdout
      == "169 services on 77 pages, with 138 of 325 calls cut and 96 repeats\n"
    expect printed_by("print.html").count(name => name.starts_with("overview-")) == 9
  })
}

test "a long name doesn't crowd out a group on another page" with scenarios {
  set_time_limit(120s)
  input = group(team("order", 45))
    + group("{team("stock", 12)}, {samples.function_name}")
    + "{samples.function_name} -> {team("stock", 2)}\nstockservice03 -> orderservice01\n"
  with_tool(() => {
    expect run_command("- --out atlas", input)
      == CommandResult { stdout: "58 services on 2 pages, with 1 of 3 calls cut and 0 repeats\n" }
  })
}

test "a file from Windows is drawn, updated, and drawn again once its record is damaged"
    with scenarios {
  input = "\u{feff}# Saved on Windows\r\nservices: caf\u{e9}, Order   API, db\r\n"
    + "cafe\u{301} -> Order API\r\ncaf\u{e9} -> Order API\r\nOrder API, db -> db\r\n"
    + "together: db, Order API\r\n"
  summary = "3 services on 1 page, with 0 of 3 calls cut and 0 repeats\n"
  with_tool(() => {
    write_file("map.txt", input)
    expect run_command("map.txt --out out") == CommandResult { stdout: summary }
    expect update_with(input.replace("db", "DB"))
      == CommandResult { stdout: "{summary}pages to reprint: 1\nservices moved: none\n" }

    write_file(
      "out/atlas-record.txt",
      "Service Diagram Atlas keeps this file for --update. Checksum: 00000000\n\{}\n",
    )
    expect run_command("map.txt --out out --update") == CommandResult {
      exit_code: 2,
      stderr: "atlas: no atlas to update: atlas-record.txt is damaged\n",
    }

    expect run_command("map.txt --out out --paper letter") == CommandResult { stdout: summary }
  })
}

test "the smallest text on each sheet has the size that was asked for" with scenarios {
  set_time_limit(120s)
  with_tool(() => {
    for points in 4..=24 {
      expect run_command("in -o out --text-size {points}").exit_code == 0
      for path in small_atlas {
        expect smallest_text(reader.read(saved(path))) == 10 * points
      }
    }
  })
}

test "each sheet is printed unscaled on the chosen paper, at 8 points by default" with scenarios {
  format = each(Format.all)
  (width, height) = (F64(format.width) / 10.0, F64(format.height) / 10.0)
  (across, down) = ("{width.to_fixed(1)}pt", "{height.to_fixed(1)}pt")
  with_tool(() => {
    expect run_command("in -o out {format.options}").exit_code == 0
    expect saved("out/print.html").contains("size: {across} {down}; margin: 0")
    for path in small_atlas {
      sheet = reader.read(saved(path))
      expect saved(path).contains(" width=\"{across}\" height=\"{down}\" ")
      expect (sheet.paper.right, sheet.paper.bottom) == (format.width, format.height)
      expect smallest_text(sheet) == 80
    }
  })
}

test "an option that's out of range is refused" with scenarios {
  options = each("--repeat-from 0", "--text-size 7.5", "--paper a5")
  with_tool(() => { expect run_command("in -o out {options}").exit_code == 2 })
}

test "input that's missing or wrong is refused" with scenarios {
  with_tool(() => {
    expect run_command("x -o out")
      == CommandResult { exit_code: 2, stderr: "atlas: \"x\": no such file or folder\n" }
    expect run_command("- -o out", input: "")
      == CommandResult { exit_code: 1, stderr: "atlas: there's no `services:` line\n" }
    expect run_command("- -o out", input: "services: a\na -> b") == CommandResult {
      exit_code: 1,
      stderr: "atlas: line 2: \"b\" isn't on any `services:` line\n",
    }
  })
}

test "a service that's listed again with an invisible character is refused" with scenarios {
  with_tool(() => {
    expect run_command("- -o out", "services: web, db\nservices: d\u{200b}b\n") == CommandResult {
      exit_code: 1,
      stderr: "atlas: line 2: the service \"d\u{200b}b\" is already listed\n",
    }
  })
}

test "groups that overlap are refused as one, if together they're too large" with scenarios {
  names = List.filled_by(30, at => "s{at + 1}")
  lines = [names[..11], names[10..21], names[20..]].map(part => "together: {part.join(", ")}\n")
  with_tool(() => {
    expect run_command("- -o out --text-size 14", "services: {names.join(", ")}\n{lines.join("")}")
      == CommandResult {
        exit_code: 1,
        stderr: "atlas: the 30 services that stay together with \"s1\" don't fit on one page; "
          + "try a larger --paper or a smaller --text-size\n",
      }
  })
}

test "text that's too large is refused, and not shrunk" with scenarios {
  with_tool(() => {
    expect run_command("in -o out --text-size 60") == CommandResult {
      exit_code: 1,
      stderr: "atlas: the paper is too small for text of 60 points; "
        + "try a larger --paper or a smaller --text-size\n",
    }

    expect run_command("in -o out --text-size 3").exit_code == 2
    expect read_file("out/page-1.svg") is none
  })
}

test "a short name isn't blamed for text that's too large for the paper" with scenarios {
  with_tool(() => {
    expect not run_command("in -o out --portrait --text-size 21").stderr.contains("name")
  })
}

test "a refusal blames a name just when a shorter one would do" with scenarios {
  set_time_limit(120s)
  way_up = each("", "--portrait")
  with_tool(() => {
    for points in 16..=34 {
      options = "- -o out --text-size {points} {way_up}"
      short = run_command(options, input: "services: a")
      long = run_command(options, input: "services: {"x".repeat(2000)}")
      expect long.exit_code == 1 and not short.stderr.contains("name")
      expect long.stderr.contains("the longest name") == (short.exit_code == 0)
    }
  })
}

test "a name that fits on no page is refused" with scenarios {
  set_time_limit(120s)
  with_tool(() => {
    result = run_command("- --out atlas", input: "services: web, {"x".repeat(9000)}\n")
    expect result.exit_code == 1 and result.stdout == "" and result.stderr.contains("longest")
  })
}

test "a folder that can't be written is reported" with scenarios {
  with_tool(() => { expect run_command("in -o in/out").exit_code == 3 })
}

test "an update inherits the options, and refuses any that differs" with scenarios {
  (given, other) = each(
    ("--paper a3", "--paper a4"),
    ("--text-size 9", "--text-size 8"),
    ("--repeat-from 3", "--repeat-from 8"),
    ("", "--portrait"),
  )
  with_tool(() => {
    _ = run_command("in -o out {given}")
    before = all_files()
    refused = update_with(trio, other)
    expect refused.exit_code == 2 and refused.stderr.contains(other.cut(' ').0)
    expect update_with(pair).exit_code == 0 and update_with(pair, given).exit_code == 0
    expect all_files() == before
  })
}

test "without an atlas and its own record, there's nothing to update" with scenarios {
  why = each("has none", "predates", "is damaged", "another atlas")
  with_tool(() => {
    if why != "has none" { _ = run_command("in -o out") }
    if why == "predates" { remove_file("out/atlas-record.txt") }
    if why == "is damaged" {
      write_file("out/atlas-record.txt", saved("out/atlas-record.txt").replace("web", "wet"))
    }

    if why == "another atlas" {
      _ = run_command("in -o other --paper a3")
      write_file("out/atlas-record.txt", saved("other/atlas-record.txt"))
    }

    before = all_files()
    refused = update_with(pair)
    expect refused.exit_code == 2 and refused.stdout == "" and all_files() == before
    expect refused.stderr.starts_with("atlas: no atlas to update: ")
      and refused.stderr.contains(why)
    expect run_command("in -o out").exit_code == 0 and update_with(trio).exit_code == 0
  })
}
