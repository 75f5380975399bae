// These tests run the real main on a simulated machine.
import server/scenarios { CommandResult, read_file, run_command, write_file }
import ./samples

fn with_tool(scene: fn()) {
  scenarios.run(main, autostart: false, files: [("in", "services: web, db\nweb -> db\n")], scene)
}

test "saves the pages, and says what it made" with scenarios {
  with_tool(() => {
    expect run_command("in -o out")
      == CommandResult { stdout: "2 services on 1 page, with 0 of 1 call cut and 0 repeats\n" }
    expect read_file("out/page-1.svg") is some(page) and page.contains(">web</text>")
    expect read_file("out/index-1.svg") is some(index) and index.contains(">web</text>")
  })
}

test "sheets from an earlier atlas are removed, and other files are kept" with scenarios {
  with_tool(() => {
    write_file("large", samples.gateway(100))
    expect run_command("large -o out").exit_code == 0
    expect read_file("out/page-2.svg") is not none

    write_file("out/logo.svg", "mine")
    expect run_command("in -o out").exit_code == 0
    expect read_file("out/page-2.svg") is none and read_file("out/page-1.svg") is not none
    expect read_file("out/logo.svg") == "mine"
  })
}

test "the page for printing has every sheet, in order" with scenarios {
  with_tool(() => {
    _ = run_command("in -o out")
    expect read_file("out/print.html") is some(page)
      and page.lines().filter_map(line => line.strip_prefix("<img src='./")?.cut('.').0)
        == ["overview-1", "page-1", "index-1"]
  })
}

test "text that's too large is refused, and not shrunk" with scenarios {
  with_tool(() => {
    expect run_command("in -o out --text-size 60") == CommandResult {
      exit_code: 1,
      stderr: "atlas: a page has no room for the longest name at 60 points; "
        + "try a larger --paper or a smaller --text-size\n",
    }

    expect run_command("in -o out --text-size 3").exit_code == 2
    expect read_file("out/page-1.svg") is none
  })
}

test "a folder that can't be written is reported" with scenarios {
  with_tool(() => { expect run_command("in -o in/out").exit_code == 3 })
}

test "input that's missing or wrong is refused" with scenarios {
  with_tool(() => {
    expect run_command("x -o out")
      == CommandResult { exit_code: 2, stderr: "atlas: \"x\": no such file or folder\n" }
    expect run_command("- -o out", input: "")
      == CommandResult { exit_code: 1, stderr: "atlas: there's no `services:` line\n" }
    expect run_command("- -o out", input: "services: a\na -> b") == CommandResult {
      exit_code: 1,
      stderr: "atlas: line 2: \"b\" isn't on any `services:` line\n",
    }
  })
}
