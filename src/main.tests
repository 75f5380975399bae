// These tests run the real main on a simulated machine.
import server/scenarios { CommandResult, run_command }

fn with_tool(scene: fn()) {
  scenarios.run(main, autostart: false, files: [("in", "services: web, db\nweb -> db\n")], scene)
}

test "says what it read" with scenarios {
  with_tool(() => {
    expect run_command("in") == CommandResult { stdout: "2 services, 1 calls\n" }
  })
}

test "input that's missing or wrong is refused" with scenarios {
  with_tool(() => {
    expect run_command("x")
      == CommandResult { exit_code: 2, stderr: "atlas: \"x\": no such file or folder\n" }
    expect run_command("-", input: "")
      == CommandResult { exit_code: 1, stderr: "atlas: there's no `services:` line\n" }
    expect run_command("-", input: "services: a\na -> b") == CommandResult {
      exit_code: 1,
      stderr: "atlas: line 2: \"b\" isn't on any `services:` line\n",
    }
  })
}
