// Which services the command repeats, going by its summary and its pages.
import server/scenarios { run_command }
import ./command { saved, with_tool }
import ./reader
import ./samples { group, team }

// Returns the names in the dashed boxes of an atlas in which `log` has this many callers, besides
// itself. Its group and theirs are too large to share a page.
fn repeated_names(callers: Size, options: Str) -> List<Text> {
  (near, far) = (samples.numbered("a", 11), samples.numbered("b", 12))
  input = """
    services: log, {near}, {far}
    together: log, {near}
    together: {far}
    log, {samples.numbered("b", callers)} -> log
    """
  expect run_command("- -o out --text-size 12 {options}", input).stdout.contains("on 2 pages")
  ["out/page-1.svg", "out/page-2.svg"]
    .flat_map(path => reader.read(saved(path)).figures())
    .filter(figure => figure.kind == "reference")
    .map(figure => figure.name)
}

// What's printed for these calls among two groups that are too large to share a page.
fn summary_for(calls: Str, options: Str = "") -> Text {
  input = group(team("order", 30)) + group(team("stock", 30)) + calls
  run_command("- --out atlas {options}", input).stdout
}

test "a service is repeated from exactly the number of callers that was asked for" with scenarios {
  set_time_limit(120s)
  (options, callers) = each(("", 8), ("--repeat-from 2", 2), ("--repeat-from 5", 5))
  with_tool(() => {
    expect repeated_names(callers, options) == ["log"]
    expect repeated_names(callers - 1, options).is_empty()
  })
}

test "a service that calls 16 others is repeated, and its calls aren't cut" with scenarios {
  set_time_limit(120s)
  with_tool(() => {
    expect summary_for("orderservice01 -> {team("stock", 16)}")
      == "60 services on 2 pages, with 0 of 16 calls cut and 1 repeat\n"
  })
}

test "a call to itself, or one that's listed twice, doesn't make a caller wide" with scenarios {
  set_time_limit(120s)
  with_tool(() => {
    expect summary_for("orderservice01 -> {team("stock", 15)}, orderservice01, stockservice01")
      == "60 services on 2 pages, with 15 of 16 calls cut and 0 repeats\n"
  })
}

test "a larger --repeat-from asks for more callees, however large it is" with scenarios {
  set_time_limit(120s)
  repeat_from = each(9, Int.max_value())
  with_tool(() => {
    expect summary_for("orderservice01 -> {team("stock", 16)}", "--repeat-from {repeat_from}")
      == "60 services on 2 pages, with 16 of 16 calls cut and 0 repeats\n"
  })
}

test "callees on a wide caller's own page count, and a call to it is still cut" with scenarios {
  set_time_limit(120s)
  near = team("order", 16).trim_prefix("orderservice01, ") + ", stockservice01"
  with_tool(() => {
    expect summary_for("orderservice01 -> {near}\nstockservice02 -> orderservice01")
      == "60 services on 2 pages, with 1 of 17 calls cut and 1 repeat\n"
  })
}

test "a wide caller's call to a heavily used service goes to that one's repeat" with scenarios {
  set_time_limit(120s)
  calls = "orderservice01 -> {team("stock", 4)}\nstockservice02 -> stockservice01"
  with_tool(() => {
    expect summary_for(calls, "--repeat-from 2")
      == "60 services on 2 pages, with 0 of 5 calls cut and 2 repeats\n"
  })
}

test "a wide caller whose callees are all on its page isn't repeated" with scenarios {
  set_time_limit(120s)
  all = team("order", 20)
  input = group(all) + "orderservice01 -> {all.trim_prefix("orderservice01, ")}"
  with_tool(() => {
    expect run_command("- --out atlas", input).stdout
      == "20 services on 1 page, with 0 of 19 calls cut and 0 repeats\n"
  })
}
