// What an update reports, and which sheets it has its user reprint.
import server/scenarios { CommandResult, run_command }
import ./command {
  age_record, all_files, check_reprints, expect_update, saved, update_with, with_tool,
}
import ./samples { group, shop, team, titled }

const gift_wrap: Str = embed "../examples/gift-wrap.txt"

test "the example is made and updated as README.md shows" with scenarios {
  set_time_limit(120s)
  with_tool(() => {
    expect run_command("- --out out", shop).stdout
      == "169 services on 13 pages, with 47 of 325 calls cut and 40 repeats\n"
    expect update_with(shop + gift_wrap) == CommandResult {
      stdout: "170 services on 13 pages, with 47 of 327 calls cut and 40 repeats\n"
        + "pages to reprint: 6\nservices moved: none\n",
    }
  })
}

test "updates follow updates, and each lists what it changed" with scenarios {
  set_time_limit(120s)
  (order, stock) = (group(team("order", 30)), group(team("stock", 30)))
  (audit, depot) = (group(team("audit", 30)), group(team("depot", 30)))
  call = "stockservice02 -> auditservice02\n"
  first = order + stock + audit + "orderservice01 -> stockservice01\n" + call
  with_tool(() => {
    summary = "90 services on 3 pages, with 2 of 2 calls cut and 0 repeats\n"
    expect run_command("- --out out --repeat-from 2", first).stdout == summary

    before = all_files()
    expect update_with(first.lines().reversed().join("\n"), "--repeat-from 2 --paper a4").stdout
      == "{summary}pages to reprint: none\nservices moved: none\n"
    expect all_files() == before

    expect_update(
      order + stock + audit + call,
      "90 services on 3 pages, with 1 of 1 call cut and 0 repeats",
      [1, 2],
    )

    calls = "orderservice03 -> giftwrap\n{call}"
    grown = depot + group("{team("order", 30)}, giftwrap") + stock + audit + calls
    expect_update(grown, "121 services on 4 pages, with 1 of 2 calls cut and 0 repeats", [2, 4])

    second = "depotservice01 -> auditservice02\n"
    expect_update(grown + second, "121 services on 4 pages, with 0 of 3 calls cut and 2 repeats", [
      1, 3, 4,
    ])

    last = group("{team("order", 30)}, giftwrap, stockservice02") + audit + depot + calls + second
    expect_update(
      last,
      "92 services on 4 pages, with 0 of 3 calls cut and 2 repeats",
      [1, 2],
      "stockservice02",
    )
    expect saved("out/page-1.svg").contains(">This page is empty.<")

    refused = update_with(last, "--text-size 10")
    expect refused.exit_code == 2
      and refused.stdout == ""
      and refused.stderr.contains("--text-size")
  })
}

test "at 21 points, an update with the same network lists no page" with scenarios {
  input = "services: a, b, c\na -> a, b\nb -> a, b, c\nc -> b, c\n"
  reordered = "c -> c, b\nb -> c, b, a\na -> b, a\nservices: c, b, a\ncontact: a -> ext. 4411\n"
  summary = "3 services on 3 pages, with 0 of 7 calls cut and 2 repeats\n"
  report = "{summary}pages to reprint: none\nservices moved: none\n"
  is_older = each(false, true)
  with_tool(() => {
    expect run_command("- -o out --text-size 21", input).stdout == summary
    if is_older { age_record() }
    expect update_with(input) == CommandResult { stdout: report }

    result = update_with(reordered)
    expect result.stdout == report and result.stderr.contains("reprint.html")
  })
}

test "a change to the end of the title, which only the index shows, reprints it" with scenarios {
  summary = "1 service on 1 page, with 0 of 0 calls cut and 0 repeats\n"
  with_tool(() => {
    expect run_command("- -o out --portrait --text-size 14", titled("v1")).stdout == summary
    result = update_with(titled("v2"))
    expect result.stdout == "{summary}pages to reprint: none\nservices moved: none\n"
    expect saved("out/index-1.svg").contains("Europe, v2<")
    expect result.exit_code == 0 and result.stderr.contains("print reprint.html")
  })
}

test "an update reprints whichever sheets show a change to the title, wherever it is"
    with scenarios {
  set_time_limit(120s)

  // With a hundred services, the index has two sheets and so a longer heading.
  services = "services: {samples.numbered("s", each(1, 100))}\n"
  with_tool(() => {
    var title = "x".repeat(60)
    _ = run_command("- -o out --portrait --text-size 14", "title: {title}\n{services}")
    for at in reverse 42..53 {
      title = title[..at] + "y" + title[at + 1..]
      check_reprints("title: {title}\n{services}")
    }
  })
}

test "an update reprints the sheets that show a new name, even if a page's wrapping hides it"
    with scenarios {
  set_time_limit(120s)
  words = ["order", "history", "archive", "export", "service"]
  at = each(1..5)
  with_tool(() => {
    _ = run_command("- -o out --text-size 16", "services: a, b, c, {words.join("-")}")
    check_reprints("services: a, b, c, {words[..at].join("-")}- {words[at..].join("-")}")
  })
}
