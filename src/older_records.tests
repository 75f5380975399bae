import server/scenarios { read_file, run_command, write_file }
import ./command {
  age_record, check_reprints, printed_by, remove_file, saved, saved_sheets, update_with, with_tool,
}
import ./network
import ./samples { titled }

// As the program saved it for `services: a`, before there were contacts.
const older_record = `Service Diagram Atlas keeps this file for --update. Checksum: f7a8daf8`
  + "\n"
  + `{"settings":{"paper":"a4","is_portrait":false,"text_size":8,"repeat_from":8},"tab_width":5,"`
  + `wall_columns":1,"homes":[{"name":"a","page":0}],"calls":[],"numbered":[],"pages":[{"preceden`
  + `t":{"berths":[[{"home":0},{"square":{"column":3,"row":4},"room":{"column":8,"row":7}}]],"sha`
  + `pes":[{"body":{"left":57,"top":60,"right":69,"bottom":66}}],"arrows":[],"wiring":{"bundles":`
  + `[],"tangle":0}},"is_spread_out":false}],"editions":{"latest":"a15bf81f","pages":[{"code":"a1`
  + `5bf81f","fingerprint":"8c4108b477cb7288"}],"is_revised":false}}`

test "an older record is written back just as it was read" {
  expect record.parse(older_record).contents() == older_record + "\n"
}

test "an atlas from before there were contacts can be given some, and keeps its pages" {
  saved = record.parse(older_record)
  input = network.parse_input("services: a\ncontact: a -> Ops")
  same = Update.new(saved, input.network, Contacts.new())
  expect same.editions == saved.editions and not same.has_new_contacts

  given = Update.new(saved, input.network, input.contacts)
  expect given.pages_to_reprint.is_empty() and given.has_new_contacts
}

test "a record from before there were contacts gets no new code until it's given one"
    with scenarios {
  with_tool(() => {
    write_file("out/atlas-record.txt", older_record)
    expect update_with("services: a").stderr == "" and read_file("out/reprint.html") is none
    expect record.parse(saved("out/atlas-record.txt")).editions
      == record.parse(older_record).editions
    expect update_with("services: a\ncontact: a -> Ops").stderr.contains("contacts have changed")
  })
}

test "with an older record, the index is reprinted just if it changes" with scenarios {
  set_time_limit(120s)
  names = "services: a, b, c, order-history-archive-export-service"
  (first, options, second) = each<(Text, Text, Text)>(
    (titled("v1"), "--portrait --text-size 14", titled("v2")),
    (names, "--text-size 16", names.replace("history-", "history- ")),
  )
  with_tool(() => {
    _ = run_command("- -o out {options}", first)
    age_record()
    write_file("out/index-1.svg", saved("out/index-1.svg").replace(">a<", ">a (mine)<"))
    before = saved_sheets()
    expect update_with(first).stderr == "" and saved_sheets() == before
    expect read_file("out/reprint.html") is none

    check_reprints(second)
    expect read_file("out/reprint.html") is not none
  })
}

test "with an older record, a lost sheet gets a new code just if it may have differed"
    with scenarios {
  set_time_limit(120s)
  (input, lost, may_differ) = each<(Text, Text, Bool)>(
    (titled("v1"), "index-1.svg", true),
    (titled("v1"), "overview-1.svg", false),
    (samples.chain(12), "index-1.svg", false),
    (samples.chain(12), "overview-1.svg", true),
  )
  with_tool(() => {
    _ = run_command("- -o out --portrait --text-size 14", input)
    age_record()
    before = saved("out/{lost}")
    remove_file("out/{lost}")
    result = update_with(input)
    expect result.stdout.contains("reprint: none")
    expect result.stderr.contains("print reprint.html") == may_differ
    expect (saved("out/{lost}") != before) == may_differ
  })
}

test "with an older record, a long title casts doubt on a lost index of up to nine sheets"
    with scenarios {
  set_time_limit(120s)
  (words, lost, is_renewed) = each((300, "index-1.svg", true), (3000, "index-01.svg", false))
  input = "title: {"x".repeat(60)}\nservices: a\ncontact: a -> {"Ring 4411. ".repeat(words)}"
  with_tool(() => {
    _ = run_command("- -o out --portrait --text-size 14", input)
    expect printed_by("print.html").count(name => name.starts_with("index-")) > 1

    age_record()
    before = saved("out/{lost}")
    remove_file("out/{lost}")
    expect update_with(input).stderr.contains("print reprint.html") == is_renewed
    expect (saved("out/{lost}") != before) == is_renewed
  })
}
