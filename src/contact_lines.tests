// What the command makes of `contact:` lines, afresh and in updates.
import server/scenarios { CommandResult, read_file, run_command }
import ./command { all_files, expect_update, printed_by, saved, update_with, with_tool }
import ./folder
import ./reader
import ./samples { pair }

const payments = "services: web, payment-api, payment-db\nweb -> payment-api\n"
  + "payment-api -> payment-db\ncontact: payment-api, payment-db -> Payments on-call, ext. 4411\n"

const on_call = "Paymentson-call,ext.4411"

// Each name in the saved index that has a contact, and that contact without its spaces.
fn saved_contacts() -> List<(Text, Text)> {
  sheets = printed_by("print.html").filter(name => name.starts_with("index"))
  reader.index_contacts(sheets.map(name => reader.read(saved("out/{name}"))))
    .map((name, contact) => (name, contact))
}

test "a wrong contact line is refused, with its number and any service at fault" with scenarios {
  (input, message) = each(
    (
      "{pair}contact: web, ledger -> Finance on-call\n",
      "line 3: \"ledger\" isn't on any `services:` line",
    ),
    (
      "services: web, orders-db\ncontact: web, orders-db -> Web on-call\nweb -> orders-db\n"
        + "contact: orders-db -> Storage on-call\n",
      "line 4: the service \"orders-db\" already has a different contact",
    ),
    ("services: web, db\ncontact: db ->   \nweb -> db\n", "line 2: the contact is missing"),
    (
      "{pair}contact: db, Storage on-call\n",
      "line 3: expected `contact: services -> whom to ring`",
    ),
    ("{pair}contact: -> Storage on-call\n", "line 3: a name is missing"),
  )
  with_tool(() => {
    before = all_files()
    expect run_command("- --out atlas", input)
      == CommandResult { exit_code: 1, stderr: "atlas: {message}\n" }
    expect all_files() == before
  })
}

test "contacts are in the index, and not in the summary" with scenarios {
  desk = "R&D<desk>:#crm-help,then->web"
  odd = """
    contact: contact-api -> R&D <desk>: #crm-help, then -> web
    services: web, contact-api, contact
    web -> contact-api
    contact -> web
    contact: contact,  contact-api ->   R&D <desk>:  #crm-help, then -> web
    """
  summary = CommandResult { stdout: "3 services on 1 page, with 0 of 2 calls cut and 0 repeats\n" }
  with_tool(() => {
    expect run_command("- --out out", payments) == summary
    expect saved_contacts() == [("payment-api", on_call), ("payment-db", on_call)]
    expect run_command("- --out out", odd) == summary
    expect saved_contacts() == [("contact", desk), ("contact-api", desk)]
  })
}

test "a long contact is printed whole" with scenarios {
  long = List.filled_by(12, at => "If nobody answers, ring extension {4400 + at}. ").join("")
    + "wiki/{"storage-runbook/".repeat(8)}"
  with_tool(() => {
    expect run_command("- --out out --portrait --text-size 12", "{pair}contact: db -> {long}\n")
      == CommandResult { stdout: "2 services on 1 page, with 0 of 1 call cut and 0 repeats\n" }
    expect saved_contacts() == [("db", long.replace(" ", ""))]
  })
}

test "an update gives a new service its contact" with scenarios {
  added = "services: refunds\nrefunds -> payment-api\ncontact: refunds -> Returns desk, ext. 4420\n"
  with_tool(() => {
    _ = run_command("- --out out", payments)
    expect_update(payments + added, "4 services on 1 page, with 0 of 3 calls cut and 0 repeats", [
      1,
    ])
    expect saved_contacts()
      == [("payment-api", on_call), ("payment-db", on_call), ("refunds", "Returnsdesk,ext.4420")]
  })
}

test "an update of just the contacts reprints the overview and the index" with scenarios {
  report = "2 services on 1 page, with 0 of 1 call cut and 0 repeats\n"
    + "pages to reprint: none\nservices moved: none\n"
  note = "atlas: the index's contacts have changed, so print reprint.html\n"
  steps: List<List<(Text, Text)>> = [[("db", "4411")], [("db", "4412")], [("web", "4412")], []]
  with_tool(() => {
    _ = run_command("in -o out")
    page = saved("out/page-1.svg")
    for given in steps {
      input = pair + given.map(((name, contact)) => "contact: {name} -> {contact}\n").join("")
      expect update_with(input) == CommandResult { stdout: report, stderr: note }
      expect saved_contacts() == given and saved("out/page-1.svg") == page
      expect printed_by("reprint.html") == ["overview-1.svg", "index-1.svg"]
      code = folder.edition_of_print_page(saved("out/reprint.html")) else panic("it has no code")
      expect printed_by("reprint.html")
        .all(name => saved("out/{name}").contains(">edition {code}<"))

      before = all_files()
      expect update_with(input) == CommandResult { stdout: report } and all_files() == before
    }
  })
}

test "an index sheet goes when the contact that needed it does" with scenarios {
  with_tool(() => {
    _ = run_command("- -o out --text-size 20", "{pair}contact: db -> {"Ring 4411. ".repeat(100)}")
    expect read_file("out/index-2.svg") is not none
    expect update_with(pair).exit_code == 0 and saved_contacts().is_empty()
    expect read_file("out/index-2.svg") is none
  })
}
