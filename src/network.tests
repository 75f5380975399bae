import ./samples { network_of }

test "reads a title, services, calls and groups" {
  text = """
    # A comment
    title: Shop -> Warehouse
    web, Order API -> db

    services: web,  Order   API
    services: db
    together: db, web
    """
  expect network_of(text) == Network {
    title: "Shop -> Warehouse",
    names: ["web", "Order API", "db"],
    calls: [Call { caller: 0, callee: 2 }, Call { caller: 1, callee: 2 }],
    groups: [[2, 0]],
  }
}

test "a repeated call counts once, and its reverse is another call" {
  expect network_of("services: a, b\na -> b, b\na->b\nb -> a").calls
    == [Call { caller: 0, callee: 1 }, Call { caller: 1, callee: 0 }]
}

test "reads a file from Windows, and two spellings of one accent" {
  expect network_of("\u{feff}services: caf\u{e9}\r\ncafe\u{301} -> caf\u{e9}\r\n").calls.size == 1
}

test "two names that differ by a zero-width space are one name" {
  expect network_of("services: db, db\u{200b}") fails BadLine { problem: :listed_twice(_), .. }
}

const invisibles = "\u{ad}\u{34f}\u{200b}\u{200c}\u{200d}\u{2060}\u{3164}\u{fe0f}\u{feff}"

test "no invisible character makes a name, or makes one name into another" {
  invisible = "{each(invisibles.char_list())}"
  expect network_of("services: {invisible}") fails BadLine { problem: :blank_name, .. }

  (name, at) = ("cafe\u{301} db", each(0, 1, 4, 6, 7, 9))
  twin = name[..at] + invisible + name[at..]
  expect network_of("services: {name}, {twin}") fails BadLine { problem: :listed_twice(_), .. }
  expect network_of("services: a, {name}\na -> {twin}\ntogether: {twin}, a")
    == network_of("services: a, {name}\na -> {name}\ntogether: {name}, a")
}

test "files that each begin with a byte-order mark can be joined" {
  expect network_of("\u{feff}services: a\n\u{feff}services: b\n").names == ["a", "b"]
}

test "a comment that ends in a lone carriage return doesn't swallow the next line" {
  expect network_of("services: a, b\n# Ours\ra -> b\n").calls.size == 1
}

const line_ends: List<Text> = ["\r\n", "\r", "\u{b}", "\u{c}", "\u{85}", "\u{2028}", "\u{2029}"]

test "every kind of line break ends every kind of line, and counts once" {
  lines = ["title: T", "services: a", "services: b", "# Ours", "a -> b", "together: a, b", "b -> a"]
  (at, line_end) = (each(1..lines.size), each(line_ends))
  text = lines[..at].join("\n") + line_end + lines[at..].join("\n")
  expect network_of(text) == network_of(lines.join("\n"))
  expect network_of(text + "\n?") fails BadLine { number: 8, .. }
}

table Mistake  | line: Str                | problem: Problem {
  no_arrow     | "a b"                    | :unknown_line
  chain        | "a -> b -> a"            | :chained_call
  no_callee    | "a -> "                  | :blank_name
  extra_comma  | "services: c,"           | :blank_name
  invisible    | "services: \u{200b}"     | :blank_name
  comment_name | "services: #c"           | :reserved_name("#c")
  arrow_name   | "services: c->d"         | :reserved_name("c->d")
  escape       | "services: c\u{1b}"      | :unprintable
  two_titles   | "title: Other"           | :second_title
  twice        | "services: a"            | :listed_twice("a")
  typo         | "a -> B"                 | :unknown_service("B")
  group_typo   | "together: a, c"         | :unknown_service("c")
  contact_name | "services: contact:c"    | :reserved_name("contact:c")
  contact_typo | "contact: a, c -> Ops"   | :unknown_service("c")
  only_commas  | "contact: a, Ops"        | :contact_without_arrow
  bare_keyword | "contact:"               | :contact_without_arrow
  no_service   | "contact: -> Ops"        | :blank_name
  no_contact   | "contact: a ->  "        | :blank_contact
  unseen       | "contact: a -> \u{200b}" | :blank_contact
  bell         | "contact: a -> Ops\u{7}" | :unprintable
}

test "a mistake is reported with its line" {
  mistake = each(Mistake.all)
  _ = network_of("title: T\nservices: a, b\n{mistake.line}") catch e {
    expect e == BadLine { number: 3, problem: mistake.problem }
    return
  }

  expect false
}

test "damaged text is read or refused" (position: u8, insert: Text) {
  valid = "title: T\nservices: a, b\na -> b\ntogether: a, b\n"
  at = Int(position) % valid.size
  network = network_of("{valid[..at]}{insert}{valid[at..]}") catch _ { return }
  expect network.calls.all(call => max(call.caller, call.callee) < network.names.size)
}

test "a contact is all that follows the first arrow, and is read as a title is" {
  words = each("Ops", "R&D <desk>:  #crm-help,\tthen -> web", "# 4411", "-> b", "cafe\u{301}, b")
  input = parse_input("contact: a,c\u{200b}->{words} \nservices: a, b, c\ntitle: {words}")
  title = input.network.title
  expect ["a", "b", "c"].map(name => input.contacts.of(name)) == [title, none, title]
}

test "a contact line leaves the network as it is, wherever it comes" {
  lines = ["services: a, contact", "contact -> a", "services: b", "together: b, a"]
  at = each(0..=lines.size)
  text = (lines[..at] + ["contact: b, contact -> a"] + lines[at..]).join("\n")
  expect network_of(text) == network_of(lines.join("\n"))
}

test "a service may be given the same contact again, but not a different one" {
  text = "services: a, b\ncontact: a, a -> Caf\u{e9} desk\ncontact: b, a ->  Cafe\u{301}   desk\n"
  expect parse_input(text) == parse_input("services: a, b\ncontact: a, b -> Caf\u{e9} desk")
  expect parse_input("{text}contact: b\u{200b} -> caf\u{e9} desk") fails BadLine {
    number: 4,
    problem: :second_contact("b"),
  }
}

test "a damaged contact line is read or refused" (position: u8, insert: Text) {
  valid = "contact: a -> Ops, 4411\n"
  at = Int(position) % valid.size
  input = parse_input("{valid[..at]}{insert}{valid[at..]}services: a") catch _ { return }
  expect input.contacts.of("a") is not some(contact)
    or not contact.is_blank() and not contact.chars.any(c => c.is_unsafe_to_print())
}
