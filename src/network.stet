// The services and the calls between them, and the text format that they're read from.
import unicode
import ./contacts { Contacts }

// Both ends are positions in the network's list of names.
pub data Call { caller: Size, callee: Size }

pub data Network {
  title: Text,
  names: List<Text>,
  calls: List<Call>,
  groups: List<List<Size>>,  // Each lists services that have to share a page.
} where groups.all(group => group.all(service => service < names.size))

spec fn Network.has_call(self, caller: Text?, callee: Text?) -> Bool {
  any call in @calls {
    @names.get(call.caller) == caller and @names.get(call.callee) == callee
  }
}

spec fn Network.has_calls_of(self, other: Network) -> Bool {
  every call in other.calls {
    @has_call(other.names.get(call.caller), other.names.get(call.callee))
  }
}

spec fn Network.has_groups_of(self, other: Network) -> Bool {
  every group in other.groups {
    any own in @groups {
      every service in group {
        any member in own { @names.get(member) == other.names.get(service) }
      }
    }
  }
}

// Going by their names, the two have the same services, calls and groups.
pub spec fn Network.is_rearranged(self, other: Network) -> Bool {
  @title == other.title
    and @names.size == other.names.size
    and (every name in other.names { @names.has(name) })
    and @has_calls_of(other)
    and other.has_calls_of(self)
    and @has_groups_of(other)
    and other.has_groups_of(self)
}

// The same network, with its services listed in this order.
pub fn Network.renumbered(self, order: [Size]) -> Network {
  require order.size == @names.size
  claim result.is_rearranged(self)

  positions: List<Size> =
    List.filled_by(@names.size, service => order.find(service) else panic("each is listed"))
  Network {
    title: @title,
    names: order.map(service => @names[service]),
    calls: @calls.map(call => Call {
      caller: positions[call.caller],
      callee: positions[call.callee],
    }),
    groups: @groups.map(group => group.map(service => positions[service])),
  }
}

pub data Input { network: Network, contacts: Contacts }

pub type Problem =
  | unknown_line
  | chained_call
  | blank_name
  | reserved_name(Text)
  | unprintable
  | second_title
  | listed_twice(Text)
  | unknown_service(Text)
  | contact_without_arrow
  | blank_contact
  | second_contact(Text)

pub data BadLine { number: Int, problem: Problem }

pub fn Problem.message(self) -> Text {
  match self {
    :unknown_line => "expected `title:`, `services:`, `together:`, `contact:` or `caller -> callee`"
    :chained_call => "a line can have only one `->`"
    :blank_name => "a name is missing"
    :reserved_name(name) => "\"{name}\" can't be a name, since it reads as another kind of line"
    :unprintable => "the line has a character that can't be printed"
    :second_title => "there's already a title"
    :listed_twice(name) => "the service \"{name}\" is already listed"
    :unknown_service(name) => "\"{name}\" isn't on any `services:` line"
    :contact_without_arrow => "expected `contact: services -> whom to ring`"
    :blank_contact => "the contact is missing"
    :second_contact(name) => "the service \"{name}\" already has a different contact"
  }
}

type Line =
  | title(Text)
  | services(List<Text>)
  | together(List<Text>)
  | contact(names: List<Text>, contact: Text)
  | calls(callers: List<Text>, callees: List<Text>)

const line_starts: List<Text> = ["#", "title:", "services:", "together:", "contact:"]

// Texts that differ only in spacing, or in how an accent was typed, would look the same on paper.
fn one_spelling(text: Str) -> Text { unicode.nfc(unicode.words(text).join(" ")) }

fn tidy(text: Str) -> Text {
  tidied = one_spelling(text)
  if tidied.chars.any(c => c.is_unsafe_to_print()) { fail Problem.unprintable }
  tidied
}

// Names are compared by this. They're printed with their invisible characters, since some of those
// shape the letters around them.
pub fn visible_part(name: Str) -> Text {
  one_spelling(unicode.split_where(name, c => unicode.is_default_ignorable(c)).join(""))
}

fn is_invisible(text: Str) -> Bool { unicode.display_width(visible_part(text)) == 0 }

fn parse_name(text: Str) -> Text {
  name = tidy(text)
  if is_invisible(name) { fail Problem.blank_name }
  if name.contains("->") or line_starts.any(start => name.starts_with(start)) {
    fail Problem.reserved_name(name)
  }

  name
}

fn parse_names(text: Str) -> List<Text> { text.split(',').map(part => parse_name(part)) }

fn parse_contact(text: Str) -> Line {
  (names, some(rest)) = text.cut_text("->") else fail Problem.contact_without_arrow
  contact = tidy(rest)
  if is_invisible(contact) { fail Problem.blank_contact }
  :contact(parse_names(names), contact)
}

fn parse_line(line: Str) -> Line {
  if line.strip_prefix("title:") is some(rest) { return :title(tidy(rest)) }
  if line.strip_prefix("services:") is some(rest) { return :services(parse_names(rest)) }
  if line.strip_prefix("together:") is some(rest) { return :together(parse_names(rest)) }
  if line.strip_prefix("contact:") is some(rest) { return parse_contact(rest) }

  (callers, some(callees)) = line.cut_text("->") else fail Problem.unknown_line
  if callees.contains("->") { fail Problem.chained_call }
  :calls(parse_names(callers), parse_names(callees))
}

// Anything that an editor may show as the end of a line is one.
fn split_lines(text: Str) -> List<Text> {
  unicode
    .split_where(
      text.replace("\r\n", "\n"),
      c => c is '\n'..='\r' | '\u{85}' | '\u{2028}' | '\u{2029}',
    )
    .map(line => Text(line))
}

// Returns the lines that say something, with their numbers.
fn parse_lines(text: Str) -> List<(Int, Line)> {
  var lines = List<(Int, Line)>()
  for index, raw_line in split_lines(text) {
    trimmed = unicode.trim(raw_line.trim_prefix("\u{feff}"))
    if trimmed.is_empty() or trimmed.starts_with("#") { continue }

    number = index + 1
    line = parse_line(trimmed) catch problem { fail BadLine { number, problem } }
    lines.push((number, line))
  }

  lines
}

fn look_up(services: Map<Text, Size>, names: [Text], number: Int) -> List<Size> {
  claim if succeeds {
    result.size == names.size
      and every at, name in names { services.get(visible_part(name)) == result[at] }
  }

  names.map(name => {
    services.get(visible_part(name)) else fail BadLine { number, problem: :unknown_service(name) }
  })
}

// Whether the line gives that contact to that service.
spec fn Line.gives(self, services: Map<Text, Size>, service: Int, given: Str) -> Bool {
  self is :contact(names, contact) and contact == given and any name in names {
    services.get(visible_part(name)) is some(found) and found == service
  }
}

fn gather_contacts(
  lines: [(Int, Line)],
  services: Map<Text, Size>,
  service_names: [Text],
) -> Contacts {
  // Each service has the contact that any line gives it, and nobody has one that no line gives.
  claim if succeeds { has_all_given(result, lines, services, service_names) }
  claim if succeeds { has_only_given(result, lines, services, service_names) }

  var contacts = Contacts.new()
  for (number, line) in lines {
    :contact(names, contact) = line else continue
    found = look_up(services, names, number)
    for at, service in found {
      invariant has_only_given(contacts, lines, services, service_names)
      invariant every earlier in found[..at] {
        earlier < service_names.size and contacts.of(service_names[earlier]) == contact
      }

      name = service_names[service]
      if not contacts.add(name, contact) { fail BadLine { number, problem: :second_contact(name) } }
    }
  }

  contacts
}

spec fn has_all_given(
  contacts: Contacts,
  lines: [(Int, Line)],
  services: Map<Text, Size>,
  service_names: [Text],
) -> Bool {
  every numbered in lines {
    if numbered.1 is :contact(names, contact) {
      every name in names {
        services.get(visible_part(name)) is some(service)
          and service < service_names.size
          and contacts.of(service_names[service]) == contact
      }
    }
  }
}

spec fn has_only_given(
  contacts: Contacts,
  lines: [(Int, Line)],
  services: Map<Text, Size>,
  service_names: [Text],
) -> Bool {
  every name: Text {
    if contacts.of(name) is some(contact) {
      any numbered in lines {
        any service, each in service_names {
          each == name and numbered.1.gives(services, service, contact)
        }
      }
    }
  }
}

pub fn parse_input(text: Str) -> Input {
  lines = parse_lines(text)

  // The services are gathered first, so that a call may come before its services' lines.
  var services = Map<Text, Size>(), service_names = List<Text>()
  for (number, line) in lines {
    :services(names) = line else continue
    for name in names {
      key = visible_part(name)
      if services.has(key) { fail BadLine { number, problem: :listed_twice(name) } }
      services[key] = service_names.size
      service_names.push(name)
    }
  }

  var title: Text? = none, calls = Set<Call>(), groups = List<List<Size>>()
  for (number, line) in lines {
    match line {
      :services(_) | :contact(_, _) => {}
      :title(words) => {
        if title is not none { fail BadLine { number, problem: :second_title } }
        title = words
      }
      :together(names) => groups.push(look_up(services, names, number))
      :calls(callers, callees) => for caller in look_up(services, callers, number) {
        for callee in look_up(services, callees, number) { calls.add(Call { caller, callee }) }
      }
    }
  }

  network = Network {
    title: title else "Service atlas",
    names: service_names,
    calls: calls.keys(),
    groups,
  }

  Input { network, contacts: gather_contacts(lines, services, service_names) }
}
