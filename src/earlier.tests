import ./binder { Binder }
import ./crossing { Crossing }
import ./samples { network_of }

// How each call would be drawn between two pages, if the crowded services still are.
fn kept_crossings(record: Record, text: Str) -> List<Crossing> {
  now = network_of(text)
  var crossings = crossing.choose(now, record.settings.repeat_from)
  for crowded in Earlier.new(record, now).crowded {
    for at in crowded.calls {
      crossings[at] = crossing.repeating(crowded.service, now.calls[at])
    }
  }

  crossings
}

test "services and calls keep their order, and new ones follow in an order of their own" {
  record =
    Binder("services: z, gone, m, a\nm -> a\nz -> gone, m", text_size: 16, repeat_from: 100).record
  text = each(
    "services: a, c, b, m, z\nc -> b\na -> z\nz -> m\nm -> a\ntogether: c, z\ntogether: b, a",
    "services: z, m, b, c, a\nm -> a\nz -> m\na -> z\nc -> b\ntogether: a, b\ntogether: z, c",
  )
  ordered = in_order(network_of(text), record)
  expect ordered.names == ["z", "m", "a", "b", "c"]
  expect ordered.calls.map(call => (call.caller, call.callee)) == [(1, 2), (0, 1), (2, 0), (4, 3)]
  expect Units.of(ordered).unit_of == [0, 1, 2, 2, 0]
}

test "a renamed service is new, but an invisible character doesn't rename one" {
  record = Binder("services: web, db, log", text_size: 16, repeat_from: 100).record
  earlier = Earlier.new(record, network_of("services: l\u{200b}og, DB, web"))
  expect earlier.homes == [0, none, 0]
  expect earlier.precedents[0].berths.keys() == [:home(2), :home(0)]
}

test "a crowded service is repeated for a new call too, unless that's to a heavily used one" {
  text = samples.gateway(30)
  added = "services: new, a, b\ngateway -> new\ngateway, a, b -> s0\n"
  var record = Binder(text, text_size: 16, repeat_from: 100).record
  expect kept_crossings(record, text + added)
    == List.filled(31, Crossing.repeat_caller) + [Crossing.tabs, Crossing.tabs]

  record.settings.repeat_from = 3
  expect kept_crossings(record, text + added)[0] is :repeat_callee
}

test "a crowded service that gave up no tabs gets tabs for a new call" {
  text = "services: a, b, log\na, b -> log\n"
  var record = Binder(text, repeat_from: 2).record
  record.calls[0].crossing = :repeat_caller
  expect kept_crossings(record, "{text}a -> b") == [:repeat_caller, :repeat_callee, :tabs]
}

test "a service is still crowded only while its unit has the same members and calls" {
  text = samples.gateway(30)
  record = Binder(text, text_size: 16, repeat_from: 100).record
  (added, still_crowded) = each<(Text, List<Size>)>(
    ("", [0]),
    ("services: new\ns0 -> new", [0]),
    ("services: new\ngateway -> new", []),
    ("together: gateway, s0", []),
  )
  expect Earlier.new(record, network_of(text + added)).still_crowded() == still_crowded
}
