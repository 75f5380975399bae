// Networks that several tests use, as the text that a user would write.
import ./network { Network }

// Reads a network, and leaves out its contacts.
pub fn network_of(text: Str) -> Network { network.parse_input(text).network }

pub const shop: Str = embed "../examples/shop.txt"

pub const pair = "services: web, db\nweb -> db\n"
pub const trio = "services: web, db, cache\nweb -> db, cache\n"

pub fn numbered(prefix: Str, count: Size) -> Text {
  List.filled_by(count, at => "{prefix}{at}").join(", ")
}

// Lists these services, and keeps them together.
pub fn group(names: Str) -> Text { "services: {names}\ntogether: {names}\n" }

// Teams of eight, which each call the next team once, and all of whose services call `log`.
pub fn teams(count: Size) -> Text {
  all = numbered("service-", 8 * count)
  var text = "services: log, {all}\n{all} -> log\n"
  for at in 0..8 * count {
    caller = if at % 8 == 0 { (at + 9) % (8 * count) } else { at / 8 * 8 + (at % 8 - 1) / 2 }
    text += "service-{caller} -> service-{at}\n"
  }

  text
}

pub fn gateway(callees: Size) -> Text {
  "services: gateway, {numbered("s", callees)}\ngateway -> {numbered("s", callees)}\n"
}

// Gateways that each call `log`, and as many services of their own as there are gateways.
pub fn gateways(count: Size) -> Text {
  var text = ""
  for at in 0..count {
    own = numbered("s{at}-", count)
    text += "services: gateway{at}, {own}\ngateway{at} -> log, {own}\n"
  }

  text + "services: log\n"
}

// A square of services, which each call the next across and the next down, around the edges too.
pub fn mesh(side: Size) -> Text {
  var text = "services: {numbered("node-", side * side)}\n"
  for at in 0..side * side {
    across = at - at % side + (at + 1) % side
    text += "node-{at} -> node-{across}, node-{(at + side) % (side * side)}\n"
  }

  text
}

pub fn chain(length: Size) -> Text {
  calls = List.filled_by(length - 1, at => "s{at} -> s{at + 1}\n")
  "services: {numbered("s", length)}\n{calls.join("")}"
}

pub const function_name =
  "arn:aws:lambda:eu-west-1:123456789012:function:settlement-reconciliation-worker-blue-v2x"

pub fn ordinary_names(count: Size) -> Text {
  List.filled_by(count, at => "ordinaryname{10 + at}").join(", ")
}

pub const odd_names: List<Text> = [
  "a",
  "db",
  "R&D <\"lab\">",
  "注文履歴サービス",
  "Order History API",
  "café",
  "x.y/z_w:v",
  "averyveryverylongwordindeed",
  "7",
  "p1 A1",
  "UserProfileService",
  "node-10",
]

// A position in `odd_names`.
pub type Service = Int where 0 <= it < 12

// At these sizes a page has a square for each of the services, so there's no reason to refuse.
pub type LargeText = Int where 10 <= it <= 11

pub type Few = Int where 1 <= it <= 6

// From a little longer than the others to so long that a page has only a few squares.
pub const long_names: List<Text> = [
  "ordinaryname-and-more",
  "anunbrokenwordoftwentyfour",
  "注文".repeat(20),
  "several words ".repeat(12) + "more",
]

// The first `count` of the names that end in 01, 02 and so on.
pub fn team(prefix: Str, count: Size) -> Text {
  List.filled_by(count, at => "{prefix}service{(at + 1).zero_pad(2)}").join(", ")
}

// Upright at 14 points, only the index has room for the version.
pub fn titled(version: Str) -> Text {
  "title: Northwind Shop, production services in Europe, {version}\nservices: a\n"
}
