// How each call is drawn if its two services end up on different pages.
import ./network { Call, Network }

pub type Crossing =
  | tabs           // There's a tab on each page.
  | repeat_callee  // The caller's page has a reference to the callee.
  | repeat_caller  // The callee's page has a reference to the caller.

// A service is heavily used if at least `repeat_from` others call it.
pub fn choose(network: Network, repeat_from: Int) -> List<Crossing> {
  claim result.size == network.calls.size

  var callers = List.filled(network.names.size, 0)
  for call in network.calls {
    if call.caller != call.callee { callers[call.callee] += 1 }
  }

  network.calls.map(call => if callers[call.callee] >= repeat_from {
    :repeat_callee
  } else {
    :tabs
  })
}

// Makes room on the page of a unit that has too many calls for it. The member with the most tabs is
// repeated on the other pages instead. Once there are no tabs, the same is done for calls to
// heavily used services. Returns false if nothing is left to move.
//
// No call changes more than twice, so two crowded units can't pass one back and forth.
pub fn relieve(edit crossings: [Crossing], calls: [Call], unit_of: [Size], unit: Size) -> Bool {
  for kind in [Crossing.tabs, Crossing.repeat_callee] {
    var calls_of = Map<Size, List<Size>>()
    for index, call in calls {
      if crossings[index] != kind or unit_of[call.caller] == unit_of[call.callee] { continue }

      if unit_of[call.caller] == unit {
        calls_of.get_or_insert(call.caller, []).push(index)
      } else if unit_of[call.callee] == unit and kind is :tabs {
        calls_of.get_or_insert(call.callee, []).push(index)
      }
    }

    busiest = calls_of.values().max_by(indexes => indexes.size) else continue
    for index in busiest {
      is_callers_unit = unit_of[calls[index].caller] == unit
      crossings[index] = if is_callers_unit { :repeat_caller } else { :repeat_callee }
    }

    return true
  }

  false
}

const sample = "services: a, b, c, log\na -> b, log\nb -> log\nc -> a, c\nb -> c"

expect choose(network.parse(sample), 2)
  == [:tabs, :repeat_callee, :repeat_callee, :tabs, :tabs, :tabs]

test "a crowded service gives up its tabs, and then its references" {
  parsed = network.parse(sample)
  var crossings = choose(parsed, 2)
  expect relieve(edit crossings, parsed.calls, [0, 1, 2, 3], 0)
  expect crossings[..4] == [:repeat_caller, :repeat_callee, :repeat_callee, :repeat_callee]
  expect relieve(edit crossings, parsed.calls, [0, 1, 2, 3], 0)
  expect crossings[..4] == [:repeat_caller, :repeat_caller, :repeat_callee, :repeat_callee]
  expect not relieve(edit crossings, parsed.calls, [0, 1, 2, 3], 0)
}
