// How each call is drawn if its two services end up on different pages.
import ./network { Call, Network }

pub type Crossing =
  | tabs           // There's a tab on each page.
  | repeat_callee  // The caller's page has a reference to the callee.
  | repeat_caller  // The callee's page has a reference to the caller.

// A service is heavily used if at least `repeat_from` others call it.
pub spec fn is_heavily_used(calls: [Call], service: Size, repeat_from: Int) -> Bool {
  caller_count(calls, service) >= repeat_from
}

spec fn caller_count(calls: [Call], service: Int) -> Int {
  calls.count(call => call.callee == service and call.caller != service)
}

// A service is a wide caller if it calls at least twice `repeat_from` others.
pub spec fn is_wide_caller(calls: [Call], service: Size, repeat_from: Int) -> Bool {
  callee_count(calls, service) >= 2 * repeat_from
}

spec fn callee_count(calls: [Call], service: Int) -> Int {
  calls.count(call => call.caller == service and call.callee != service)
}

// How a call is drawn while every page has room.
pub spec fn usual(calls: [Call], call: Call, repeat_from: Int) -> Crossing {
  if is_heavily_used(calls, call.callee, repeat_from) { return :repeat_callee }
  if is_wide_caller(calls, call.caller, repeat_from) { :repeat_caller } else { :tabs }
}

// Whether the service that this crossing repeats is in the unit.
pub spec fn Crossing.repeats_from(self, call: Call, unit_of: [Size], unit: Size) -> Bool {
  match self {
    :tabs => false
    :repeat_callee => unit_of.get(call.callee) == unit
    :repeat_caller => unit_of.get(call.caller) == unit
  }
}

// The crossing that repeats this end of the call.
pub fn repeating(service: Size, call: Call) -> Crossing {
  require service == call.caller or service == call.callee

  if service == call.caller { :repeat_caller } else { :repeat_callee }
}

pub fn choose(network: Network, repeat_from: Int) -> List<Crossing> {
  claim result.size == network.calls.size
  claim every at, call in network.calls { result[at] == usual(network.calls, call, repeat_from) }

  var callers = List.filled(network.names.size, 0), callees = List.filled(network.names.size, 0)
  for at, call in network.calls {
    invariant every service, count in callers {
      count == caller_count(network.calls[..at], service)
    }

    invariant every service, count in callees {
      count == callee_count(network.calls[..at], service)
    }

    if call.caller != call.callee {
      callers[call.callee] += 1
      callees[call.caller] += 1
    }
  }

  network.calls.map(call => if callers[call.callee] >= repeat_from {
    :repeat_callee
  } else if callees[call.caller] / 2 >= repeat_from {
    :repeat_caller
  } else {
    :tabs
  })
}

// Makes room on the page of a unit that has too many calls for it. The member with the most tabs is
// repeated on the other pages instead. Once there are no tabs, the same is done for calls to
// heavily used services. Returns false if nothing is left to move.
//
// The calls that were `handed_back` stay as they are, so two crowded units can't pass one back and
// forth.
pub fn relieve(
  edit crossings: [Crossing],
  handed_back: Set<Size>,
  calls: [Call],
  unit_of: [Size],
  unit: Size,
) -> Bool {
  require crossings.size == calls.size

  // It repeats no service but the unit's own.
  claim every at, call in calls {
    crossings[at] == (old crossings)[at] or crossings[at].repeats_from(call, unit_of, unit)
  }

  for kind in [Crossing.tabs, Crossing.repeat_callee] {
    var calls_of = Map<Size, List<Size>>()
    for index, call in calls {
      invariant every _, indexes in calls_of {
        every each in indexes {
          each < index
            and (unit_of.get(calls[each].caller) == unit or unit_of.get(calls[each].callee) == unit)
        }
      }

      if crossings[index] != kind or unit_of[call.caller] == unit_of[call.callee] { continue }
      if handed_back.has(index) { continue }

      if unit_of[call.caller] == unit {
        calls_of.get_or_insert(call.caller, []).push(index)
      } else if unit_of[call.callee] == unit and kind is :tabs {
        calls_of.get_or_insert(call.callee, []).push(index)
      }
    }

    busiest = calls_of.values().max_by(indexes => indexes.size) else continue
    for index in busiest {
      is_callers_unit = unit_of[calls[index].caller] == unit
      crossings[index] = if is_callers_unit { :repeat_caller } else { :repeat_callee }
    }

    return true
  }

  false
}

// The last resort for a unit whose page is full of repeats of wide or crowded callers. Half of
// those calls go back to the callers' pages, starting with the callers that have had the fewest
// back. Returns false if there are none.
pub fn hand_back(
  edit crossings: [Crossing],
  edit handed_back: Set<Size>,
  calls: [Call],
  unit_of: [Size],
  unit: Size,
) -> Bool {
  require crossings.size == calls.size

  // It repeats no service but the unit's own.
  claim every at, call in calls {
    crossings[at] == (old crossings)[at] or crossings[at].repeats_from(call, unit_of, unit)
  }

  var burdens = Map<Size, Int>()
  for index in handed_back { burdens.increment(unit_of[calls[index].caller]) }

  var hosted = List<Size>()
  for index, call in calls {
    invariant every each in hosted { each < index and unit_of.get(calls[each].callee) == unit }

    is_from_outside = unit_of[call.callee] == unit and unit_of[call.caller] != unit
    if is_from_outside and crossings[index] is :repeat_caller { hosted.push(index) }
  }

  hosted.sort_by(index => burdens.get(unit_of[calls[index].caller]) else 0)
  for index in hosted[..hosted.size.ceil_div(2)] {
    crossings[index] = :repeat_callee
    handed_back.add(index)
  }

  not hosted.is_empty()
}
