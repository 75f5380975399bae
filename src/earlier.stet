// An earlier atlas, told in terms of the new network's services and calls.
import ./crossing { Crossing }
import ./draft { Berth, Precedent }
import ./network { Call, Network, visible_part }
import ./plan { Mark }
import ./record { DrawnCall, Record }
import ./units { Units }

pub data Earlier {
  homes: List<Size?>,         // for each service, unless it's new
  crossings: List<Crossing>,  // for each call, if the services that were crowded still are
  still_crowded: List<Size>,  // the services that were, and whose groups and calls are as they were
  numbered: List<Size?>,      // the call that had each tab number from 1 up, if it's still there
  precedents: List<Precedent>,
  spread_out: Set<Size>,  // pages
  tab_width: Size,
  wall_columns: Size,
} where wall_columns > 0

// Where each of the record's services is in the network. A renamed one is gone.
fn find_services(record: Record, network: Network) -> List<Size?> {
  var positions = Map<Text, Size>()
  for service, name in network.names { positions[visible_part(name)] = service }
  record.homes.map(home => positions.get(visible_part(home.name)))
}

// Where each of the record's calls is in the network.
fn find_calls(record: Record, network: Network, services: [Size?]) -> List<Size?> {
  var positions = Map<Call, Size>()
  for at, call in network.calls { positions[call] = at }
  record.calls.map(drawn => {
    positions.get(Call {
      caller: try services[drawn.call.caller],
      callee: try services[drawn.call.callee],
    })
  })
}

// Turns each earlier item's new position into each new item's earlier one.
fn origins(found: [Size?], count: Size) -> List<Size?> {
  var earlier = List.filled_by<Size?>(count, _ => none)
  for at, position in found {
    if position is some(now) { earlier[now] = at }
  }

  earlier
}

// Lists the services and calls in the order that the record has them, followed by the new ones in
// an order of their own. So nothing in an update can depend on the order of the input, since that
// of the groups never matters.
pub fn in_order(network: Network, record: Record) -> Network {
  claim result.is_rearranged(network)

  services = origins(find_services(record, network), network.names.size)
  var ordered = network.renumbered(
    List
      .filled_by(services.size, service => Size(service))
      .sorted_by(service => (services[service] else record.homes.size, network.names[service][..]))
  )

  calls = origins(find_calls(record, ordered, find_services(record, ordered)), ordered.calls.size)
  ranks = Map.of_pairs(List.filled_by(calls.size, at => (ordered.calls[at], calls[at])))
  ordered.calls.sort_by(call => (ranks[call] else record.calls.size, call.caller, call.callee))
  ordered
}

fn renumbered(precedent: Precedent, services: [Size?]) -> Precedent {
  var berths = Map<Mark, Berth>()
  for mark, berth in precedent.berths {
    now: Mark = match mark {
      :home(service) => :home(services[service] else continue)
      :reference(service) => :reference(services[service] else continue)
      :tab(_) => mark
    }

    berths[now] = berth
  }

  Precedent { ..precedent, berths }
}

// The service that the call repeats for being crowded, if there is one.
fn crowded_end(drawn: DrawnCall) -> Size? {
  if drawn.crossing == drawn.usual { return none }
  if drawn.crossing is :repeat_caller { drawn.call.caller } else { drawn.call.callee }
}

// The services that have gained or lost a call.
fn rewired(record: Record, network: Network, services: [Size?], calls: [Size?]) -> Set<Size> {
  var found = Set<Size>()
  for earlier, drawn in record.calls {
    if calls[earlier] is not none { continue }
    found.extend([drawn.call.caller, drawn.call.callee].filter_map(end => services[end]))
  }

  for at, origin in origins(calls, network.calls.size) {
    if origin is none {
      found.extend([network.calls[at].caller, network.calls[at].callee])
    }
  }

  found
}

// Those of the record's crowded services whose units have neither gained nor lost a member or a
// call.
//
// An older record has no units, so there a service's is taken to have been all of its page. But a
// loop can crowd a service on a page that others then join, so one with a loop is given the benefit
// of the doubt if no call at all has changed.
fn still_crowded(
  record: Record,
  network: Network,
  services: [Size?],
  calls: [Size?],
) -> List<Size> {
  var members_then = Map<Size, List<Size?>>()
  for earlier, home in record.homes {
    members_then.get_or_insert(home.unit else home.page, []).push(services[earlier])
  }

  (units, changed) = (Units.of(network), rewired(record, network, services, calls))
  Set.of(record.calls.filter_map(drawn => crowded_end(drawn))).keys().filter_map(earlier => {
    (service, home) = (try services[earlier], record.homes[earlier])
    loop_call = Call { caller: service, callee: service }
    if home.unit is none and changed.is_empty() and network.calls.has(loop_call) { return service }

    (then, now) = (members_then[home.unit else home.page], units.members(units.unit_of[service]))
    is_same =
      then.size == now.size and now.all(member => then.has(member) and not changed.has(member))
    if is_same { service } else { none }
  })
}

// A call is drawn as it was, unless one of its services has become or ceased to be heavily used or
// wide. A service that was repeated in place of its tabs is repeated for its new calls too.
fn kept_crossings(record: Record, network: Network, calls: [Size?]) -> List<Crossing> {
  var crossings = crossing.choose(network, record.settings.repeat_from)
  var crowded = Set<Size>(), kept = Set<Size>()
  for earlier, drawn in record.calls {
    at = calls[earlier] else continue
    if crossings[at] != drawn.usual { continue }

    kept.add(at)
    crossings[at] = drawn.crossing
    if drawn.usual is :tabs and drawn.crossing is not :tabs {
      call = network.calls[at]
      crowded.add(if drawn.crossing is :repeat_caller { call.caller } else { call.callee })
    }
  }

  for at, call in network.calls {
    if kept.has(at) or crossings[at] is not :tabs { continue }

    if crowded.has(call.caller) {
      crossings[at] = :repeat_caller
    } else if crowded.has(call.callee) {
      crossings[at] = :repeat_callee
    }
  }

  crossings
}

pub fn Earlier.new(record: Record, network: Network) -> Earlier {
  services = find_services(record, network)
  calls = find_calls(record, network, services)
  Earlier {
    homes: origins(services, network.names.size).map(origin => record.homes[try origin].page),
    crossings: kept_crossings(record, network, calls),
    still_crowded: still_crowded(record, network, services, calls),
    numbered: record.numbered.map(call => calls[try call]),
    precedents: record.pages.map(page => renumbered(page.precedent, services)),
    spread_out: Set.of(
      List
        .filled_by(record.pages.size, page => Size(page))
        .filter(page => record.pages[page].is_spread_out)
    ),
    tab_width: record.tab_width,
    wall_columns: record.wall_columns,
  }
}
