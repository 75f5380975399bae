// An earlier atlas, told in terms of the new network's services and calls.
import ./crossing
import ./draft { Berth, Precedent }
import ./network { Call, Network, visible_part }
import ./older_records
import ./plan { Mark }
import ./record { DrawnCall, Home, Record }
import ./units { Units }

// A service that the earlier atlas repeated for being crowded.
pub data Crowded {
  service: Size,
  calls: List<Size>,   // those that repeat it if it still is
  is_unchanged: Bool,  // whether its unit has the same members and calls as it had then
}

pub data Earlier {
  homes: List<Size?>,  // for each service, unless it's new
  crowded: List<Crowded>,
  numbered: List<Size?>,  // the call that had each tab number from 1 up, if it's still there
  precedents: List<Precedent>,
  spread_pages: Set<Size>,  // those whose wires needed wider gaps
  tab_width: Size,
  wall_columns: Size,
} where wall_columns > 0

// The services that an update takes to be crowded on the record's word, without trying them again.
pub fn Earlier.still_crowded(self) -> List<Size> {
  @crowded.filter(each => each.is_unchanged).map(each => each.service)
}

// The record has a call that isn't drawn in the usual way, and repeats its service of this name.
spec fn is_repeated_as_crowded(record: Record, name: Str) -> Bool {
  any drawn in record.calls {
    drawn.crossing != drawn.usual
      and (drawn.crossing is :repeat_caller and is_named(record, drawn.call.caller, name)
        or drawn.crossing is :repeat_callee and is_named(record, drawn.call.callee, name))
  }
}

spec fn is_named(record: Record, service: Size, name: Str) -> Bool {
  service < record.homes.size and visible_part(record.homes[service].name) == visible_part(name)
}

// Any of the record's services that's given a position has the name that's there in the network.
spec fn are_matched(record: Record, network: Network, services: [Size?]) -> Bool {
  every earlier, position in services {
    if position is some(now) {
      now < network.names.size and is_named(record, earlier, network.names[now])
    }
  }
}

// Each of these services of the network is one that the record repeats as crowded.
pub spec fn were_all_crowded(record: Record, network: Network, services: [Size]) -> Bool {
  every service in services {
    service < network.names.size and is_repeated_as_crowded(record, network.names[service])
  }
}

// Where each of the record's services is in the network. A renamed one is gone.
fn find_services(record: Record, network: Network) -> List<Size?> {
  claim are_matched(record, network, result)

  var positions = Map<Text, Size>()
  for service, name in network.names { positions[visible_part(name)] = service }
  record.homes.map(home => positions.get(visible_part(home.name)))
}

// Where each of the record's calls is in the network.
fn find_calls(record: Record, network: Network, services: [Size?]) -> List<Size?> {
  var positions = Map<Call, Size>()
  for at, call in network.calls { positions[call] = at }
  record.calls.map(drawn => {
    positions.get(Call {
      caller: try services[drawn.call.caller],
      callee: try services[drawn.call.callee],
    })
  })
}

// Turns each earlier item's new position into each new item's earlier one.
fn origins(found: [Size?], count: Size) -> List<Size?> {
  var earlier = List.filled_by<Size?>(count, _ => none)
  for at, position in found {
    if position is some(now) { earlier[now] = at }
  }

  earlier
}

// Lists the services and calls in the order that the record has them, followed by the new ones in
// an order of their own. So nothing in an update can depend on the order of the input, since that
// of the groups never matters.
pub fn in_order(network: Network, record: Record) -> Network {
  claim result.is_rearranged(network)

  services = origins(find_services(record, network), network.names.size)
  var ordered = network.renumbered(
    List
      .filled_by(services.size, service => Size(service))
      .sorted_by(service => (services[service] else record.homes.size, network.names[service][..]))
  )

  calls = origins(find_calls(record, ordered, find_services(record, ordered)), ordered.calls.size)
  ranks = Map.of_pairs(List.filled_by(calls.size, at => (ordered.calls[at], calls[at])))
  ordered.calls.sort_by(call => (ranks[call] else record.calls.size, call.caller, call.callee))
  ordered
}

fn renumbered(precedent: Precedent, services: [Size?]) -> Precedent {
  var berths = Map<Mark, Berth>()
  for mark, berth in precedent.berths {
    now: Mark = match mark {
      :home(service) => :home(services[service] else continue)
      :reference(service) => :reference(services[service] else continue)
      :tab(_) => mark
    }

    berths[now] = berth
  }

  Precedent { ..precedent, berths }
}

// The service that the call repeats for being crowded, if there is one.
fn crowded_end(drawn: DrawnCall) -> Size? {
  if drawn.crossing == drawn.usual { return none }
  match drawn.crossing {
    :tabs => none
    :repeat_caller => drawn.call.caller
    :repeat_callee => drawn.call.callee
  }
}

// The calls that repeat each crowded service, if it still is. A call is drawn as it was, unless one
// of its services has become or ceased to be heavily used or wide.
fn repeating_calls(
  record: Record,
  network: Network,
  services: [Size?],
  calls: [Size?],
) -> Map<Size, List<Size>> {
  usual = crossing.choose(network, record.settings.repeat_from)
  var repeating = Map<Size, List<Size>>(), kept = Set<Size>(), gave_up_tabs = Set<Size>()
  for earlier, drawn in record.calls {
    at = calls[earlier] else continue
    if usual[at] != drawn.usual { continue }

    kept.add(at)
    end = crowded_end(drawn) else continue
    service = services[end] else panic("a call that's still there has both of its services")
    repeating.get_or_insert(service, []).push(at)
    if drawn.usual is :tabs { gave_up_tabs.add(service) }
  }

  // A service that gave up tabs has no room for new ones either. One that only stood in for another
  // service's repeat may have, so its new calls get tabs.
  for at, call in network.calls {
    if kept.has(at) or usual[at] is not :tabs { continue }

    service = [call.caller, call.callee].first_where(end => gave_up_tabs.has(end)) else continue
    repeating[service].push(at)
  }

  repeating
}

// The services that have gained or lost a call.
fn rewired(record: Record, network: Network, services: [Size?], calls: [Size?]) -> Set<Size> {
  var found = Set<Size>()
  for earlier, drawn in record.calls {
    if calls[earlier] is not none { continue }
    found.extend([drawn.call.caller, drawn.call.callee].filter_map(end => services[end]))
  }

  for at, origin in origins(calls, network.calls.size) {
    if origin is none {
      found.extend([network.calls[at].caller, network.calls[at].callee])
    }
  }

  found
}

// What tells whether a unit is as it was.
pub data Changes {
  services: List<Size?>,  // where each of the record's is now
  units: Units,
  rewired: Set<Size>,
}

// Whether the service's unit has just its earlier members, none of which has gained or lost a call.
pub fn Changes.is_unit_same(
  self,
  record: Record,
  service: Size,
  was_member: fn(Home) -> Bool,
) -> Bool {
  var then = List<Size?>()
  for earlier, home in record.homes {
    if was_member(home) { then.push(@services[earlier]) }
  }

  now = @units.members(@units.unit_of[service])
  then.size == now.size and now.all(member => then.has(member) and not @rewired.has(member))
}

fn find_crowded(
  record: Record,
  network: Network,
  services: [Size?],
  calls: [Size?],
) -> List<Crowded> {
  proved require are_matched(record, network, services)
  claim every each in result {
    each.service < network.names.size
      and is_repeated_as_crowded(record, network.names[each.service])
  }

  repeating = repeating_calls(record, network, services, calls)
  changes = Changes {
    services,
    units: Units.of(network),
    rewired: rewired(record, network, services, calls),
  }

  Set.of(record.calls.filter_map(drawn => crowded_end(drawn))).keys().filter_map(earlier => {
    (service, home) = (try services[earlier], record.homes[earlier])
    is_unchanged = if home.unit is some(unit) {
      changes.is_unit_same(record, service, other => other.unit == unit)
    } else {
      older_records.is_unit_presumed_same(record, network, changes, service, home.page)
    }

    Crowded { service, calls: try repeating.get(service), is_unchanged }
  })
}

pub fn Earlier.new(record: Record, network: Network) -> Earlier {
  // An update takes the record's word only for services that the record repeats as crowded.
  claim were_all_crowded(record, network, result.still_crowded())

  services = find_services(record, network)
  calls = find_calls(record, network, services)
  Earlier {
    homes: origins(services, network.names.size).map(origin => record.homes[try origin].page),
    crowded: find_crowded(record, network, services, calls),
    numbered: record.numbered.map(call => calls[try call]),
    precedents: record.pages.map(page => renumbered(page.precedent, services)),
    spread_pages: Set.of(
      List
        .filled_by(record.pages.size, page => Size(page))
        .filter(page => record.pages[page].is_spread_out)
    ),
    tab_width: record.tab_width,
    wall_columns: record.wall_columns,
  }
}
