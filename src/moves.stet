// Which services an update may move to another page. `homes` has each one's earlier page.
//
// These definitions are only for claims.
import ./draft { Draft }
import ./grid { Sizing }
import ./network { Network }
import ./units { Units }

// The service has to stay together with one that wasn't on its page.
pub spec fn is_joined_to_stranger(units: Units, homes: [Size?], service: Size) -> Bool {
  any other, unit in units.unit_of {
    units.has(unit, service) and homes.get(other) != homes.get(service)
  }
}

// In this draft the page has no home that it didn't have before.
pub spec fn has_no_strangers(attempt: Draft, homes: [Size?], page: Size) -> Bool {
  every service, home in homes {
    service < attempt.plan.figures.size
      and if attempt.plan.figures[service].page == page { home == page }
  }
}

// A try at drawing the page failed, although no service had come to it.
pub spec fn is_outgrown(network: Network, sizing: Sizing, homes: [Size?], page: Size) -> Bool {
  opaque
  any attempt: Draft {
    attempt.is_of(network, sizing)
      and attempt.cannot_draw(page)
      and has_no_strangers(attempt, homes, page)
  }
}

// The service is on its earlier page, if it had one, or there's one of the two reasons to move it.
pub spec fn is_allowed(
  network: Network,
  sizing: Sizing,
  units: Units,
  homes: [Size?],
  service: Size,
  now: Size?,
) -> Bool {
  if homes.get(service) is some(some(page)) {
    now == page
      or is_joined_to_stranger(units, homes, service)
      or is_outgrown(network, sizing, homes, page)
  }
}

pub spec fn are_all_allowed(draft: Draft, units: Units, homes: [Size?]) -> Bool {
  every service in 0..units.unit_of.size {
    service < draft.plan.figures.size
      and is_allowed(
        draft.network,
        draft.sizing,
        units,
        homes,
        service,
        draft.plan.figures[service].page,
      )
  }
}
