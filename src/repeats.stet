// Which services an atlas may repeat. Any other call between two pages has to have tabs.
//
// These definitions are only for claims.
import ./crossing
import ./draft { Draft }
import ./grid { Sizing }
import ./network { Network }
import ./plan
import ./units { Units }

// The unit's services have a page to themselves in this draft, and even so it can't be drawn.
pub spec fn is_stuck_alone(attempt: Draft, units: Units, unit: Size, page: Size) -> Bool {
  attempt.cannot_draw(page) and every service, each in units.unit_of {
    service < attempt.plan.figures.size
      and (attempt.plan.figures[service].page == page) == (each == unit)
  }
}

// The unit's services and calls outnumber the squares of any page that names this service, which is
// one of its own or at the other end of one of its calls.
pub spec fn is_too_bulky(
  network: Network,
  sizing: Sizing,
  units: Units,
  unit: Size,
  service: Size,
) -> Bool {
  units.is_near(network.calls, unit, service)
    and sizing.capacities.get(service) is some(squares)
    and units.bulk(network.calls, unit) > squares
}

// The unit is too bulky for a page, or it failed to fit on one that had nothing else.
pub spec fn is_crowded(network: Network, sizing: Sizing, units: Units, unit: Size) -> Bool {
  opaque
  (any service: Size { is_too_bulky(network, sizing, units, unit, service) })
    or any attempt: Draft {
      attempt.is_of(network, sizing)
        and any page: Size { is_stuck_alone(attempt, units, unit, page) }
    }
}

// The claims on an update pass `Earlier.still_crowded`, which has the services that it doesn't try
// again. A fresh atlas has no record to take the word of, so the claims on it pass this.
pub spec fn none_still_crowded() -> [Size] { [] }

// The service's unit is crowded, or an update takes the record's word that it is.
pub spec fn is_in_crowd(
  network: Network,
  sizing: Sizing,
  units: Units,
  still_crowded: [Size],
  service: Size,
) -> Bool {
  still_crowded.has(service)
    or service < units.unit_of.size and is_crowded(network, sizing, units, units.unit_of[service])
}

// A call between two pages goes to a repeat if its callee is heavily used, or else comes from one
// if its caller is wide, and otherwise has tabs. The only exception is that a crowded service may
// be repeated.
pub spec fn are_calls_drawn_as_allowed(
  draft: Draft,
  units: Units,
  repeat_from: Int,
  still_crowded: [Size],
) -> Bool {
  opaque
  (network, figures) = (draft.network, draft.plan.figures)
  every at, call in network.calls {
    drawing = draft.plan.drawings[at]
    plan.is_drawn_as(figures, drawing, call, crossing.usual(network.calls, call, repeat_from))
      or plan.is_drawn_as(figures, drawing, call, :repeat_caller)
        and is_in_crowd(network, draft.sizing, units, still_crowded, call.caller)
      or plan.is_drawn_as(figures, drawing, call, :repeat_callee)
        and is_in_crowd(network, draft.sizing, units, still_crowded, call.callee)
  }
}

// No call from a wide caller is cut, however crowded the pages are.
pub spec fn are_wide_calls_whole(draft: Draft, repeat_from: Int) -> Bool {
  opaque
  every at, call in draft.network.calls {
    if crossing.is_wide_caller(draft.network.calls, call.caller, repeat_from) {
      draft.plan.drawings[at] is :whole(_)
    }
  }
}

// No service is repeated unless it's heavily used, a wide caller or crowded.
pub spec fn are_all_needed(
  draft: Draft,
  units: Units,
  repeat_from: Int,
  still_crowded: [Size],
) -> Bool {
  opaque
  every figure in draft.plan.figures {
    if figure.role is :reference(service) {
      crossing.is_heavily_used(draft.network.calls, service, repeat_from)
        or crossing.is_wide_caller(draft.network.calls, service, repeat_from)
        or is_in_crowd(draft.network, draft.sizing, units, still_crowded, service)
    }
  }
}
