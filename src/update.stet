// Brings a recorded atlas up to date with a network, and finds what its owner has to be told.
import ./atlas { Atlas }
import ./contacts { Contacts }
import ./earlier { Earlier }
import ./editions { Editions }
import ./index
import ./moves
import ./network { Network }
import ./record { Record }
import ./repeats
import ./units { Units }

pub data Update {
  atlas: Atlas,
  editions: Editions,
  listed: List<Size>,      // the pages to reprint
  has_new_contacts: Bool,  // If so, the index has to be reprinted even if no page does.
  moved: List<Text>,       // the services whose home page has changed, in the index's order
}

fn revised(record: Record, network: Network, before: Earlier) -> Atlas {
  // The paper, the text size and the number that makes a service heavily used are inherited.
  claim if succeeds {
    result.sheet.text_size == record.settings.text_size
      and result.sheet.is_on(record.settings.paper, record.settings.is_portrait)
  }

  claim if succeeds {
    repeats.are_calls_drawn_as_allowed(result.draft, Units.of(network), record.settings.repeat_from)
  }

  atlas.revise(network, record.settings.sheet(), record.settings.repeat_from, before)
}

pub fn Update.new(record: Record, services: Network, contacts: Contacts) -> Update {
  // It's an atlas of these services, and none has moved without a reason.
  claim if succeeds { result.atlas.draft.network.is_rearranged(services) }
  claim if succeeds {
    draft = result.atlas.draft
    moves.are_all_allowed(draft, Units.of(draft.network), Earlier.new(record, draft.network).homes)
  }

  claim if succeeds {
    result.has_new_contacts == (record.editions.contacts != contacts.fingerprint())
  }

  ordered = earlier.in_order(services, record)
  before = Earlier.new(record, ordered)
  made = revised(record, ordered, before)

  var editions = copy record.editions
  listed = editions.revise(made, contacts)
  moved = index.order(ordered.names).filter(service => {
    before.homes[service] is some(page) and page != made.spot(service).page
  })

  Update {
    atlas: made,
    editions,
    listed,
    has_new_contacts: editions.contacts != record.editions.contacts,
    moved: moved.map(service => ordered.names[service]),
  }
}
