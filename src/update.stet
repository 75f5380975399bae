// Brings a recorded atlas up to date with a network, and finds what its owner has to be told.
import ./atlas { Atlas }
import ./book { Book, File }
import ./contacts { Contacts }
import ./earlier { Earlier }
import ./editions { Editions }
import ./index
import ./moves
import ./network { Network }
import ./record { Record }
import ./repeats
import ./units { Units }

pub data Update {
  atlas: Atlas,
  editions: Editions,
  pages_to_reprint: List<Size>,
  has_new_code: Bool,  // If so, the overview and the index are reprinted even if no page is.
  has_new_contacts: Bool,
  moved: List<Text>,  // the services whose home page has changed, in the index's order
}

fn revised(record: Record, network: Network, before: Earlier) -> Atlas {
  // The claim on repeats lets these services off, so they have to come from the record.
  proved require earlier.were_all_crowded(record, network, before.still_crowded())

  // The paper, the text size and the number that makes a service heavily used are inherited.
  claim if succeeds {
    result.sheet.text_size == record.settings.text_size
      and result.sheet.is_on(record.settings.paper, record.settings.is_portrait)
  }

  claim if succeeds {
    repeats.are_calls_drawn_as_allowed(
      result.draft,
      Units.of(network),
      record.settings.repeat_from,
      before.still_crowded(),
    )
  }

  atlas.revise(network, record.settings.sheet(), record.settings.repeat_from, before)
}

pub fn Update.new(record: Record, services: Network, contacts: Contacts) -> Update {
  // It's an atlas of these services, and none has moved without a reason.
  claim if succeeds { result.atlas.draft.network.is_rearranged(services) }
  claim if succeeds {
    draft = result.atlas.draft
    moves.are_all_allowed(draft, Units.of(draft.network), Earlier.new(record, draft.network).homes)
  }

  claim if succeeds {
    result.has_new_contacts == (record.editions.contacts != contacts.fingerprint())
  }

  // A listed page always means a new code.
  claim if succeeds { result.pages_to_reprint.is_empty() or result.has_new_code }

  ordered = earlier.in_order(services, record)
  before = Earlier.new(record, ordered)
  made = revised(record, ordered, before)

  var editions = copy record.editions
  pages_to_reprint = editions.revise(made, contacts)
  moved = index.order(ordered.names).filter(service => {
    before.homes[service] is some(page) and page != made.spot(service).page
  })

  Update {
    atlas: made,
    editions,
    pages_to_reprint,
    has_new_code: editions != record.editions,
    has_new_contacts: editions.contacts != record.editions.contacts,
    moved: moved.map(service => ordered.names[service]),
  }
}

// An update that gives no sheet a new code leaves the last one's page for reprinting alone.
pub fn Update.files(self, contacts: Contacts) -> List<File> {
  drawn = Book.new(@atlas, contacts, @editions)
  var files = drawn.files()
  if @has_new_code { files.push(drawn.reprint_page(@pages_to_reprint)) }
  files
}
