// Brings a recorded atlas up to date with a network, and finds what its owner has to be told.
import ./atlas { Atlas }
import ./book { Book, File }
import ./contacts { Contacts }
import ./earlier { Earlier }
import ./editions { Editions }
import ./folder
import ./index
import ./moves
import ./network { Network }
import ./record { Record }
import ./repeats
import ./units { Units }

pub data Update {
  atlas: Atlas,
  editions: Editions,
  pages_to_reprint: List<Size>,
  has_new_code: Bool,  // If so, the overview and the index are reprinted even if no page is.
  has_new_contacts: Bool,
  moved: List<Text>,  // the services whose home page has changed, in the index's order
}

fn revised(record: Record, network: Network, before: Earlier) -> Atlas {
  // The paper, the text size and the number that makes a service heavily used are inherited.
  claim if succeeds {
    result.sheet.text_size == record.settings.text_size
      and result.sheet.is_on(record.settings.paper, record.settings.is_portrait)
  }

  claim if succeeds {
    repeats.are_calls_drawn_as_allowed(
      result.draft,
      Units.of(network),
      record.settings.repeat_from,
      before.still_crowded,
    )
  }

  atlas.revise(network, record.settings.sheet(), record.settings.repeat_from, before)
}

// For a record that has no fingerprints of the overview and the index. Unchanged pages vouch for
// those, except for the end of a title and the spaces where a name is wrapped. And its overview's
// lines took other courses, so a sheet that has to be made again mustn't keep its code.
fn are_guides_in_doubt(record: Record, made: Atlas, contacts: Contacts, found: [File]) -> Bool {
  if record.homes.map(home => home.name) != made.draft.network.names { return true }

  drawn = Book.new(made, contacts, record.editions)
  if not record.numbered.is_empty() and drawn.overview.any(sheet => kept(found, sheet) is none) {
    return true
  }

  // An index of several sheets has longer headings, and so no more of the title than page 1.
  title = book.title_line(drawn.index[0].contents)
  drawn.index.size < 10
    and title != book.title_line(drawn.pages[0].contents)
    and title != book.title_line(kept(found, drawn.index[0])?.contents else "")
}

fn kept(found: [File], sheet: File) -> File? {
  found.first_where(
    file => file.name == sheet.name and folder.is_same_version(file.contents, sheet)
  )
}

// `found` has the folder's overview and index, which only matter if the record doesn't describe
// them.
pub fn Update.new(
  record: Record,
  services: Network,
  contacts: Contacts,
  found: [File] = [],
) -> Update {
  // It's an atlas of these services, and none has moved without a reason.
  claim if succeeds { result.atlas.draft.network.is_rearranged(services) }
  claim if succeeds {
    draft = result.atlas.draft
    moves.are_all_allowed(draft, Units.of(draft.network), Earlier.new(record, draft.network).homes)
  }

  claim if succeeds {
    result.has_new_contacts == (record.editions.contacts != contacts.fingerprint())
  }

  // A listed page always means a new code.
  claim if succeeds { result.pages_to_reprint.is_empty() or result.has_new_code }

  ordered = earlier.in_order(services, record)
  before = Earlier.new(record, ordered)
  made = revised(record, ordered, before)

  var editions = copy record.editions
  pages_to_reprint = editions.revise(made, contacts)
  if editions.guides is none and are_guides_in_doubt(record, made, contacts, found) {
    _ = editions.revise(made, contacts, is_forced: true)
  }

  moved = index.order(ordered.names).filter(service => {
    before.homes[service] is some(page) and page != made.spot(service).page
  })

  Update {
    atlas: made,
    editions,
    pages_to_reprint,
    has_new_code: editions != record.editions,
    has_new_contacts: editions.contacts != record.editions.contacts,
    moved: moved.map(service => ordered.names[service]),
  }
}

// An update that gives no sheet a new code leaves the last one's page for reprinting alone.
pub fn Update.files(self, contacts: Contacts) -> List<File> {
  drawn = Book.new(@atlas, contacts, @editions)
  var files = drawn.files()
  if @has_new_code { files.push(drawn.reprint_page(@pages_to_reprint)) }
  files
}
