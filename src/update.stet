// Brings a recorded atlas up to date with a network, and finds what its owner has to be told.
import ./atlas { Atlas }
import ./earlier { Earlier }
import ./editions { Editions }
import ./index
import ./network { Network }
import ./record { Record }

pub data Update {
  atlas: Atlas,
  editions: Editions,
  listed: List<Size>,  // the pages to reprint
  moved: List<Text>,   // the services whose home page has changed, in the index's order
}

pub fn Update.new(record: Record, services: Network) -> Update {
  settings = record.settings
  ordered = earlier.in_order(services, record)
  before = Earlier.new(record, ordered)
  made = atlas.revise(ordered, settings.sheet(), settings.repeat_from, before)

  var editions = copy record.editions
  listed = editions.revise(made)
  moved = index.order(ordered.names).filter(service => {
    before.homes[service] is some(page) and page != made.spot(service).page
  })

  Update { atlas: made, editions, listed, moved: moved.map(service => ordered.names[service]) }
}
