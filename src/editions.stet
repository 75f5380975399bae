// The codes in the sheets' corners, and which pages an update has changed.
import crc
import parallel
import ./atlas { Atlas }
import ./contacts { Contacts }
import ./map_page

// The fingerprint is a checksum of everything on the page but its code.
pub data Version { code: Text, fingerprint: Text }

pub data Editions {
  latest: Text,  // The overview and the index have this code.
  pages: List<Version>,
  is_revised: Bool,        // Until then, every sheet has the latest code.
  contacts: Text? = none,  // the fingerprint of those in the latest index
}

fn fingerprint(atlas: Atlas, page: Size) -> Text {
  crc.crc64(0, map_page.draw(atlas, page, "").svg()).hex(16)
}

pub fn Editions.first(atlas: Atlas, contacts: Contacts) -> Editions {
  claim result.contacts == contacts.fingerprint()

  given = contacts.fingerprint()
  latest = if given is some(sum) {
    crc.crc32(0, atlas.checksum + sum).hex(8)
  } else {
    atlas.checksum
  }

  pages = parallel.filled_by(atlas.layouts.size, page => {
    Version { code: latest, fingerprint: fingerprint(atlas, page) }
  })

  Editions { latest, pages, is_revised: false, contacts: given }
}

// Whether the page is new, or would differ on paper in more than its code.
spec fn Editions.has_changed(self, atlas: Atlas, page: Size) -> Bool {
  page >= @pages.size or @pages[page].fingerprint != fingerprint(atlas, page)
}

// Brings the codes up to date with the atlas, and returns the pages to reprint, in order. New
// contacts list no page, but they need a new code for the index.
pub fn Editions.revise(edit self, atlas: Atlas, contacts: Contacts) -> List<Size> {
  claim every page in 0..atlas.layouts.size {
    result.has(page) == (old self).has_changed(atlas, page)
  }

  // Any other page keeps its code.
  claim every page in 0..atlas.layouts.size {
    if result.has(page) { @pages[page].code == @latest } else { @pages[page] == (old @pages)[page] }
  }

  claim @contacts == contacts.fingerprint()
  claim if result.is_empty() and old @contacts == contacts.fingerprint() { self == old self }

  fingerprints = parallel.filled_by(atlas.layouts.size, page => fingerprint(atlas, page))
  listed = List
    .filled_by(fingerprints.size, page => Size(page))
    .filter(page => @pages.get(page)?.fingerprint != fingerprints[page])
  given = contacts.fingerprint()
  if listed.is_empty() and given == @contacts { return listed }

  // The last code goes into the next, so a page that's changed back still gets a new one.
  code = crc.crc32(0, "{@latest}{atlas.draft.network.title}{fingerprints}{given else ""}").hex(8)
  @pages = List.filled_by(fingerprints.size, page => {
    if listed.has(page) { Version { code, fingerprint: fingerprints[page] } } else { @pages[page] }
  })

  @latest = code
  @is_revised = true
  @contacts = given
  listed
}
