// The codes in the sheets' corners, and which sheets an update has changed.
import crc
import parallel
import ./atlas { Atlas }
import ./canvas { Canvas }
import ./contacts { Contacts }
import ./index
import ./map_page
import ./overview

// The fingerprint is a checksum of everything on the page but its code.
pub data Version { code: Text, fingerprint: Text }

// The fingerprint of each sheet of the overview and the index.
pub data Guides { overview: List<Text>, index: List<Text> }

pub data Editions {
  latest: Text,  // The overview and the index have this code.
  pages: List<Version>,
  is_revised: Bool,        // Until then, every sheet has the latest code.
  contacts: Text? = none,  // the fingerprint of those in the latest index
  guides: Guides? = none,  // older_records.stet makes up for a record that lacks them.
}

fn checksum(sheet: Canvas) -> Text { crc.crc64(0, sheet.svg()).hex(16) }

fn fingerprint(atlas: Atlas, page: Size) -> Text { checksum(map_page.draw(atlas, page, "")) }

fn Guides.new(atlas: Atlas, contacts: Contacts) -> Guides {
  pages = atlas.layouts.map(_ => Version { code: "", fingerprint: "" })
  blank = Editions { latest: "", pages, is_revised: false }
  Guides {
    overview: overview.draw(atlas, blank).map(sheet => checksum(sheet)),
    index: index.draw(atlas, contacts, "").map(sheet => checksum(sheet)),
  }
}

pub fn Editions.first(atlas: Atlas, contacts: Contacts) -> Editions {
  claim result.contacts == contacts.fingerprint() and result.guides == Guides.new(atlas, contacts)

  given = contacts.fingerprint()
  latest = if given is some(sum) {
    crc.crc32(0, atlas.checksum + sum).hex(8)
  } else {
    atlas.checksum
  }

  pages = parallel.filled_by(atlas.layouts.size, page => {
    Version { code: latest, fingerprint: fingerprint(atlas, page) }
  })

  Editions {
    latest,
    pages,
    is_revised: false,
    contacts: given,
    guides: Guides.new(atlas, contacts),
  }
}

// Whether the page is new, or would differ on paper in more than its code.
spec fn Editions.has_changed(self, atlas: Atlas, page: Size) -> Bool {
  page >= @pages.size or @pages[page].fingerprint != fingerprint(atlas, page)
}

// Whether the overview and the index are as they were, as far as the record tells.
spec fn Editions.has_guides(self, atlas: Atlas, contacts: Contacts) -> Bool {
  @contacts == contacts.fingerprint()
    and (@guides is none or @guides == Guides.new(atlas, contacts))
}

// Gives the overview and the index the next code, given the fingerprints of what's on the sheets.
// The last code goes into it, so a page that's changed back still gets a new one.
fn Editions.advance(edit self, pages: [Text], guides: Guides, contacts: Text?) {
  @latest = crc.crc32(0, "{@latest}{pages}{guides}{contacts else ""}").hex(8)
  @is_revised = true
  @contacts = contacts
  @guides = guides
}

// Brings the codes up to date with the atlas, and returns the pages to reprint, in order. The
// overview and the index may need a new code even if no page does.
pub fn Editions.revise(edit self, atlas: Atlas, contacts: Contacts) -> List<Size> {
  claim every page in 0..atlas.layouts.size {
    result.has(page) == (old self).has_changed(atlas, page)
  }

  claim result.is_empty() or self != old self

  // Any other page keeps its code.
  claim every page in 0..atlas.layouts.size {
    if result.has(page) { @pages[page].code == @latest } else { @pages[page] == (old @pages)[page] }
  }

  claim @contacts == contacts.fingerprint()

  // The overview and the index keep their code only if they're as they were, or weren't recorded.
  claim @guides == Guides.new(atlas, contacts) or @guides is none and self == old self
  claim if result.is_empty() and (old self).has_guides(atlas, contacts) { self == old self }

  fingerprints = parallel.filled_by(atlas.layouts.size, page => fingerprint(atlas, page))
  changed = List
    .filled_by(fingerprints.size, page => Size(page))
    .filter(page => @pages.get(page)?.fingerprint != fingerprints[page])
  (given, guides) = (contacts.fingerprint(), Guides.new(atlas, contacts))
  has_same_guides = given == @contacts and (@guides is none or @guides == guides)
  if changed.is_empty() and has_same_guides { return changed }

  @advance(fingerprints, guides, given)
  @pages = List.filled_by(fingerprints.size, page => {
    if changed.has(page) {
      Version { code: @latest, fingerprint: fingerprints[page] }
    } else {
      @pages[page]
    }
  })

  changed
}

// Gives the overview and the index a new code, although `revise` found no change.
pub fn Editions.renew_guides(edit self, atlas: Atlas, contacts: Contacts) {
  claim @pages == old @pages and @contacts == old @contacts
  claim @guides == Guides.new(atlas, contacts)

  @advance(@pages.map(page => page.fingerprint), Guides.new(atlas, contacts), @contacts)
}
