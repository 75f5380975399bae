// What the records of earlier versions lack, and how an update makes up for it. From the oldest:
//
// - Before --update, there was no record, so such an atlas can only be replaced. Its page for
//   printing tells folder.stet which sheets it had, as it does when a record is lost.
// - Before contacts, there was no `Editions.contacts`. That reads as having none, which is right.
// - Before `Editions.guides`, nothing described the overview and the index. The page for printing
//   tells which sheets they had, and `renew_guides_if_in_doubt` judges whether they've changed. A
//   record goes on lacking them until an update gives some sheet a new code.
// - Before `Home.unit`, nothing said which services stayed together, so
//   `is_unit_presumed_same` judges whether a crowded service's group has changed. Any update fills
//   the units in.
import ./atlas { Atlas }
import ./book { Book }
import ./contacts { Contacts }
import ./earlier { Changes }
import ./folder
import ./network { Call, Network }
import ./record { Record }
import ./update { Update }

// The line with a sheet's title, as much of it as the heading has room for.
fn title_line(contents: Str) -> Text? {
  try contents.lines().first_where(line => line.starts_with(`<text class="strong" `))
}

// The overview's lines took other courses then, so a sheet that has to be made again may differ.
fn is_overview_in_doubt(record: Record, drawn: Book, out: Path) -> Bool {
  may_have_lines = not record.numbered.is_empty()
  may_have_lines and drawn.overview.any(sheet => folder.saved_version(out, sheet) is none)
}

// The index may show more of the title than page 1 does. One of several sheets has longer headings,
// and so never does. But up to nine sheets have always been doubted too, and still are, so that the
// same update gives the same codes.
fn is_title_in_doubt(drawn: Book, out: Path) -> Bool {
  title = title_line(drawn.index[0].contents)
  drawn.index.size <= 9
    and title != title_line(drawn.pages[0].contents)
    and title != title_line(folder.saved_version(out, drawn.index[0]) else "")
}

// Unchanged pages vouch for the overview and the index, except for the spaces where a page wraps a
// name, the overview's lines and the end of the title.
fn are_guides_in_doubt(record: Record, made: Atlas, contacts: Contacts, out: Path) -> Bool {
  if record.homes.map(home => home.name) != made.draft.network.names { return true }

  drawn = Book.new(made, contacts, record.editions)
  is_overview_in_doubt(record, drawn, out) or is_title_in_doubt(drawn, out)
}

// Gives the overview and the index a new code if they weren't recorded, the update found no change,
// and yet those in the folder `out` may differ from what would be drawn now.
pub fn renew_guides_if_in_doubt(edit done: Update, record: Record, contacts: Contacts, out: Path) {
  // The plan, the pages' codes and the report stay as the ordinary update made them.
  claim identical(done, Update {
    ..old done,
    editions: done.editions,
    has_new_code: done.has_new_code,
  })

  claim done.editions.pages == (old done).editions.pages
    and done.editions.contacts == (old done).editions.contacts

  claim if (old done).editions.guides is not none { identical(done, old done) }

  if done.editions.guides is none and are_guides_in_doubt(record, done.atlas, contacts, out) {
    done.editions.renew_guides(done.atlas, contacts)
    done.has_new_code = true
  }
}

// A crowded service's unit is taken to have been all of its earlier page. But a loop can crowd a
// service on a page that others then join, so one with a loop is given the benefit of the doubt if
// no call at all has changed.
pub fn is_unit_presumed_same(
  record: Record,
  network: Network,
  changes: Changes,
  service: Size,
  page: Size,
) -> Bool {
  changes.rewired.is_empty() and network.calls.has(Call { caller: service, callee: service })
    or changes.is_unit_same(record, service, home => home.page == page)
}
