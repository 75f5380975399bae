// Makes and updates atlases in memory, for the tests that don't need the command or a folder.
import ./atlas { Atlas }
import ./book { Book, File }
import ./contacts { Contacts }
import ./editions { Editions }
import ./network
import ./record { Record, Settings }
import ./samples { network_of }
import ./sheet { Paper, Sheet }
import ./update { Update }

// Just the plan and the layouts, on A4.
pub fn built(text: Str, text_size: Int = 8, repeat_from: Int = 8) -> Atlas {
  atlas.build(network_of(text), Sheet.new(:a4, false, text_size), repeat_from)
}

// An atlas and its record, with what the last update reported.
pub data Binder {
  atlas: Atlas,
  contacts: Contacts,
  record: Record,
  pages_to_reprint: List<Size> = [],
  moved: List<Text> = [],
}

pub fn Binder.new(
  text: Str,
  text_size: Int = 8,
  repeat_from: Int = 8,
  paper: Paper = :a4,
  is_portrait: Bool = false,
) -> Binder {
  settings = Settings { paper, is_portrait, text_size, repeat_from }
  input = network.parse_input(text)
  made = atlas.build(input.network, settings.sheet(), repeat_from)
  kept = Record.new(made, settings, Editions.first(made, input.contacts))
  Binder { atlas: made, contacts: input.contacts, record: kept }
}

// The record is written out and read back, as it would be between two runs.
pub fn Binder.updated(self, text: Str) -> Binder {
  saved = record.parse(@record.contents()) catch _ { panic("a record reads back") }
  input = network.parse_input(text)
  done = Update.new(saved, input.network, input.contacts)
  Binder {
    atlas: done.atlas,
    contacts: input.contacts,
    record: Record.new(done.atlas, saved.settings, done.editions),
    pages_to_reprint: done.pages_to_reprint,
    moved: done.moved,
  }
}

// Its sheets, and both of the pages for printing them.
pub fn Binder.files(self) -> List<File> {
  drawn = Book.new(@atlas, @contacts, @record.editions)
  drawn.files() + [drawn.reprint_page(@pages_to_reprint)]
}

pub fn Binder.page_of(self, name: Str) -> Size {
  (@record.homes.first_where(home => home.name == name) else panic("there's no {name}")).page
}
