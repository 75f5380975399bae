// What a run saves beside the sheets, so that a later one can update them.
import crc
import json { Json }
import ./atlas { Atlas }
import ./crossing { Crossing }
import ./draft { Precedent }
import ./editions { Editions }
import ./network { Call }
import ./sheet { Paper, Sheet, TextSize }
import ./units { Units }

pub type CallerCount = Int where it >= 1, "has to be 1 or more"

// The options that an update inherits.
pub data Settings { paper: Paper, is_portrait: Bool, text_size: TextSize, repeat_from: CallerCount }

pub fn Settings.sheet(self) -> Sheet { Sheet.new(@paper, @is_portrait, @text_size) }

// Services that stay together have the same unit. older_records.stet makes up for a record that
// doesn't say.
pub data Home { name: Text, page: Size, unit: Size? = none }

// The two crossings differ if the call repeats a crowded service.
pub data DrawnCall { call: Call, usual: Crossing, crossing: Crossing }

pub data Page { precedent: Precedent, is_spread_out: Bool }

pub data Record {
  settings: Settings,
  tab_width: Size,
  wall_columns: Size,
  homes: List<Home>,
  calls: List<DrawnCall>,
  numbered: List<Size?>,  // the call that has each tab number from 1 up, if any
  pages: List<Page>,
  editions: Editions,
}
  where wall_columns > 0
    and editions.pages.size == pages.size
    and homes.all(home => home.page < pages.size)
    and calls.all(drawn => drawn.call.caller < homes.size and drawn.call.callee < homes.size)
    and numbered.all(call => call is not some(at) or at < calls.size)

pub Record is Json { is_saved = true }

pub data Damaged {}

pub const file_name = "atlas-record.txt"

const heading = "Service Diagram Atlas keeps this file for --update. Checksum: "

pub fn Record.new(made: Atlas, settings: Settings, editions: Editions) -> Record {
  (draft, network) = (made.draft, made.draft.network)
  var numbered = List<Size?>()
  for at, drawing in draft.plan.drawings {
    if drawing is :cut(leaving, _) and draft.plan.figures[leaving.to].role is :tab(tab) {
      numbered.grow_to(tab.number, none)
      numbered[tab.number - 1] = at
    }
  }

  usual = crossing.choose(network, settings.repeat_from)
  units = Units.of(network)
  Record {
    settings,
    tab_width: draft.sizing.tab_width,
    wall_columns: draft.wall.columns,
    homes: List.filled_by(network.names.size, service => {
      Home {
        name: network.names[service],
        page: draft.plan.figures[service].page,
        unit: units.unit_of[service],
      }
    }),
    calls: List.filled_by(network.calls.size, at => {
      DrawnCall { call: network.calls[at], usual: usual[at], crossing: made.crossings[at] }
    }),
    numbered,
    pages: List.filled_by(made.layouts.size, page => Page {
      precedent: draft.precedent(made.layouts[page]),
      is_spread_out: draft.grids[page] != draft.usual_grid(page),
    }),
    editions,
  }
}

fn first_line(body: Str) -> Text { heading + crc.crc32(0, body).hex(8) }

pub fn Record.contents(self) -> Text {
  body = json.encode(self)
  "{first_line(body)}\n{body}\n"
}

// Whether an atlas made this file, even if it has been damaged since.
pub fn is_record(contents: [u8]) -> Bool { contents.starts_with(heading) }

// The checksum catches damage that would still read as some other atlas.
pub fn parse(contents: [u8]) -> Record {
  [first, body] = (contents.utf8() else fail Damaged {}).lines() else fail Damaged {}
  if first != first_line(body) { fail Damaged {} }
  json.decode_saved<Record>(body) catch _ { fail Damaged {} }
}
