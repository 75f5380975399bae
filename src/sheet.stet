// The paper, and how it's divided into a heading, a body and a footer.
//
// Layout is done in steps. A step is the width of one character, which is 0.6 of the text size, and
// a line of text is two steps high. So a larger text size makes the paper fewer steps wide, and no
// drawing ever has to be scaled to fit.
import ./geometry { Rect }
import ./lettering

// The sides are in tenths of a point.
pub table Paper | short_side: Int | long_side: Int {
  a4            | 5953            | 8419
  a3            | 8419            | 11906
  a2            | 11906           | 16838
  letter        | 6120            | 7920
  tabloid       | 7920            | 12240
}

// In points.
pub type TextSize = Int where it >= 4, "has to be 4 or more"

pub data TextTooLarge {}

pub const line_height = 2
pub const heading_height = 5
const margin = 284          // 10 mm, which most printers can't reach.
const narrowest_sheet = 44  // A heading has a page number and an edition code side by side.

const key = "Arrows run from caller to callee. Wires join only at a dot. A tab marked #7 p4 C2 "
  + "goes to #7 on page 4, in square C2. A dashed box is a repeat, and gives its home."

pub data Sheet {
  text_size: TextSize,
  paper_width: Int,   // in tenths of a point
  paper_height: Int,  // in tenths of a point
  width: Int,         // in steps, inside the margins
  height: Int,        // in steps, inside the margins
}

// The sheet has that paper's two sides, and is taller than it's wide only if it's portrait.
pub spec fn Sheet.is_on(self, paper: Paper, is_portrait: Bool) -> Bool {
  min(@paper_width, @paper_height) == paper.short_side
    and max(@paper_width, @paper_height) == paper.long_side
    and (@paper_height > @paper_width) == is_portrait
}

pub fn Sheet.new(paper: Paper, is_portrait: Bool, text_size: TextSize) -> Sheet {
  claim if succeeds {
    result.text_size == text_size and result.is_on(paper, is_portrait)
  }

  paper_width = if is_portrait { paper.short_side } else { paper.long_side }
  paper_height = if is_portrait { paper.long_side } else { paper.short_side }
  width = (paper_width - 2 * margin) / 6 / text_size
  height = (paper_height - 2 * margin) / 6 / text_size
  if width < narrowest_sheet { fail TextTooLarge {} }

  Sheet { text_size, paper_width, paper_height, width, height }
}

// In tenths of a point.
pub fn Sheet.step(self) -> Int { 6 * @text_size }

pub fn Sheet.key_lines(self) -> List<Text> { lettering.wrap(key, @width) }

pub fn Sheet.body(self) -> Rect {
  footer_height = @key_lines().size * line_height + 1
  Rect { left: 0, top: heading_height, right: @width, bottom: @height - footer_height }
}

test "the steps stay inside the margins" {
  sheet = Sheet.new(each(Paper.all), each(false, true), each(4, 8, 13, 20))
  expect sheet.width * sheet.step() <= sheet.paper_width - 568
  expect sheet.height * sheet.step() <= sheet.paper_height - 568
  expect sheet.body().height() > 0
}

// Another line would take room from every page, and so cut the atlas differently.
test "the key takes just the room that it did before it told of dots" {
  before = "Arrows run from caller to callee. A tab marked #7 p4 C2 is continued by tab #7 on "
    + "page 4, in square C2. A dashed box repeats a service, and says where its home is."
  expect key.size <= before.size

  sheet = Sheet.new(each(Paper.all), each(false, true), each(4..=62)) catch _ { return }
  expect sheet.key_lines().size == lettering.wrap(before, sheet.width).size
}

expect Sheet.new(:a4, false, 8).width == 163
expect Sheet.new(:a4, false, 40) fails TextTooLarge {}
expect Sheet.new(:a4, false, Int.max_value()) fails TextTooLarge {}
