// Reads back what the page shows.
import test_tabs { BrowserTab, css }
import ./rules/grid { Cell }

pub data Line { from: Cell, to: Cell }

// The tile under the middle of each thing that matches, where the browser has really put it, so let
// it stop moving first. The board is ten tiles wide, and the middle of the first is one tile in
// from its corner.
pub fn tiles_under(tab: BrowserTab, selector: Str) -> List<Cell> {
  things = css("#board {selector}")
  if tab.count(things) == 0 { return [] }
  board = tab.bounding_box(css("#board"))
  tile = board.width / 10.0
  tab.bounding_boxes(things).map(box => Cell {
    x: nearest((box.x + box.width / 2.0 - board.x) / tile) - 1,
    y: nearest((box.y + box.height / 2.0 - board.y) / tile) - 1,
  })
}

fn nearest(number: F64) -> Int { number.round().to_int() else panic("the board has no size") }

// The lines in the one glance that matches.
pub fn lines_in(tab: BrowserTab, glance: Str) -> List<Line> {
  List.filled_by(tab.count(css("{glance} line")), index => {
    line = css("{glance} line:nth-of-type({index + 1})")
    ends = ["x1", "y1", "x2", "y2"].map(name => {
      place = tab.attribute(line, name)?.to_int() else panic("a line has no {name}")
      expect place % 100 == 0
      place / 100
    })

    Line { from: Cell { x: ends[0], y: ends[1] }, to: Cell { x: ends[2], y: ends[3] } }
  })
}

pub fn lines_from(eye: Cell, targets: [Cell]) -> List<Line> {
  targets.map(target => Line { from: eye, to: target })
}

// The shelves' counts, as in "2 4".
pub fn stacks(tab: BrowserTab) -> Text { tab.texts(css(".stack-size")).join(" ") }

// How each shopper in the list is getting on, as in "Has her bag".
pub fn news(tab: BrowserTab) -> List<Text> { tab.texts(css(".news")) }

// The tags in the list of shoppers, as in "in 3".
pub fn due(tab: BrowserTab) -> List<Text> { tab.texts(css(".due")) }

// The rows of "How the panic spread", each with a dash for every shopper that it's under.
pub fn trace_rows(tab: BrowserTab) -> List<Text> {
  entries = tab.texts(css(".entry"))
  List.filled_by(entries.size, index => {
    row = css(":nth-child({index + 1} of [role=treeitem])")
    level = tab.attribute(row, "aria-level")?.to_int() else panic("a row has no level")
    "{"- ".repeat(level - 1)}{entries[index]}"
  })
}
