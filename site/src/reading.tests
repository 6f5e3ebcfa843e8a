// Reads the board back, as tiles. Things are found where the browser has really put them, so let
// them stop moving first.
import test_tabs { BrowserTab, css }
import ./rules/grid { Cell }

pub data Line { from: Cell, to: Cell }

// The tile under the middle of each thing that matches. The board is ten tiles wide, and the middle
// of the first is one tile in from its corner.
pub fn tiles_under(tab: BrowserTab, selector: Str) -> List<Cell> {
  things = css("#board {selector}")
  if tab.count(things) == 0 { return [] }
  board = tab.bounding_box(css("#board"))
  tile = board.width / 10.0
  tab.bounding_boxes(things).map(box => Cell {
    x: nearest((box.x + box.width / 2.0 - board.x) / tile) - 1,
    y: nearest((box.y + box.height / 2.0 - board.y) / tile) - 1,
  })
}

fn nearest(number: F64) -> Int { number.round().to_int() else panic("the board has no size") }

// The lines in the one glance that matches.
pub fn lines_in(tab: BrowserTab, glance: Str) -> List<Line> {
  List.filled_by(tab.count(css("{glance} line")), index => {
    line = css("{glance} line:nth-of-type({index + 1})")
    ends = ["x1", "y1", "x2", "y2"].map(name => {
      place = tab.attribute(line, name)?.to_int() else panic("a line has no {name}")
      expect place % 100 == 0
      place / 100
    })

    Line { from: Cell { x: ends[0], y: ends[1] }, to: Cell { x: ends[2], y: ends[3] } }
  })
}

pub fn lines_from(eye: Cell, targets: [Cell]) -> List<Line> {
  targets.map(target => Line { from: eye, to: target })
}

// The rows of "How the panic spread", each with a dash for every shopper that it's under.
pub fn trace_rows(tab: BrowserTab) -> List<Text> {
  entries = tab.texts(css(".entry"))
  List.filled_by(entries.size, index => {
    row = css(":nth-child({index + 1} of [role=treeitem])")
    level = tab.attribute(row, "aria-level")?.to_int() else panic("a row has no level")
    "{"- ".repeat(level - 1)}{entries[index]}"
  })
}
