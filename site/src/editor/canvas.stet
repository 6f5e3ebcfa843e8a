// The editor's board, on which each tile is a button.
import ../board/figures { DisplayScreen, SugarShelf }
import ../board/layout { frame, middle }
import ../board/scenery { At, Scenery }
import ../rules/design { Square, squares }
import ../rules/grid { Cell }
import ../rules/story
import ./editing

// Tab stops at just this tile, and the arrow keys go to the rest.
var tab_stop = Cell { x: 0, y: 0 }

fn focus(cell: Cell) { Window.focus("square-{cell.x}-{cell.y}") }

table step_for(key: Str) -> (Int, Int)? {
  "ArrowLeft"  => (-1, 0)
  "ArrowRight" => (1, 0)
  "ArrowUp"    => (0, -1)
  "ArrowDown"  => (0, 1)
  else         => none
}

pub view Canvas() {
  floor = editing.floor
  outer = frame(floor)

  <svg
    id="canvas"
    viewBox="{outer.left} {outer.top} {outer.width} {outer.height}"
    role="group"
    aria-label="The shop’s tiles"
  >
    <Scenery floor={floor} customers={editing.customers}/>
    <g aria-hidden="true">
      for shelf in floor.shelves key shelf.cell {
        <At point={middle(shelf.cell)} class="shelf"><SugarShelf bags={shelf.bags}/></At>
      }
      for cell in floor.screens key cell { <At point={middle(cell)}><DisplayScreen/></At> }
      // The problems name each tile by these numbers.
      for x in 0..floor.width { <text class="ruler" x={x * 100} y="-66">"{x + 1}"</text> }
      for y in 0..floor.height { <text class="ruler" x="-75" y={y * 100 + 9}>"{y + 1}"</text> }
    </g>
    for square in squares() key square { <SquareButton square={square}/> }
  </svg>
}

view SquareButton(square: Square) {
  point = middle(square)

  <rect
    id="square-{square.x}-{square.y}"
    class="square"
    x={point.x - 50}
    y={point.y - 50}
    width="100"
    height="100"
    role="button"
    tabindex={if square == @tab_stop { 0 } else { -1 }}
    aria-label="{story.tile(square)}, {editing.design.layout.tile_at(square).label}"
    on.focus={@tab_stop = square}
    on.click={editing.use_tool(square)}
    on.keydown.enter.prevent={editing.use_tool(square)}
    on.keydown.space.prevent={editing.use_tool(square)}
    on.keydown={
      if event.alt or event.ctrl or event.meta { return }
      (across, down) = step_for(event.key) else return
      event.prevent_default()
      focus(Square.of(Cell { x: square.x + across, y: square.y + down }) else return)
    }
  />
}
