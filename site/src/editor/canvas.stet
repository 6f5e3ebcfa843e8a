// The editor's board, on which each tile is a button.
import ../board/figures { Counts, Face, Stock }
import ../board/lanes { Lane, lane_of, points_along }
import ../board/layout { frame, middle }
import ../board/scenery { At, Scenery }
import ../board/tile_buttons { TileButton }
import ../rules/design { Square, squares }
import ../rules/grid { Cell }
import ../rules/level { Customer }
import ../rules/shop { Shopper }
import ../rules/story
import ./editing
import ./strokes

// This outlasts the board, so that a new route begins where the focus last was.
var tab_stop = Cell { x: 0, y: 0 }

fn focus(cell: Cell) { Window.focus("square-{cell.x}-{cell.y}") }

pub fn draw_route(who: Int) {
  editing.take_up(:route(who))
  focus(editing.customers[who].route.last() else @tab_stop)
  Window.scroll_into_view("canvas")
}

table step_for(key: Str) -> (Int, Int)? {
  "ArrowLeft"  => (-1, 0)
  "ArrowRight" => (1, 0)
  "ArrowUp"    => (0, -1)
  "ArrowDown"  => (0, 1)
  else         => none
}

pub view Canvas() {
  floor = editing.floor
  outer = frame(floor)
  marked = Set.of(editing.problems.flat_map(problem => problem.cells()))

  <svg
    id="canvas"
    viewBox="{outer.left} {outer.top} {outer.width} {outer.height}"
    role="group"
    aria-label="The shop’s tiles"
    class.drawing={editing.tool is :route(_)}
    on.pointermove={strokes.follow(event)}
  >
    <Scenery floor={floor} customers={editing.customers}/>
    <g aria-hidden="true">
      <Stock shelves={floor.shelves} screens={floor.screens}/>
      for who, customer in editing.customers key who { <Route who={who} customer={customer}/> }
      for cell in marked key cell { <At point={middle(cell)} class="fault"><Fault/></At> }
      // The problems name each tile by these numbers.
      for x in 0..floor.width { <text class="ruler" x={x * 100} y="-66">"{x + 1}"</text> }
      for y in 0..floor.height {
        <text class="ruler" x="-75" y={y * 100 + 9}>"{y + 1}"</text>
      }
    </g>
    for square in squares() key square {
      <SquareButton square={square} is_marked={marked.has(square)}/>
    }
    <Counts shelves={floor.shelves}/>
  </svg>
}

// Her face is on her first tile, and a dot is on her last.
view Route(who: Int, customer: Customer) {
  lane = lane_of(who, editing.customers.size)
  points = points_along(customer.route, lane)
  start = points.first() else return

  <Lane
    who={who}
    points={points}
    dot_radius={11}
    class="route"
    class.chosen={editing.tool == :route(who)}
    class.faded={editing.tool is :route(other) and other != who}
  >
    <At point={start.plus(lane / 3, lane / 3)}>
      <Face who={who} shopper={Shopper { cell: none }}/>
    </At>
  </Lane>
}

view Fault() {
  <rect x="-45" y="-45" width="90" height="90" rx="10"/>
  <circle cx="-32" cy="-32" r="16"/>
  <text x="-32" y="-23">"!"</text>
}

view SquareButton(square: Square, is_marked: Bool) {
  tile = editing.design.layout.tile_at(square)

  <TileButton
    cell={square}
    is_tab_stop={square == @tab_stop}
    id="square-{square.x}-{square.y}"
    class="square"
    aria-label="{story.tile(square)}, {tile.label}{if is_marked { ", has a problem" } else { "" }}"
    on.focus={@tab_stop = square}
    on.pointerdown={if event.button == 0 { strokes.press(square) }}
    on.click={strokes.click(square)}
    on.choose={editing.use_tool(square)}
    on.keydown.backspace.prevent={editing.step_back()}
    on.key={
      (across, down) = step_for(value.key) else return
      value.prevent_default()
      focus(Square.of(Cell { x: square.x + across, y: square.y + down }) else return)
    }
  />
}
