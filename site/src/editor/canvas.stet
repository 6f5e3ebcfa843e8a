// The editor's board, on which each tile is a button.
import ../board/figures { Counts, Face, Stock }
import ../board/lanes { Lane, lane_of, points_along }
import ../board/layout { Point, cell_at, frame, middle, point_under }
import ../board/scenery { At, Scenery }
import ../rules/design { Square, squares }
import ../rules/grid { Cell }
import ../rules/level { Customer }
import ../rules/shop { Shopper }
import ../rules/story
import ./editing

// Tab stops at just this tile, and the arrow keys go to the rest.
var tab_stop = Cell { x: 0, y: 0 }

fn focus(cell: Cell) { Window.focus("square-{cell.x}-{cell.y}") }

pub fn draw_route(who: Int) {
  editing.take_up(:route(who))
  focus(editing.customers[who].route.last() else @tab_stop)
  Window.scroll_into_view("canvas")
}

// A drag begins as a press on one tile, and the click that ends it mustn't go back there.
type Stroke = lifted | pressed(Square) | dragging | dragged

var stroke = Stroke.lifted

fn follow(event: PointerEvent) {
  if editing.tool is not :route(_) or @stroke is :lifted | :dragged { return }
  square = square_under(event) else return
  if @stroke is :pressed(start) {
    if square == start { return }
    editing.use_tool(start)
    @stroke = :dragging
  }

  editing.use_tool(square)
}

// This is none near a tile's edge, so that an unsteady hand takes no stray step.
fn square_under(event: PointerEvent) -> Square? {
  Point { x, y } = try point_under(editing.floor, event.x, event.y, event.width)
  square = try Square.of(cell_at(Point { x, y }))
  if max((x - middle(square).x).abs(), (y - middle(square).y).abs()) > 40 { return none }
  square
}

// A drag may end anywhere in the window.
task end_stroke {
  run while @stroke is :pressed(_) | :dragging

  await Window.wait_for(["pointerup", "pointercancel"])
  @stroke = if @stroke == :dragging { :dragged } else { :lifted }
}

fn click(square: Square) {
  if replace(edit @stroke, :lifted) != :dragged { editing.use_tool(square) }
}

table step_for(key: Str) -> (Int, Int)? {
  "ArrowLeft"  => (-1, 0)
  "ArrowRight" => (1, 0)
  "ArrowUp"    => (0, -1)
  "ArrowDown"  => (0, 1)
  else         => none
}

pub view Canvas() {
  floor = editing.floor
  outer = frame(floor)
  marked = Set.of(editing.problems.flat_map(problem => problem.cells()))

  <svg
    id="canvas"
    viewBox="{outer.left} {outer.top} {outer.width} {outer.height}"
    role="group"
    aria-label="The shop’s tiles"
    class.drawing={editing.tool is :route(_)}
    on.pointermove={follow(event)}
  >
    <Scenery floor={floor} customers={editing.customers}/>
    <g aria-hidden="true">
      <Stock shelves={floor.shelves} screens={floor.screens}/>
      for who, customer in editing.customers key who { <Route who={who} customer={customer}/> }
      for cell in marked key cell { <At point={middle(cell)} class="fault"><Fault/></At> }
      // The problems name each tile by these numbers.
      for x in 0..floor.width { <text class="ruler" x={x * 100} y="-66">"{x + 1}"</text> }
      for y in 0..floor.height {
        <text class="ruler" x="-75" y={y * 100 + 9}>"{y + 1}"</text>
      }
    </g>
    for square in squares() key square {
      <SquareButton square={square} is_marked={marked.has(square)}/>
    }
    <Counts shelves={floor.shelves}/>
  </svg>
}

// Her face is on her first tile, and a dot is on her last.
view Route(who: Int, customer: Customer) {
  lane = lane_of(who, editing.customers.size)
  points = points_along(customer.route, lane)
  start = points.first() else return

  <Lane
    who={who}
    points={points}
    dot_radius={11}
    class="route"
    class.chosen={editing.tool == :route(who)}
    class.faded={editing.tool is :route(other) and other != who}
  >
    <At point={start.plus(lane / 3, lane / 3)}>
      <Face who={who} shopper={Shopper { cell: none }}/>
    </At>
  </Lane>
}

view Fault() {
  <rect x="-45" y="-45" width="90" height="90" rx="10"/>
  <circle cx="-32" cy="-32" r="16"/>
  <text x="-32" y="-23">"!"</text>
}

view SquareButton(square: Square, is_marked: Bool) {
  point = middle(square)
  tile = editing.design.layout.tile_at(square)

  <rect
    id="square-{square.x}-{square.y}"
    class="square"
    x={point.x - 50}
    y={point.y - 50}
    width="100"
    height="100"
    role="button"
    tabindex={if square == @tab_stop { 0 } else { -1 }}
    aria-label="{story.tile(square)}, {tile.label}{if is_marked { ", has a problem" } else { "" }}"
    on.focus={@tab_stop = square}
    on.pointerdown={if event.button == 0 { @stroke = :pressed(square) }}
    on.click={click(square)}
    on.keydown.backspace.prevent={editing.step_back()}
    on.keydown.enter.prevent={editing.use_tool(square)}
    on.keydown.space.prevent={editing.use_tool(square)}
    on.keydown={
      if event.alt or event.ctrl or event.meta { return }
      (across, down) = step_for(event.key) else return
      event.prevent_default()
      focus(Square.of(Cell { x: square.x + across, y: square.y + down }) else return)
    }
  />
}
