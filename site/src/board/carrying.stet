// Dragging, which is another way to pick something up and put it down.
import page
import extra/sortable/dragging
import ../play/current
import ../play/hand
import ../rules/grid { Cell }
import ../session
import ./figures { Bag, DisplayScreen }
import ./layout { Point, cell_at, point_under }
import ./scenery { At }

live drag = dragging.drag<Cell>(
  on.lift: session.lift(value),
  on.follow: follow(),
  on.drop: put_down(),
  on.cancel: let_go(),
)

// Where the pointer is in the drawing, while it's dragging.
var pointer: Point? = none

pub fn begin(cell: Cell, event: PointerEvent) { @drag.begin(cell, event.handle, on_handle: true) }

pub live is_pressed = @drag.is_pressed

fn follow() {
  box = page.rect("#board") else return
  (x, y) = (@drag.pointer.x - box.x, @drag.pointer.y - box.y)
  point = point_under(current.game.shop.level.floor, x, y, box.width) else return
  @pointer = point
  hand.aim_at(cell_at(point))
}

fn put_down() {
  follow()
  if @pointer is some(point) and hand.move_to(cell_at(point)) is some(move) { session.play(move) }
  let_go()
}

fn let_go() {
  @pointer = none
  hand.aim_at(none)
  session.put_back()
}

// What's being dragged, drawn under the pointer.
pub view Load() {
  point = @pointer else return
  source = hand.held else return

  <At point={point} class="load">
    if current.game.shop.shelves.first_where(shelf => shelf.cell == source) is some(shelf) {
      for slot in 0..shelf.bags { <Bag x={slot % 3 * 24 - 24} y={-10 - slot / 3 * 30}/> }
    } else {
      <g transform="scale(0.7)"><DisplayScreen/></g>
    }
  </At>
}
