// Follows the pointer on the editor's board, where a click uses the tool and a drag draws a route.
import ../board/layout { Point, cell_at, middle, point_under }
import ../rules/design { Square }
import ./editing

// A drag begins as a press on one tile, and the click that ends it mustn't go back there.
type Stroke = lifted | pressed(Square) | dragging | dragged

var stroke = Stroke.lifted

pub fn press(square: Square) { @stroke = :pressed(square) }

pub fn follow(event: PointerEvent) {
  if editing.tool is not :route(_) or @stroke is :lifted | :dragged { return }
  square = square_under(event) else return
  if @stroke is :pressed(start) {
    if square == start { return }
    editing.use_tool(start)
    @stroke = :dragging
  }

  editing.use_tool(square)
}

// This is none near a tile's edge, so that an unsteady hand takes no stray step.
fn square_under(event: PointerEvent) -> Square? {
  Point { x, y } = try point_under(editing.floor, event.x, event.y, event.width)
  square = try Square.of(cell_at(Point { x, y }))
  if max((x - middle(square).x).abs(), (y - middle(square).y).abs()) > 40 { return none }
  square
}

// A drag may end anywhere in the window.
task end_stroke {
  run while @stroke is :pressed(_) | :dragging

  await Window.wait_for(["pointerup", "pointercancel"])
  @stroke = if @stroke == :dragging { :dragged } else { :lifted }
}

pub fn click(square: Square) {
  if replace(edit @stroke, :lifted) != :dragged { editing.use_tool(square) }
}
