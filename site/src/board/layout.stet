// Where things go in the drawing, whose origin is the middle of the top left tile.
import ../rules/grid { Cell }
import ../rules/level { Floor }
import ../rules/shop { Shop }

pub const tile = 100

pub data Point { x: Int, y: Int }
pub data Frame { left: Int, top: Int, width: Int, height: Int }

pub fn Point.plus(self, x: Int, y: Int) -> Point { Point { x: @x + x, y: @y + y } }

pub fn middle(cell: Cell) -> Point { Point { x: cell.x * tile, y: cell.y * tile } }

pub fn cell_at(point: Point) -> Cell {
  Cell { x: (point.x + tile / 2).floor_div(tile), y: (point.y + tile / 2).floor_div(tile) }
}

// The floor, and the walls around it.
pub fn frame(floor: Floor) -> Frame {
  Frame {
    left: -tile,
    top: -tile,
    width: (floor.width + 1) * tile,
    height: (floor.height + 1) * tile,
  }
}

// What's under a pointer that's `x` and `y` pixels from the corner of a board, which is `width`
// pixels wide.
pub fn point_under(floor: Floor, x: F64, y: F64, width: F64) -> Point? {
  outer = frame(floor)
  scale = F64(outer.width) / width
  Point { x: outer.left + try (x * scale).to_int(), y: outer.top + try (y * scale).to_int() }
}

// The point that's this far from the middle of a tile, toward the wall that it's next to.
pub fn toward_wall(floor: Floor, cell: Cell, distance: Int) -> Point {
  Point { x, y } = middle(cell)
  if cell.x == 0 { return Point { x: x - distance, y } }
  if cell.x == floor.width - 1 { return Point { x: x + distance, y } }
  Point { x, y: if cell.y == 0 { y - distance } else { y + distance } }
}

pub fn is_next_in(shop: Shop, who: Int) -> Bool {
  shop.level.customers[who].arrives == shop.turn + 1
}

// A shopper who isn't in the shop is put in her doorway, so that she's seen to walk through it.
pub fn place_of(shop: Shop, who: Int) -> Point {
  if shop.shoppers[who].cell is some(cell) { return middle(cell) }
  customer = shop.level.customers[who]
  door = if customer.has_left_by(shop.turn) { customer.route.size - 1 } else { 0 }
  toward_wall(shop.level.floor, customer.route[door], 62)
}
