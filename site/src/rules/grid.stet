// The shop's floor is a grid of square tiles. This file says what can be seen from where.
import json { Json }
import ./geometry

// x counts tiles from the left, and y from the top.
pub data Cell { x: Int, y: Int }
pub Cell is Json

// Every tile of a floor, a row at a time from the top.
pub fn cells(width: Int, height: Int) -> List<Cell> {
  List.filled_by(width * height, at => Cell { x: at % width, y: at / width })
}

pub spec fn Cell.shares_an_edge_with(self, other: Cell) -> Bool {
  (@x == other.x and (@y == other.y - 1 or @y == other.y + 1))
    or (@y == other.y and (@x == other.x - 1 or @x == other.x + 1))
}

pub spec fn Cell.touches_line(self, from: Cell, to: Cell) -> Bool {
  opaque
  geometry.touches(to.x - from.x, to.y - from.y, @x - from.x, @y - from.y)
}

pub fn Cell.is_beside(self, other: Cell) -> Bool {
  claim result == @shares_an_edge_with(other)

  (@x - other.x).abs() + (@y - other.y).abs() == 1
}

pub spec fn Cell.is_within_two_of(self, other: Cell) -> Bool {
  other.x - 2 <= @x <= other.x + 2 and other.y - 2 <= @y <= other.y + 2
}

pub fn Cell.is_near(self, other: Cell) -> Bool {
  claim result == @is_within_two_of(other)

  max((@x - other.x).abs(), (@y - other.y).abs()) <= 2
}

// Whether the straight line between the middles of two tiles touches this one, if only at a corner.
pub fn Cell.is_between(self, from: Cell, to: Cell) -> Bool {
  claim result == @touches_line(from, to)

  proof geometry.touches_just_when(to.x - from.x, to.y - from.y, @x - from.x, @y - from.y)
  if @x < min(from.x, to.x) or @x > max(from.x, to.x) { return false }
  if @y < min(from.y, to.y) or @y > max(from.y, to.y) { return false }

  // This compares the tile's distance from the line with how far its corners reach toward it.
  // Both are multiplied by the line's length, which keeps them whole numbers.
  (across, down) = (to.x - from.x, to.y - from.y)
  distance = (across * (@y - from.y) - down * (@x - from.x)).abs()
  2 * distance <= across.abs() + down.abs()
}

pub fn is_clear(from: Cell, to: Cell, obstacles: [Cell]) -> Bool {
  not obstacles.any(obstacle => obstacle.is_between(from, to))
}

// If she can see you, you can see her.
pub proof fn sight_is_mutual(a: Cell, b: Cell, obstacle: Cell) {
  claim obstacle.is_between(a, b) == obstacle.is_between(b, a)
}
