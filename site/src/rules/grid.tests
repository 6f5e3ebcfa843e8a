import ./model { is_touched_on_foot }
import ./samples { tile }

type Coordinate = Int where 1 <= it <= 9

expect tile(3, 3).is_beside(tile(3, 4)) and tile(3, 3).is_beside(tile(2, 3))
expect not tile(3, 3).is_beside(tile(4, 4)) and not tile(3, 3).is_beside(tile(3, 3))

test "an obstacle hides only what's behind it" {
  expect not is_clear(tile(1, 1), tile(5, 1), [tile(8, 8), tile(3, 1)])
  expect is_clear(tile(1, 1), tile(5, 1), [tile(6, 1), tile(3, 2)])
}

test "nobody can peek past a corner" {
  expect not is_clear(tile(1, 1), tile(3, 3), [tile(2, 1)])
  expect is_clear(tile(1, 1), tile(3, 3), [tile(3, 1)])
}

test "a line touches the tiles that a walk along it does" (ends: [Coordinate; 4]) {
  (from, to) = (tile(ends[0], ends[1]), tile(ends[2], ends[3]))
  for x in 1..=9 {
    for y in 1..=9 {
      expect tile(x, y).is_between(from, to) == is_touched_on_foot(tile(x, y), from, to)
    }
  }
}
