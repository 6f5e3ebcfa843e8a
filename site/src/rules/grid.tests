import ./helpers { at }
import ./model { is_touched_on_foot }

type Coordinate = Int where 0 <= it <= 8

expect at(2, 2).is_beside(at(2, 3)) and at(2, 2).is_beside(at(1, 2))
expect not at(2, 2).is_beside(at(3, 3)) and not at(2, 2).is_beside(at(2, 2))

test "an obstacle hides only what's behind it" {
  expect not is_clear(at(0, 0), at(4, 0), [at(7, 7), at(2, 0)])
  expect is_clear(at(0, 0), at(4, 0), [at(5, 0), at(2, 1)])
}

test "nobody can peek past a corner" {
  expect not is_clear(at(0, 0), at(2, 2), [at(1, 0)])
  expect is_clear(at(0, 0), at(2, 2), [at(2, 0)])
}

test "a line touches the tiles that a walk along it does" (ends: [Coordinate; 4]) {
  (from, to) = (at(ends[0], ends[1]), at(ends[2], ends[3]))
  for x in 0..=8 {
    for y in 0..=8 {
      expect at(x, y).is_between(from, to) == is_touched_on_foot(at(x, y), from, to)
    }
  }
}
