// What it means for a line to touch a tile, and the proof that grid.stet's quick test finds just
// that. None of this runs. The line goes from the origin to (across, down), and the tile's middle
// is at (x, y).

// The point that's `step / steps` of the way along the line.
spec data Fraction { step: Int, steps: Int }

// Along one axis, whether that point is within half a tile of `middle`.
spec fn is_near(end: Int, middle: Int, part: Fraction) -> Bool {
  -part.steps <= 2 * (end * part.step - middle * part.steps) <= part.steps
}

spec fn is_on_tile(across: Int, down: Int, x: Int, y: Int, part: Fraction) -> Bool {
  part.steps > 0
    and 0 <= part.step <= part.steps
    and is_near(across, x, part)
    and is_near(down, y, part)
}

// Whether any point of the line is on the tile, or on its edge.
pub spec fn touches(across: Int, down: Int, x: Int, y: Int) -> Bool {
  any part: Fraction { is_on_tile(across, down, x, y, part) }
}

spec fn is_spanned(end: Int, middle: Int) -> Bool { min(0, end) <= middle <= max(0, end) }

spec fn is_close(across: Int, down: Int, x: Int, y: Int) -> Bool {
  is_spanned(across, x)
    and is_spanned(down, y)
    and 2 * (across * y - down * x).abs() <= across.abs() + down.abs()
}

pub proof fn touches_just_when(across: Int, down: Int, x: Int, y: Int) {
  claim touches(across, down, x, y) == is_close(across, down, x, y)

  if is_close(across, down, x, y) { crosses_a_diagonal(across, down, x, y) }
}

// A line that comes close is on the tile where it crosses the tile's diagonal.
proof fn crosses_a_diagonal(across: Int, down: Int, x: Int, y: Int) {
  require is_close(across, down, x, y)
  claim any part: Fraction { is_on_tile(across, down, x, y, part) }

  part = Fraction { step: x.abs() + y.abs(), steps: max(across.abs() + down.abs(), 1) }
  prove is_on_tile(across, down, x, y, part)
}
