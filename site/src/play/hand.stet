// What's in the grocer's hand, where it's aimed, and what would come of that.
import ../rules/forecast { Forecast }
import ../rules/game { is_settled, outcome }
import ../rules/grid { Cell }
import ../rules/handling { move_between }
import ../rules/shop { Move }
import ./current
import ./playback

// The tile of the stack or the screen that has been picked up.
pub var held: Cell? = none

// The tile that has the pointer or the focus.
var aim: Cell? = none

pub live can_move = not playback.is_replaying
  and outcome(current.game.shop) == :open
  and not is_settled(current.game.shop)

// What would come of putting down what's held where it's aimed, or else of waiting.
pub live forecast: Forecast? = if @can_move and not playback.is_rolling {
  Forecast(current.game.shop, aimed_move() else :wait)
} else {
  none
}

pub fn can_lift(cell: Cell) -> Bool { @can_move and handling.can_lift(current.game.shop, cell) }

// The move that would put what's held on this tile.
pub fn move_to(cell: Cell) -> Move? { move_between(current.game.shop, try @held, cell) }

fn aimed_move() -> Move? { move_to(try @aim) }

pub fn hold(cell: Cell?) { @held = cell }

pub fn aim_at(cell: Cell?) { @aim = cell }
