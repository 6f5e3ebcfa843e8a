// The hint that's on show, and the search for it.
import ../rules/shop { Move }
import ../searching
import ./current

pub type Hint = thinking | unsure | hopeless | best(Move)

pub var hint: Hint? = none

pub fn ask() { @hint = :thinking }

pub fn take_down() { @hint = none }

// Whatever changes the game takes the hint down, and that stops this.
task find_hint {
  run while @hint == :thinking
  restart on current.game.shop

  @hint = match await searching.solve(copy current.game.shop) {
    :solved(moves) => :best(moves[0])
    :unwinnable => :hopeless
    :too_tangled => :unsure
  }
}
