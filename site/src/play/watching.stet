// The view that the player has chosen, in the scene that's on show.
import ../rules/grid { Cell }
import ../rules/stops { Prospect, next_stop, prospect_of }
import ./playback

// The player can ask what's in sight of a shopper, or of any tile on a route.
pub type Watch = shopper(Int) | tile(Cell)

pub var watched: Watch? = none

// For a shopper, the view that matters is the one from her next shelf.
pub live eye: Cell? = match @watched {
  some(:shopper(who)) =>
    next_stop(playback.scene.shop, who)?.cell else playback.scene.shop.shoppers[who].cell
  some(:tile(cell)) => cell
  none => none
}

pub live prospect: Prospect? = if @watched is some(:shopper(who)) {
  prospect_of(playback.scene.shop, who)
} else {
  none
}

pub fn toggle(what: Watch) {
  @watched = if @watched == what { none } else { what }
}

pub fn stop() { @watched = none }
