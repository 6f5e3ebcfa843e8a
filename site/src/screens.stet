// What the page has open, and the ways from one thing to another. Other files read `screen`, and
// change it only through the three `open_` functions.
import ./address
import ./editor/editing
import ./play/current
import ./play/playback
import ./progress { OpenShop }
import ./rules/code { name_of }
import ./rules/days { days }
import ./rules/design { Design }
import ./rules/game { is_settled }
import ./rules/level { Level }
import ./searching
import ./session
import ./shops

// A shop is played by the design that it had when it was opened, whatever another tab does to it.
// It's `opening` while its par is being found.
pub type Screen =
  | day(index: Int)
  | shop(id: Int, design: Design)
  | editor(id: Int)
  | opening(id: Int)
  | checking_link

pub fn Screen.shop_id(self) -> Int? {
  match self {
    :shop(id, _) | :editor(id) | :opening(id) => id
    :day(_) | :checking_link => none
  }
}

// The day that's open, or else the last that was.
pub var last_day = progress.latest_day()

// This is a day, a shop or an editor. The other two screens are waits, which only hide it.
var opened = Screen.day(@last_day)
var shop_to_open: Int? = none

pub live screen = if address.asks_to_open {
  Screen.checking_link
} else if @shop_to_open is some(id) {
  Screen.opening(id)
} else {
  @opened
}

pub fn open_day(index: Int) {
  @last_day = index
  progress.record_visit(days[index].title)
  show_game(:day(index), days[index].title, days[index])
}

// A shop that can't be played opens in the editor, which says why.
pub fn open_shop(id: Int) {
  progress.record_shop(OpenShop { id, is_editing: false })
  @shop_to_open = id
  address.make_add_only()
}

task finish_opening {
  restart on @screen

  :opening(id) = @screen else return
  design = shops.get(id) else return
  await searching.check(design.layout)
  playable = searching.playable(design) else return open_editor(id)
  show_game(:shop(id, design), name_of(design.layout), playable.level)
}

pub fn open_editor(id: Int) {
  editing.open(id, shops.get(id) else return)
  session.catch_up()
  progress.record_shop(OpenShop { id, is_editing: true })
  show(:editor(id))
}

// Choosing what's being played goes on with it, so a restart can still be undone. Any other game is
// fetched again, since another tab may have gone on with it.
fn show_game(screen: Screen, name: Str, level: Level) {
  if screen != @opened or is_settled(current.game.shop) { current.resume(name, level) }
  session.catch_up()
  show(screen)
}

// What the player opens stays open, whatever comes of a link that's being checked.
fn show(screen: Screen) {
  @opened = screen
  @shop_to_open = none
  address.make_add_only()
}

// The player didn't ask for this, so it stays behind any link that the page was loaded with.
task return_to_latest_shop {
  OpenShop { id, is_editing } = progress.latest_shop() else return
  if is_editing {
    editing.open(id, shops.get(id) else return)
    @opened = :editor(id)
  } else {
    @shop_to_open = id
  }
}

// It may have been deleted in another tab.
task leave_deleted_shop {
  run while @screen.shop_id() is some(id) and shops.get(id) is none

  open_day(@last_day)
}

// A bad link has to leave the game as it was.
task freeze_game_behind_link {
  restart on @screen

  playback.set_frozen(@screen == :checking_link)
}
