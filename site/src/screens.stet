// What the page has open, and the ways from one thing to another.
import ./editor/editing
import ./progress { OpenShop }
import ./rules/design { Design }
import ./searching
import ./session
import ./sharing
import ./shops

// A shop is `opening` while its par is being found.
pub type Screen = game | opening(id: Int) | editor(id: Int) | checking_link

var opened = Screen.game

// A link hides what was open until its check ends, or the player opens something.
pub live screen = if sharing.is_awaited { Screen.checking_link } else { @opened }

fn show(screen: Screen) {
  @opened = screen
  sharing.stop_awaiting()
}

// This is none on one of the twelve days, and behind a link.
pub live shop_id: Int? = match @screen {
  :game => session.own_shop?.id
  :opening(id) | :editor(id) => id
  :checking_link => none
}

pub fn open_day(index: Int) {
  session.open_level(index)
  show(:game)
}

// A shop that can't be played opens in the editor, which says why.
pub fn open_shop(id: Int) {
  progress.record_shop(OpenShop { id, is_editing: false })
  show(:opening(id))
}

task finish_opening {
  restart on @screen

  :opening(id) = @screen else return
  design = shops.get(id) else return
  await searching.check(design.layout)
  playable = searching.playable(design) else return open_editor(id)
  session.open_shop(id, playable)
  show(:game)
}

fn prepare_editor(id: Int, design: Design) {
  editing.open(id, design)
  session.put_away()
}

pub fn open_editor(id: Int) {
  prepare_editor(id, shops.get(id) else return)
  progress.record_shop(OpenShop { id, is_editing: true })
  show(:editor(id))
}

// The player didn't ask for this, so it stays behind any link that the page was loaded with.
task return_to_latest_shop {
  OpenShop { id, is_editing } = progress.latest_shop() else return
  if is_editing { prepare_editor(id, shops.get(id) else return) }
  @opened = if is_editing { :editor(id) } else { :opening(id) }
}

// It may have been deleted in another tab.
task leave_deleted_shop {
  run while @shop_id is some(id) and shops.get(id) is none

  open_day(session.level_index)
}
