// What the page has open, and the ways from one thing to another.
import ./editor/editing
import ./progress { OpenShop }
import ./searching
import ./session
import ./shops

// A shop is `opening` while its par is being found.
pub type Screen = game | opening(id: Int) | editor(id: Int)

pub var screen = Screen.game

// This is none on one of the twelve days.
pub live shop_id: Int? = match @screen {
  :game => session.own_shop?.id
  :opening(id) | :editor(id) => id
}

pub fn open_day(index: Int) {
  session.open_level(index)
  @screen = :game
}

// A shop that can't be played opens in the editor, which says why.
pub fn open_shop(id: Int) {
  progress.record_shop(OpenShop { id, is_editing: false })
  @screen = :opening(id)
}

task finish_opening {
  restart on @screen

  :opening(id) = @screen else return
  design = shops.get(id) else return
  await searching.check(design.layout)
  playable = searching.playable(design) else return open_editor(id)
  session.open_shop(id, playable)
  @screen = :game
}

pub fn open_editor(id: Int) {
  editing.open(id, shops.get(id) else return)
  session.put_away()
  progress.record_shop(OpenShop { id, is_editing: true })
  @screen = :editor(id)
}

task return_to_latest_shop {
  OpenShop { id, is_editing } = progress.latest_shop() else return
  if is_editing { open_editor(id) } else { open_shop(id) }
}

// It may have been deleted in another tab.
task leave_deleted_shop {
  run while @shop_id is some(id) and shops.get(id) is none

  open_day(session.level_index)
}
