// What the page has open, and the ways from one thing to another.
import ./editor/editing
import ./progress { OpenShop }
import ./session
import ./shops

pub type Screen = game | editor(id: Int)

pub var screen = Screen.game

// This is none on one of the twelve days.
pub live shop_id: Int? = match @screen {
  :game => none
  :editor(id) => id
}

pub fn open_day(index: Int) {
  session.open_level(index)
  @screen = :game
}

pub fn open_editor(id: Int) {
  editing.open(id, shops.get(id) else return)
  session.put_away()
  progress.record_shop(OpenShop { id, is_editing: true })
  @screen = :editor(id)
}

task return_to_latest_shop {
  if progress.latest_shop() is some(latest) { open_editor(latest.id) }
}

// It may have been deleted in another tab.
task leave_deleted_shop {
  run while @shop_id is some(id) and shops.get(id) is none

  open_day(session.level_index)
}
