// The keyboard's shortcuts.
import widgets/shortcuts { Command, Listener }
import ./editor/editing
import ./play/playback
import ./screens
import ./session

pub type Action = wait | undo | restart | hint | cancel

pub const commands: List<Command<Action>> = [
  Command { id: Action.wait, label: "Wait a turn", keys: "w" },
  Command { id: Action.undo, label: "Undo", keys: "z" },
  Command { id: Action.restart, label: "Restart the day", keys: "r" },
  Command { id: Action.hint, label: "Get a hint", keys: "h" },
  Command { id: Action.cancel, label: "Put it back, or leave the replay", keys: "escape" },
]

var listener = Listener()

// The page calls this, and so does any part that would keep letters from reaching the page.
pub fn press(event: KeyEvent) {
  chosen = @listener.press(event, commands) else return
  event.stop_propagation()
  if screens.screen is not :day(_) | :shop(_, _) {
    if screens.screen is :editor(_) and chosen == :undo { editing.undo() }
    return
  }

  match chosen {
    :wait => session.play(:wait)
    :undo => session.undo()
    :restart => session.restart()
    :hint => session.ask_for_hint()
    :cancel => if playback.is_replaying { session.end_replay() } else { session.put_back() }
  }
}
