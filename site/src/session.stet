// What the player can do during a game. Each file in play/ owns one part of the state, and this
// one, which has none, says how each command changes those parts together.
import ./play/current
import ./play/hand
import ./play/hinting
import ./play/playback
import ./play/watching { Watch }
import ./rules/grid { Cell }
import ./rules/shop { Move }

pub fn play(move: Move) {
  if not hand.can_move { return }
  catch_up()
  current.play(move)
  playback.roll()
}

pub fn undo() {
  if current.sitting.can_undo() { current.undo() }

  // The game that comes back from a restart may have its shoppers on their way out.
  catch_up()
  playback.roll()
}

pub fn restart() {
  if not current.sitting.can_restart() { return }
  current.restart()
  catch_up()
}

// Picks up what's on a tile, or puts down there what's held.
pub fn choose(cell: Cell) {
  if hand.move_to(cell) is some(move) {
    play(move)
  } else if hand.held == cell {
    put_back()
  } else {
    lift(cell)
  }
}

// A hint stays up while it's being followed.
pub fn lift(cell: Cell) {
  if not hand.can_lift(cell) { return }
  playback.skip_to_present()
  watching.stop()
  hand.hold(cell)
}

pub fn put_back() {
  hand.hold(none)
  watching.stop()
}

pub fn ask_for_hint() {
  if not hand.can_move { return }
  catch_up()
  hinting.ask()
}

pub fn watch(what: Watch) {
  hand.hold(none)
  watching.toggle(what)
}

// Pauses the replay at a scene.
pub fn review(index: Int) {
  catch_up()
  playback.pause_replay_at(index)
}

pub fn replay() {
  review(0)
  playback.roll()
}

pub fn play_or_pause() {
  watching.stop()
  if playback.is_rolling {
    playback.pause()
  } else if playback.shown == playback.last_scene {
    replay()
  } else {
    playback.roll()
  }
}

// The shoppers may have been on their way out when the replay began, and if so they go on.
pub fn end_replay() {
  catch_up()
  playback.roll()
}

// Brings the board back to the present, with nothing held, hinted or watched.
pub fn catch_up() {
  playback.skip_to_present()
  hinting.take_down()
  put_back()
}
