// The game that's being played. It's saved whenever the player changes it.
import ../progress
import ../rules/days { days }
import ../rules/level { Level }
import ../rules/shop { Move }

// What the game and its stars are kept under.
pub var name: Text = days[progress.latest_day()].title

pub var sitting = progress.resume(@name, days[progress.latest_day()])
pub live game = @sitting.game

pub fn resume(name: Str, level: Level) {
  @name = name
  @sitting = progress.resume(name, level)
}

pub fn play(move: Move) {
  @sitting.play(move)
  progress.keep_game(@name, @game)
}

pub fn undo() {
  @sitting.undo()
  progress.keep_game(@name, @game)
}

pub fn restart() {
  @sitting.restart()
  progress.keep_game(@name, @game)
}

// A turn of a settled game needs no saving, since its stars are already kept.
pub fn walk_on() { @sitting.play(:wait) }
