// Which scene of the game is on show, in play and in a replay.
import ../rules/game { is_settled, outcome }
import ../rules/turn { Event, Scene }
import ./current

// A move takes effect at once, and the board then catches up, a scene at a time.
pub var shown = current.game.scenes.size - 1
pub var is_replaying = false

// While this is true, the scene on show stays there.
var is_frozen = false

pub live last_scene = current.game.scenes.size - 1

// Between turns the shop stands still, whatever happened last.
pub live scene = if @is_rolling or @is_replaying {
  current.game.scenes[@shown]
} else {
  Scene { event: :walked, shop: current.game.shop }
}

table time_on_show(event: Event) -> Duration {
  :panicked(_, _) => 1500ms
  :reassured(_)   => 650ms
  :took(_, _)     => 450ms
  else            => 340ms
}

// Shows the scenes that are left. Once nothing can go wrong, the shoppers leave by themselves.
pub action roll() {
  restart if running

  loop {
    if @shown == @last_scene and not @is_replaying and is_settled(current.game.shop) {
      current.walk_on()
    }

    if @shown == @last_scene { return }
    @shown += 1
    await sleep(time_on_show(current.game.scenes[@shown].event))
    await until not @is_frozen
  }
}

pub live is_rolling = roll.running

// The ending is held back until the board has shown it.
pub live is_over = outcome(current.game.shop) != :open and not @is_rolling
pub live shows_win = @is_over and not @is_replaying and outcome(current.game.shop) == :won

pub fn pause() { roll.stop() }

pub fn set_frozen(is_frozen: Bool) { @is_frozen = is_frozen }

pub fn skip_to_present() {
  pause()
  @is_replaying = false
  @shown = @last_scene
}

pub fn pause_replay_at(index: Int) {
  pause()
  @is_replaying = true
  @shown = index.clamp(0, @last_scene)
}
