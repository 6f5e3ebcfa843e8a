// The game that's being played, the scene of it that's on show, and what's in the grocer's hands.
import ./progress
import ./rules/forecast { Forecast }
import ./rules/game { is_settled, outcome }
import ./rules/grid { Cell }
import ./rules/handling { can_lift, move_between }
import ./rules/level { Level }
import ./rules/levels { levels }
import ./rules/shop { Move }
import ./rules/stops { Prospect, next_stop, prospect_of }
import ./rules/turn { Event, Scene }
import ./searching

// The player can ask what's in sight of a shopper, or of any tile on a route.
pub type Watch = shopper(Int) | tile(Cell)

pub type Hint = thinking | unsure | hopeless | best(Move)

// What the game and its stars are kept under.
pub var name: Text = levels[progress.latest_level()].title

pub var sitting = progress.resume(@name, levels[progress.latest_level()])
pub live game = @sitting.game

// A move takes effect at once, and the board then catches up, a scene at a time.
pub var shown = @game.scenes.size - 1
pub var is_replaying = false

// While this is true, the scene on show stays there.
var is_frozen = false

pub var held: Cell? = none
pub var hint: Hint? = none
pub var watched: Watch? = none

// The tile that has the pointer or the focus.
var aim: Cell? = none

// Between turns the shop stands still, whatever happened last.
pub live scene = if @is_rolling or @is_replaying {
  @game.scenes[@shown]
} else {
  Scene { event: :walked, shop: @game.shop }
}

pub live last_scene = @game.scenes.size - 1

pub live can_move =
  not @is_replaying and outcome(@game.shop) == :open and not is_settled(@game.shop)

// What would come of putting down what's held where it's aimed, or else of waiting.
pub live forecast: Forecast? = if @can_move and not @is_rolling {
  Forecast(@game.shop, aimed_move() else :wait)
} else {
  none
}

// For a shopper, the view that matters is the one from her next shelf.
pub live viewpoint: Cell? = match @watched {
  some(:shopper(who)) => next_stop(@scene.shop, who)?.cell else @scene.shop.shoppers[who].cell
  some(:tile(cell)) => cell
  none => none
}

pub live prospect: Prospect? = if @watched is some(:shopper(who)) {
  prospect_of(@scene.shop, who)
} else {
  none
}

table time_on_show(event: Event) -> Duration {
  :panicked(_, _) => 1500ms
  :reassured(_)   => 650ms
  :took(_, _)     => 450ms
  else            => 340ms
}

pub fn resume(name: Str, level: Level) {
  @name = name
  @sitting = progress.resume(name, level)
}

pub fn set_frozen(is_frozen: Bool) { @is_frozen = is_frozen }

pub fn restart() {
  if not @sitting.can_restart() { return }
  @sitting.restart()
  progress.keep_game(@name, @game)
  catch_up()
}

pub fn undo() {
  if @sitting.can_undo() {
    @sitting.undo()
    progress.keep_game(@name, @game)
  }

  // The game that comes back from a restart may have its shoppers on their way out.
  catch_up()
  roll()
}

pub fn play(move: Move) {
  if not @can_move { return }
  catch_up()
  @sitting.play(move)
  progress.keep_game(@name, @game)
  roll()
}

// Picks up what's on a tile, or puts down there what's held.
pub fn choose(cell: Cell) {
  if move_to(cell) is some(move) {
    play(move)
  } else if @held == cell {
    put_back()
  } else {
    lift(cell)
  }
}

// The move that would put what's held on this tile.
pub fn move_to(cell: Cell) -> Move? { move_between(@game.shop, try @held, cell) }

fn aimed_move() -> Move? { move_to(try @aim) }

pub fn aim_at(cell: Cell?) { @aim = cell }

pub fn lift(cell: Cell) {
  if not @can_move or not can_lift(@game.shop, cell) { return }

  // A hint stays up while it's being followed.
  advice = @hint
  catch_up()
  @hint = advice
  @held = cell
}

pub fn put_back() {
  @held = none
  @watched = none
}

pub fn ask_for_hint() {
  if not @can_move { return }
  catch_up()
  @hint = :thinking
}

// Whatever changes the game takes the hint down, and that stops this.
task find_hint {
  run while @hint == :thinking
  restart on @game.shop

  @hint = match await searching.solve(copy @game.shop) {
    :solved(moves) => :best(moves[0])
    :unwinnable => :hopeless
    :too_tangled => :unsure
  }
}

pub fn watch(what: Watch) {
  @held = none
  @watched = if @watched == what { none } else { what }
}

// Pauses the replay at a scene.
pub fn review(index: Int) {
  catch_up()
  @is_replaying = true
  @shown = index.clamp(0, @last_scene)
}

pub fn replay() {
  review(0)
  roll()
}

pub fn play_or_pause() {
  @watched = none
  if @is_rolling { roll.stop() } else if @shown == @last_scene { replay() } else { roll() }
}

// The shoppers may have been on their way out when the replay began, and if so they go on.
pub fn end_replay() {
  catch_up()
  roll()
}

// Brings the board back to the present.
pub fn catch_up() {
  roll.stop()
  @is_replaying = false
  @hint = none
  @shown = @last_scene
  put_back()
}

// Shows the scenes that are left. Once nothing can go wrong, the shoppers leave by themselves.
action roll() {
  restart if running

  loop {
    if @shown == @last_scene and not @is_replaying and is_settled(@game.shop) {
      @sitting.play(:wait)
    }

    if @shown == @last_scene { return }
    @shown += 1
    await sleep(time_on_show(@game.scenes[@shown].event))
    await until not @is_frozen
  }
}

pub live is_rolling = roll.running

// The ending is held back until the board has shown it.
pub live is_over = outcome(@game.shop) != :open and not @is_rolling
pub live shows_win = @is_over and not @is_replaying and outcome(@game.shop) == :won
