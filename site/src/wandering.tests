// A player plays, slips, leaves and comes back at random. After each step, the page is held against
// a plain model of "What's kept" in README.md, in which a game is simply never put away.
import random
import test_tabs { BrowserTab, css, open_tab, wait }
import ./reading { news, trace_rows }
import ./rules/days { days }
import ./rules/game { Game, is_settled, outcome }
import ./rules/solver { best_play }
import ./rules/story
import ./steps { handle, make_move, open_day }

with test_tabs

// Days count from 0 here. `offer` is the game that Undo would bring back after a restart.
data Player { games: List<Game>, stars: List<Int>, day: Int = 0, offer: Game? = none }

fn opening(day: Int) -> Game { Game(Frozen.of(days[day])) }

fn Player.game(self) -> Game { @games[@day] }

fn Player.play(edit self, tab: BrowserTab, is_careful: Bool, choice: Int) {
  shop = @game().shop
  if outcome(shop) != :open or is_settled(shop) { return }
  moves = shop.legal_moves()
  move = if is_careful { best_play(shop)?.first() else :wait } else { moves[choice % moves.size] }
  make_move(tab, shop, move)
  @games[@day].play(move)
  @offer = none
  @stars[@day] = max(@stars[@day], @game().assured_stars() else 0)
}

fn Player.undo(edit self, tab: BrowserTab) {
  tab.press("z")
  if @offer.take() is some(game) { @games[@day] = game } else { @games[@day].undo() }
}

fn Player.restart(edit self, tab: BrowserTab) {
  tab.press("r")
  if @game().moves.is_empty() { return }
  @offer = @game()
  @games[@day] = opening(@day)
}

fn Player.arrive(edit self, day: Int, is_reload: Bool) {
  if is_reload or day != @day { @offer = none }
  @day = day
  if is_settled(@game().shop) { @games[day] = opening(day) }
}

fn expect_on_show(tab: BrowserTab, game: Game) {
  shop = game.shop
  expect tab.texts(css(".brief h2")) == [shop.level.title]
  expect tab.texts(css(".stack-size")) == shop.shelves.map(shelf => "{shelf.bags}")
  expect shop.screens.all(cell => tab.name_of(handle(cell)).ends_with("screen"))
  expect news(tab) == shop.everyone().map(who => story.news(shop, who))
  expect tab.texts(css(".score dd"))[0] == story.cost(game.cost())
  expect tab.count(css("#board [aria-pressed=true]")) == 0
  expect trace_rows(tab).map(row => Text(row.replace("- ", ""))).sorted()
    == game.scenes
      .filter_map(scene => match scene.event {
        :panicked(who, cause) => some(
          "{story.name(shop, who)}, on turn {scene.turn()} saw {story.sight(scene.shop, who, cause)}"
        )
        else => none
      })
      .sorted()
}

test "no slip, reload or change of day loses a game or a star" {
  set_time_limit(120s)
  var rng = random.new(each(1, 2, 3, 4))
  var player = Player {
    games: List.filled_by(days.size, opening),
    stars: List.filled(days.size, 0),
  }

  tab = open_tab("/")
  for _ in 0..40 {
    // Nothing waits for these turns to play out.
    is_careful = rng.below(3) > 0
    for _ in 0..rng.below(5) { player.play(tab, is_careful, rng.below(100)) }

    for _ in 0..=rng.below(2) {
      match rng.below(6) {
        0 | 1 => player.undo(tab)
        2 => player.restart(tab)
        3 => {
          tab.reload()
          player.arrive(player.day, true)
        }
        else => {
          day = [0, 3, 3, player.day][rng.below(4)]
          open_day(tab, day + 1)
          player.arrive(day, false)
        }
      }
    }

    // Only a settled game that Undo has brought back has anything left to show.
    if is_settled(player.game().shop) {
      wait(30s)
      while outcome(player.game().shop) == :open { player.games[player.day].play(:wait) }
    }

    expect_on_show(tab, player.game())
    expect tab.is_enabled("Undo") == (player.offer is not none or player.game().shop.turn > 0)
    expect tab.is_enabled("Restart") == (player.game().shop.turn > 0)
  }

  tab.click("Days")
  for day, stars in player.stars {
    expect tab.name_of(css(".days li:nth-child({day + 1}) .stars")) == "{stars} of 3 stars"
  }
}
