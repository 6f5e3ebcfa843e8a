// Plays every day on the page, and holds what's drawn against the same game played by the rules.
import random
import test_tabs { BrowserTab, css, open_tab, wait }
import ../reading { lines_from, lines_in, tiles_under, trace_rows }
import ../rules/days { days }
import ../rules/game { Game, is_settled, outcome }
import ../rules/model { is_touched_on_foot }
import ../rules/shop { Shop }
import ../rules/turn { Scene }
import ../steps { handle, make_move, open_day }

with test_tabs

// The till is made of the same wood, but has no rows of goods.
const racks = ".rack:has(~ g .rack-back)"

// Where there's a screen, it's moved on the first turn and on every third after that.
fn play_carelessly(tab: BrowserTab, day: Int) -> Game {
  var game = Game(Frozen.of(days[day - 1])), rng = random.new(u32(day))
  open_day(tab, day)
  while outcome(game.shop) == :open and not is_settled(game.shop) {
    choices = game.shop.legal_moves().filter(move => match move {
      :screen(_, _) => game.shop.turn % 3 == 0
      :stack(_, _) => game.shop.turn % 3 == 2
      :wait => false
    })

    move = if choices.is_empty() { :wait } else { choices[rng.below(choices.size)] }
    make_move(tab, game.shop, move)
    game.play(move)
  }

  wait(1m)
  while outcome(game.shop) == :open { game.play(:wait) }
  game
}

fn expect_to_be_drawn(tab: BrowserTab, shop: Shop) {
  expect tiles_under(tab, racks) == shop.level.floor.racks
  expect tiles_under(tab, ".screen .poster") == shop.screens
  expect tiles_under(tab, ".shelf-back") == shop.shelves.map(shelf => shelf.cell)
  expect tab.texts(css(".stack-size")) == shop.shelves.map(shelf => "{shelf.bags}")
  expect tiles_under(tab, ".shelf .bag")
    == shop.shelves.flat_map(shelf => List.filled(shelf.bags, shelf.cell))

  // A screen reader is told the same.
  for index, shelf in shop.shelves {
    expect tab.name_of(handle(shelf.cell))
      == "Shelf {index + 1}, {shelf.bags.with_noun("bag", "bags")}"
  }

  expect shop.level.floor.stands.filter(cell => tab.name_of(handle(cell)).ends_with("screen"))
    == shop.level.floor.stands.filter(cell => shop.screens.has(cell))

  expect tiles_under(tab, ".walker:not(.outside) .skin") == shop.shoppers.filter_map(it => it.cell)
  for who, shopper in shop.shoppers {
    if shopper.cell is none { continue }
    expect tab.count(css(".walker.who-{who} .basket .bag")) == shopper.basket
    expect tab.count(css(".walker.who-{who} .burst")) == if shopper.is_worried { 1 } else { 0 }
  }

  totals: List<Int> = [
    shop.shelves.sum(shelf => shelf.bags),
    shop.shoppers.sum(shopper => shopper.basket),
    shop.shoppers.sum(shopper => shopper.bought),
  ]
  expect tab.texts(css(".ledger b")) == (totals + [totals.sum()]).map(bags => "{bags}")
}

// What's in sight is worked out afresh, from the racks and the screens that are drawn.
fn expect_to_point_to_her_sight(tab: BrowserTab, scene: Scene, who: Int) {
  shop = scene.shop
  her = shop.level.customers[who]
  eye = tiles_under(tab, ".walker.who-{who} .skin")[0]
  obstacles = tiles_under(tab, racks) + tiles_under(tab, ".screen .poster")
  hidden = shop.level.floor.cells()
    .filter(cell => obstacles.any(tile => is_touched_on_foot(tile, eye, cell)))
  shelves = shop.shelves.filter(shelf => not hidden.has(shelf.cell))
  count = shelves.sum(shelf => shelf.bags)

  (targets, words) = match scene.event {
    :panicked(_, :hoard(owner)) => (
      tiles_under(tab, ".walker.who-{owner} .skin"),
      "{shop.shoppers[owner].basket} bags in {shop.level.customers[owner].name}’s basket, and panics!",
    )
    :panicked(_, _) =>
      (shelves.map(it => it.cell), "{count} of the {her.needs} bags she hoped for, and panics!")
    else => (shelves.map(it => it.cell), "{count} bags, which is plenty.")
  }

  expect tab.texts(css(".prompt")) == ["{her.name} sees {words}"]
  expect not targets.is_empty() and not targets.any(target => hidden.has(target))
  expect lines_in(tab, ".glance") == lines_from(eye, targets)
  expect tiles_under(tab, ".glance > rect") == targets
  is_panic = scene.event is :panicked(_, _)
  expect tab.count(css(".glance.alarming")) == if is_panic { 1 } else { 0 }
  if is_panic { expect tiles_under(tab, ".blind-spots rect") == hidden }
}

// The start of each row of the trace, for those who caught their panic from `source`.
fn rows_under(game: Game, source: Int?, dashes: Str) -> List<Text> {
  game.scenes.flat_map(scene => match scene.event {
    :panicked(who, cause) if source == (if cause is :hoard(owner) { some(owner) } else { none }) =>
      ["{dashes}{game.shop.level.customers[who].name}, on turn {scene.shop.turn}"]
        + rows_under(game, who, "{dashes}- ")
    else => []
  })
}

test "on every day, the page traces each panic and points to what each shopper saw" {
  set_time_limit(120s)
  tab = open_tab("/")
  game = play_carelessly(tab, each(1..=12))
  expect_to_be_drawn(tab, game.shop)

  rows = trace_rows(tab)
  expect rows.size == game.shop.shoppers.count(shopper => shopper.is_worried)
  expect rows.map(row => Text(row.cut_text(" saw ").0)) == rows_under(game, none, "")

  tab.click("Replay")
  for index, scene in game.scenes {
    who = match scene.event {
      :reassured(who) | :panicked(who, _) => who
      else => continue
    }

    tab.type("Scene", "{index}")
    wait(1s)
    expect_to_be_drawn(tab, scene.shop)
    expect_to_point_to_her_sight(tab, scene, who)
  }
}
