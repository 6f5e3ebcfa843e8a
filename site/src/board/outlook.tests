// The view that the player gets by choosing a shopper.
import test_tabs { BrowserTab, css, open_tab, wait }
import ../rules/game { Game, outcome }
import ../rules/grid { Cell }
import ../rules/levels { levels }
import ../rules/model { is_touched_on_foot }
import ../rules/samples { made_nervous, shop_of, visit }
import ../rules/shop { Shop }
import ../steps { carry, make_move, open_day, open_shop, open_tab_with, wait_turns }

with test_tabs

// What the page says, and whether the view is red.
fn view_of(tab: BrowserTab, who: Int) -> (List<Text>, Bool) {
  tab.click(css(".roster .who-{who}"))
  (tab.texts(css(".prompt")), tab.count(css(".blind-spots + .glance.alarming")) == 1)
}

test "Ada's view on day 4 is red until the screen is moved" {
  tab = open_tab("/")
  open_day(tab, 4)
  expect view_of(tab, 0) == (["From her next shelf, Ada can see 2 bags, and needs 7."], true)
  carry(tab, "Stand 2, screen", "Stand 1, empty")
  expect view_of(tab, 0) == (["From her next shelf, Ada can see 8 bags, and needs 7."], false)
  expect tab.count(css(".glance")) == 1
}

const plenty = "From her next shelf, Ada can see 6 bags, and needs 1."

fn open_with_ada(plan: Str, arrives: Int = 0, is_nervous: Bool = true) -> BrowserTab {
  shop = shop_of(plan, [visit(1, 2, "RRRRRRRR", arrives, 1)])
  tab = open_tab_with([if is_nervous { made_nervous(shop, [0]) } else { shop }])
  open_shop(tab, "Test")
  tab
}

test "a nervous Ada's view is red, and counts down to the bare shelf that she'll see" {
  tab = open_with_ada(".......6./././....0")
  expect view_of(tab, 0) == (["{plenty} She will see a bare shelf in 2 turns."], true)
  wait_turns(tab, 1)
  expect view_of(tab, 0) == (["{plenty} She will see a bare shelf in 1 turn."], true)
  tab.click("Restart")
  carry(tab, "Shelf 1, 6 bags", "Shelf 2, 0 bags")
  expect view_of(tab, 0) == (["{plenty} She will see a bare shelf in 4 turns."], true)
}

test "that counts the turns before she comes in, and the tile beside her shelf" {
  (plan, arrives, turns) = each((".......6./././....0", 3, 5), ("..6/././....0", 0, 2))
  expect view_of(open_with_ada(plan, arrives: arrives), 0)
    == (["{plenty} She will see a bare shelf in {turns} turns."], true)
}

test "it's green if she isn't nervous, or the bare shelf is far, hidden or after her own" {
  (plan, is_nervous) = each(
    (".......6./././....0", false),
    (".......6././././....0", true),
    (".......6././...###/....0", true),
    (".6/././....0", true),
  )
  expect view_of(open_with_ada(plan, is_nervous: is_nervous), 0) == ([Text(plenty)], false)
}

fn next_shelf(shop: Shop, who: Int) -> Cell? {
  her = shop.level.customers[who]
  ahead = her.route[min(max(shop.turn + 1 - her.arrives, 0), her.route.size)..]
  ahead.first_where(cell => shop.shelves.any(shelf => shelf.cell.is_beside(cell)))
}

// This is worked out from README.md's words, and not by the code that it checks.
fn expect_true_views(tab: BrowserTab, shop: Shop) {
  obstacles = shop.level.floor.racks + shop.screens
  for who, shopper in shop.shoppers {
    (words, is_red) = view_of(tab, who)
    her = shop.level.customers[who]
    if not shopper.is_worried and not shopper.has_sugar() and next_shelf(shop, who) is some(eye) {
      count = shop.shelves
        .filter(shelf => not obstacles.any(tile => is_touched_on_foot(tile, eye, shelf.cell)))
        .sum(shelf => shelf.bags)
      bags = count.with_noun("bag", "bags")
      expect words == ["From her next shelf, {her.name} can see {bags}, and needs {her.enough}."]
      expect is_red == (count < her.enough)
    } else {
      expect not words.any(line => line.starts_with("From her")) and not is_red
    }
  }
}

test "on every day, a view is red just when a calm shopper will see too few bags" {
  set_time_limit(120s)
  day = each(1..=levels.size)
  var game = Game(Frozen.of(levels[day - 1]))
  tab = open_tab("/")
  open_day(tab, day)
  for turn in 0..3 {
    expect_true_views(tab, game.shop)
    moves = game.shop.legal_moves()
    move = moves[moves.size - 1 - turn % moves.size]
    make_move(tab, game.shop, move)
    game.play(move)
    wait(30s)
  }

  // The day's end has its own words, and a replay has the shelves and screens as they were.
  while tab.is_visible("Wait") and tab.is_enabled("Wait") { tab.click("Wait") }
  while outcome(game.shop) == :open { game.play(:wait) }
  wait(1m)
  expect_true_views(tab, game.shop)
  tab.click("Replay")
  tab.type("Scene", "2")
  expect_true_views(tab, game.scenes[2].shop)
}
