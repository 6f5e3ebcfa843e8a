// The view that the player gets by choosing a shopper.
import test_tabs { BrowserTab, css, open_tab, wait }
import ../reading { trace_rows }
import ../rules/days { days }
import ../rules/game { Game, outcome }
import ../rules/grid { Cell }
import ../rules/level { Level }
import ../rules/model { is_touched_on_foot }
import ../rules/playable { Playable, opening_of }
import ../rules/samples { made_nervous, random_shop, shop_of, visit }
import ../rules/shop { Shop }
import ../rules/solver { best_play }
import ../steps {
  carry, choose_shopper, make_move, open_day, open_shop, open_tab_with, wait_to_the_end, wait_turns,
}

with test_tabs

// What the page says, and whether the view is red.
fn view_of(tab: BrowserTab, who: Int) -> (List<Text>, Bool) {
  choose_shopper(tab, who)
  (tab.texts(css(".prompt")), tab.count(css(".blind-spots + .glance.alarming")) == 1)
}

test "Ada's view on day 4 is red until the screen is moved" {
  tab = open_tab("/")
  open_day(tab, 4)
  expect view_of(tab, 0) == (["From her next shelf, Ada can see 2 bags, and needs 7."], true)
  carry(tab, "Stand 2, screen", "Stand 1, empty")
  expect view_of(tab, 0) == (["From her next shelf, Ada can see 8 bags, and needs 7."], false)
  expect tab.count(css(".glance")) == 1
}

const plenty = "From her next shelf, Ada can see 6 bags, and needs 1."

fn open_with_ada(
  plan: Str,
  arrives: Int = 0,
  needs: Int = 1,
  is_nervous: Bool = true,
) -> BrowserTab {
  shop = shop_of(plan, [visit(1, 2, "RRRRRRRR", arrives, needs)])
  tab = open_tab_with([if is_nervous { made_nervous(shop, [0]) } else { shop }])
  open_shop(tab, "Test")
  tab
}

test "a nervous Ada's view is red, and counts down to the bare shelf that she'll see" {
  tab = open_with_ada(".......6./././....0")
  expect view_of(tab, 0) == (["{plenty} She will see a bare shelf in 2 turns."], true)
  wait_turns(tab, 1)
  expect view_of(tab, 0) == (["{plenty} She will see a bare shelf in 1 turn."], true)
  tab.click("Restart")
  carry(tab, "Shelf 1, 6 bags", "Shelf 2, 0 bags")
  expect view_of(tab, 0) == (["{plenty} She will see a bare shelf in 4 turns."], true)
}

test "the countdown to a bare shelf takes in the turns before she comes, and her shelf's tile" {
  (plan, arrives, turns) = each((".......6./././....0", 3, 5), ("..6/././....0", 0, 2))
  expect view_of(open_with_ada(plan, arrives: arrives), 0)
    == (["{plenty} She will see a bare shelf in {turns} turns."], true)
}

test "Ada's view is green if she isn't nervous, or the bare shelf is far, hidden or after hers" {
  (plan, is_nervous) = each(
    (".......6./././....0", false),
    (".......6././././....0", true),
    (".......6././...###/....0", true),
    (".6/././....0", true),
  )
  expect view_of(open_with_ada(plan, is_nervous: is_nervous), 0) == ([Text(plenty)], false)
}

test "a nervous Ada's view turns red when a screen no longer hides a bare shelf, until Undo" {
  tab = open_with_ada(".......6././...#S#/....0/./o")
  expect view_of(tab, 0) == ([Text(plenty)], false)
  carry(tab, "Stand 1, screen", "Stand 2, empty")
  expect view_of(tab, 0) == (["{plenty} She will see a bare shelf in 3 turns."], true)
  tab.click("Undo")
  expect view_of(tab, 0) == ([Text(plenty)], false)
}

test "a view gives both too few bags and a bare shelf, and is green once she has panicked" {
  tab = open_with_ada(".......6./././....0", needs: 7)
  too_few = "From her next shelf, Ada can see 6 bags, and needs 7."
  expect view_of(tab, 0) == (["{too_few} She will see a bare shelf in 2 turns."], true)
  wait_turns(tab, 2)
  expect trace_rows(tab) == ["Ada, on turn 2 saw a bare shelf"]
  expect view_of(tab, 0) == (["From there, a shopper can see 6 bags."], false)
}

fn next_shelf(shop: Shop, who: Int) -> Cell? {
  her = shop.level.customers[who]
  ahead = her.route[min(max(shop.turn + 1 - her.arrives, 0), her.route.size)..]
  ahead.first_where(cell => shop.shelves.any(shelf => shelf.cell.is_beside(cell)))
}

// These are worked out from README.md's words, and not by the code that they check.
fn turns_to_a_bare_shelf(shop: Shop, who: Int, eye: Cell) -> Int? {
  (her, obstacles) = (shop.level.customers[who], shop.level.floor.racks + shop.screens)
  if not her.is_nervous { return none }
  var turns = 0
  loop {
    turns += 1
    here = her.cell_on(shop.turn + turns) else continue
    for shelf in shop.shelves {
      is_near = (shelf.cell.x - here.x).abs() <= 2 and (shelf.cell.y - here.y).abs() <= 2
      is_hidden = obstacles.any(tile => is_touched_on_foot(tile, here, shelf.cell))
      if shelf.bags == 0 and is_near and not is_hidden { return turns }
    }

    if here == eye { return none }
  }
}

fn expect_true_views(tab: BrowserTab, shop: Shop) {
  obstacles = shop.level.floor.racks + shop.screens
  for who, shopper in shop.shoppers {
    (words, is_red) = view_of(tab, who)
    her = shop.level.customers[who]
    if not shopper.is_worried and not shopper.has_sugar() and next_shelf(shop, who) is some(eye) {
      count = shop.shelves
        .filter(shelf => not obstacles.any(tile => is_touched_on_foot(tile, eye, shelf.cell)))
        .sum(shelf => shelf.bags)
      bags = count.with_noun("bag", "bags")
      var expected = "From her next shelf, {her.name} can see {bags}, and needs {her.needs}."
      bare = turns_to_a_bare_shelf(shop, who, eye)
      if bare is some(turns) {
        expected.add(" She will see a bare shelf in {turns.with_noun("turn", "turns")}.")
      }

      expect words == [expected] and is_red == (count < her.needs or bare is not none)
    } else {
      expect not words.any(line => line.starts_with("From her")) and not is_red
    }
  }
}

fn expect_true_views_all_day(tab: BrowserTab, level: Level) {
  var game = Game(Frozen.of(level))
  for turn in 0..3 {
    expect_true_views(tab, game.shop)
    moves = game.shop.legal_moves()
    move = moves[moves.size - 1 - turn % moves.size]
    make_move(tab, game.shop, move)
    game.play(move)
    wait(30s)
  }

  // The day's end has its own words, and a replay has the shelves and screens as they were.
  wait_to_the_end(tab)
  while outcome(game.shop) == :open { game.play(:wait) }
  expect_true_views(tab, game.shop)
  tab.click("Replay")
  tab.type("Scene", "2")
  expect_true_views(tab, game.scenes[2].shop)
}

test "on every day, a view is red just when a calm shopper will see too few bags" {
  set_time_limit(120s)
  day = each(1..=days.size)
  tab = open_tab("/")
  open_day(tab, day)
  expect_true_views_all_day(tab, days[day - 1])
}

test "in random shops, a view is red just for too few bags, or a nervous shopper's bare shelf" {
  set_time_limit(120s)
  var seed = u32(100 * each(1..=8))
  loop {
    seed += 1
    shop = made_nervous(random_shop(seed, 3, Int(seed % 2) * 2, 4), [0, 1, 3])
    playable = Playable.of(shop, best_play(opening_of(shop.layout)) else continue) else continue
    tab = open_tab_with([shop])
    open_shop(tab, shop.title)
    return expect_true_views_all_day(tab, playable.level)
  }
}
