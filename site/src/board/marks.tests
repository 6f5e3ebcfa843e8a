// The tags, the numbers and the routes' ends, where the browser has really put them.
import test_tabs { BoundingBox, BrowserTab, css, open_tab, wait }
import ../editor/editor_steps { edit_shop, square, what_is_on }
import ../reading { due, tiles_under }
import ../rules/days { days }
import ../rules/game { Game, is_settled, outcome }
import ../rules/samples { long_queue, made_nervous, shop_of, tile, visit }
import ../rules/shop { Move, Shop }
import ../rules/solver { best_play }
import ../rules/stops { next_stop }
import ../steps {
  choose_panic, choose_shopper, handle, make_move, open_day, open_shop, open_tab_with, wait_turns,
}

with test_tabs

const shapes = ":is(path, circle, ellipse, rect, line, polyline)"

// Those who are outside and not next in are see-through, and so are bags that have landed. An
// arrow's head has no box, and is painted with its line.
const unseen = ".outside:not(.next-in) *, .flying *, marker *"

fn boxes(tab: BrowserTab, selector: Str) -> List<BoundingBox> {
  things = css(":is(#board, #canvas) :is({selector}):not({unseen})")
  if tab.count(things) == 0 { [] } else { tab.bounding_boxes(things) }
}

// What comes later in a drawing is painted on top.
fn expect_nothing_over(tab: BrowserTab, marks: Str, others: Str = shapes) {
  painted = boxes(tab, "{others}, {marks}")
  for mark in boxes(tab, marks) {
    place = painted.find(mark) else panic("a mark isn't painted")
    expect painted[place + 1..].filter(box => box.overlaps(mark)) == []
  }
}

// Shading may be over a shelf's count.
fn expect_counts_to_be_clear(tab: BrowserTab) {
  expect_nothing_over(tab, ".stack-size", others: "{shapes}:not(.blind-spots *)")
}

fn is_within(inner: BoundingBox, outer: BoundingBox) -> Bool {
  outer.x <= inner.x
    and outer.y <= inner.y
    and inner.x + inner.width <= outer.x + outer.width
    and inner.y + inner.height <= outer.y + outer.height
}

test "every tag and number can be read as days 9 and 12 open" {
  (day, tags) = each((9, 5), (12, 7))
  tab = open_tab("/")
  open_day(tab, day)
  wait(1s)
  expect tab.count(css(".stop")) == tags
  expect_nothing_over(tab, ".stop rect, .need")
}

test "when seven will stop at one tile, the list has all their tags, and the board the soonest" {
  tab = open_tab_with([long_queue()])
  open_shop(tab, "Long Queue")
  expect tab.texts(css(".score dd"))[1] == "1 move, no panic"
  expect due(tab) == List.filled_by(7, who => "in {7 + who}")
  expect tab.texts(css(".stop")) == due(tab)[..5]
  expect_nothing_over(tab, ".stop rect, .need")
  for at, words in boxes(tab, ".stop text") {
    expect is_within(words, boxes(tab, ".stop rect")[at])
  }
}

test "a need of two digits can be read in its bubble" {
  var shop = long_queue()
  for who in 0..2 { shop.apply(:set_need(who, 12 - 2 * who)) }
  tab = open_tab_with([shop])
  open_shop(tab, "Long Queue")
  expect tab.texts(css(".need"))[..2] == ["12", "10"]
  expect_nothing_over(tab, ".need")
}

test "on day 4, Ada's red outline is under her shelf's count, in her view and in the replay" {
  tab = open_tab("/")
  open_day(tab, 4)
  if each(true, false) {
    choose_shopper(tab, 0)
  } else {
    wait_turns(tab, 2)
    choose_panic(tab, "Ada, on turn 2")
  }

  wait(1s)
  expect tiles_under(tab, ".alarming > rect") == [tile(7, 1)]
  expect_counts_to_be_clear(tab)
}

test "a nervous Ada's view has no outline or line over the 6 or the 0" {
  shop = shop_of(".......6./././....0", [visit(1, 2, "RRRRRRRR", 0, 1)])
  tab = open_tab_with([made_nervous(shop, [0])])
  open_shop(tab, "Test")
  choose_shopper(tab, 0)
  wait(1s)
  expect tiles_under(tab, ".alarming > rect") == [tile(8, 1), tile(5, 4)]
  expect_counts_to_be_clear(tab)
}

fn expect_marks_to_be_clear(tab: BrowserTab, shop: Shop) {
  expect_nothing_over(tab, ".stop rect, .need")
  expect_counts_to_be_clear(tab)
  expect tab.count(css(".faded .stop")) == 0

  // A tag is on its own tile, and hides nothing that the player has to read.
  expect tiles_under(tab, ".stop") == shop.everyone().filter_map(who => next_stop(shop, who)?.cell)
  others = boxes(tab, ".skin, .bag, .wicker, .bubble, .burst, .stack-size")
  for tag in boxes(tab, ".stop rect") { expect others.filter(box => box.overlaps(tag)) == [] }
}

test "whenever the shop stands still, nothing is over a tag, a bubble's number or a count" {
  set_time_limit(120s)
  day = each(1..=days.size)
  var game = Game(Frozen.of(days[day - 1]))
  tab = open_tab("/")
  open_day(tab, day)

  // The best play lasts longest, and doing nothing fills the baskets.
  moves = if each(true, false) { best_play(game.shop) else [] } else { List.filled(30, Move.wait) }
  for move in moves {
    if is_settled(game.shop) or outcome(game.shop) != :open { break }
    expect_marks_to_be_clear(tab, game.shop)
    make_move(tab, game.shop, move)
    game.play(move)
    wait(15s)
  }
}

test "nothing is over a tag, a number or a count in a paused replay, with or without a view" {
  set_time_limit(120s)
  var game = Game(Frozen.of(days[11]))
  for _ in 0..6 { game.play(:wait) }
  tab = open_tab("/")
  open_day(tab, 12)
  wait_turns(tab, 6)
  tab.click("Replay")
  for index, scene in game.scenes {
    tab.type("Scene", "{index}")
    if index % 3 == 0 { choose_shopper(tab, 6) }
    wait(3s)
    expect_marks_to_be_clear(tab, scene.shop)
  }
}

test "on every day, no view, hint or aimed move draws over a shelf's count" {
  set_time_limit(120s)
  day = each(1..=days.size)
  tab = open_tab("/")
  open_day(tab, day)
  shelves = days[day - 1].floor.shelves
  for who in 0..days[day - 1].customers.size {
    choose_shopper(tab, who)
    wait(250ms)
    expect_counts_to_be_clear(tab)
  }

  for target in [Text("Hint"), handle(shelves.max_by(it => it.bags)?.cell else panic("no shelf"))] {
    tab.click(target)
    wait(250ms)
    expect_counts_to_be_clear(tab)
  }

  for shelf in shelves {
    tab.hover(handle(shelf.cell))
    expect_counts_to_be_clear(tab)
  }
}

test "in the editor, no route, problem's mark or focus ring is over a shelf's count" {
  tab = open_tab_with([long_queue()])
  edit_shop(tab, "Long Queue")
  tab.click("Draw Gwen’s route")
  tab.press_in(square(8, 1), "enter")
  expect tab.name_of(square(8, 1)).ends_with("has a problem") and tab.is_focused(square(8, 1))
  expect_counts_to_be_clear(tab)

  // A count doesn't keep a click from its tile.
  tab.click("Floor")
  tab.point_at(css("#canvas"), 739.0, -42.0)
  tab.pointer_down()
  tab.pointer_up()
  expect what_is_on(tab, 8, 1) == "Floor"
}

test "on every day, each route ends on the mat at her own door" {
  tab = open_tab("/")
  for index, level in days {
    open_day(tab, index + 1)
    (board, mats) = (tab.bounding_box(css("#board")), boxes(tab, ".mat"))
    doors = tiles_under(tab, ".mat")
    dots = boxes(tab, ".route circle")
    expect dots.size == level.customers.size
    for who, dot in dots {
      exit = level.customers[who].route.reversed()[0]
      mat = doors.find_where(door => door.is_beside(exit)) else panic("she has no door")
      (x, y) = (dot.x + dot.width / 2.0, dot.y + dot.height / 2.0)
      expect is_within(dot, board)
      expect is_within(BoundingBox { x, y, width: 0.0, height: 0.0 }, mats[mat])
    }
  }
}
