import test_tabs { BrowserTab, css, open_tab, wait }
import ./reading { due, lines_from, lines_in, news, stacks }
import ./rules/design { names }
import ./rules/samples { tile }
import ./steps {
  carry, choose_panic, choose_shopper, expect_to_fit, open_day, wait_to_the_end, wait_turns,
  win_first_day,
}

with test_tabs

test "the board shows the stacks, the routes and what each shopper needs to see" {
  tab = open_tab("/")
  expect tab.texts(css(".stack-size")) == ["2", "4"]
  expect tab.count(css(".shelf .bag")) == 6
  expect tab.texts(css(".walker.who-0 .need")) == ["4"]
  expect tab.texts(css(".stop")) == ["in 3", "in 5"]
  expect tab.attribute(css(".route.who-0 polyline"), "points")
    == "-4,96 96,96 196,96 296,96 396,96 496,96 496,196 496,296 496,396 496,496 496,571"
}

test "one move wins the first day, and leads on to the second" {
  tab = open_tab("/")
  win_first_day(tab)
  expect tab.is_visible("Sugar for everyone!") and stacks(tab) == "4 0"
  tab.click("Next day")
  expect tab.is_visible("Second Helpings") and stacks(tab) == "5 0"
}

test "doing nothing starts a panic, which is told as it happens" {
  tab = open_tab("/")
  wait_turns(tab, 2)
  tab.click("Wait")
  wait(1s)
  expect tab.is_visible("Ada sees 2 of the 4 bags she hoped for, and panics!")
  wait(1s)
  expect tab.is_visible("Ada snatches 2 bags.")
  wait(1s)
  expect tab.is_visible("Bea sees 2 bags in Ada’s basket, and panics!")
  wait_turns(tab, 9)
  expect tab.is_visible("Bea left without sugar.")
  tab.click("Restart")
  expect stacks(tab) == "2 4" and tab.is_disabled("Restart") and tab.is_enabled("Undo")
}

test "putting a stack back costs no turn" {
  tab = open_tab("/")
  tab.click("Shelf 2, 4 bags")
  expect tab.is_visible("Choose a shelf for the stack.")
  tab.click("Shelf 2, 4 bags")
  expect tab.is_visible("Pick up a stack of sugar, or wait.") and tab.is_disabled("Undo")
}

test "a move can be made by the keys, and undone while it's playing out" {
  tab = open_tab("/")
  tab.press_in("Shelf 2, 4 bags", "enter")
  tab.press_in("Shelf 1, 2 bags", "space")
  expect stacks(tab) == "6 0"
  tab.click("Undo")
  wait(5s)
  expect stacks(tab) == "2 4" and tab.texts(css(".stop")) == ["in 3", "in 5"]
}

test "undoing a win goes back to the last decision, and stays there" {
  tab = open_tab("/")
  win_first_day(tab)
  tab.click("Undo")
  wait(30s)
  expect stacks(tab) == "5 0" and not tab.is_disabled("Wait")
}

test "the grocer can still move while there's a panic left to prevent" {
  tab = open_tab("/")
  open_day(tab, 4)
  wait_turns(tab, 1)
  carry(tab, "Stand 2, screen", "Stand 1, empty")
  carry(tab, "Shelf 4, 6 bags", "Shelf 1, 0 bags")
  wait_turns(tab, 2)
  expect news(tab) == ["Has her bag", "Worried, has 1 bag", "Has her bag"]
  expect tab.is_enabled("Wait")

  carry(tab, "Shelf 1, 5 bags", "Shelf 4, 0 bags")
  expect tab.is_visible("Sugar for everyone!")
  expect tab.texts(css(".score dd"))[0] == "3 moves, 1 panic"
}

test "the board points to the shelf or the basket that frightened a shopper" {
  tab = open_tab("/")
  wait_turns(tab, 2)
  tab.click("Wait")
  wait(1s)
  expect lines_in(tab, ".glance.alarming") == lines_from(tile(4, 2), [tile(4, 1)])
  expect tab.count(css(`.blind-spots [x="650"][y="-50"]`)) == 1
  expect tab.count(css(`.blind-spots [x="250"][y="-50"]`)) == 0
  wait(2s)
  expect lines_in(tab, ".glance.alarming") == lines_from(tile(2, 2), [tile(4, 2)])
}

test "the forecast warns of a panic, and follows the move that's being aimed" {
  tab = open_tab("/")
  wait_turns(tab, 2)
  expect tab.is_visible("If you wait, Ada and Bea will panic.")
  expect tab.count(css(".foresight .alarming")) == 2

  tab.click("Shelf 2, 4 bags")
  tab.hover("Shelf 1, 2 bags")
  expect tab.is_visible("If you put it there, Ada will take one bag.") and stacks(tab) == "6 0"
  expect lines_in(tab, ".foresight") == lines_from(tile(4, 2), [tile(4, 1)])

  tab.hover("Wait")
  expect tab.is_visible("If you wait, Ada and Bea will panic.") and stacks(tab) == "2 4"
}

test "the keys do what the rules say, but not while those are open" {
  tab = open_tab("/")
  for key in ["w", "w", "z", "h"] { tab.press(key) }
  expect due(tab) == ["in 2", "in 4"]
  expect not tab.is_visible("Pick up a stack of sugar, or wait.")
  tab.press("r")
  tab.click("Rules")
  tab.press("w")
  tab.click("Close")
  expect tab.is_disabled("Restart") and tab.is_visible("Pick up a stack of sugar, or wait.")
}

test "clicking at random breaks nothing" {
  set_time_limit(120s)
  open_tab("/").run_random_steps(80)
}

fn expect_board_on_screen(tab: BrowserTab, height: Int) {
  wait(1s)
  board = tab.bounding_box(css("#board"))
  expect board.y.round() >= 0.0 and (board.y + board.height).round() <= F64(height)
}

test "in a small window, whatever is asked of the board can be seen" {
  set_time_limit(120s)
  (width, height) = each((390, 600), (1280, 600))
  tab = open_tab("/")
  tab.resize(width, height)
  open_day(tab, 12)

  // The trace is under the shoppers during play, and over them once the day is lost.
  wait_turns(tab, each(4, 6))
  for who in 0..7 {
    choose_shopper(tab, who)
    expect_board_on_screen(tab, height)
    choose_panic(tab, names[who])
    expect_board_on_screen(tab, height)
  }

  tab.type("Scene", "0")
  while tab.is_enabled("Next scene") {
    tab.click("Next scene")
    expect_board_on_screen(tab, height)
  }
}

test "every day fits any window from 320 wide, in play, lost and replayed" {
  set_time_limit(120s)
  tab = open_tab("/")
  open_day(tab, each(1..=12))
  choose_shopper(tab, 0)
  expect_to_fit(tab)
  wait_to_the_end(tab)
  expect_to_fit(tab)
  tab.click("Replay")
  expect_to_fit(tab)
}

test "a win and the dialogs fit any window from 320 wide" {
  set_time_limit(120s)
  tab = open_tab("/")
  win_first_day(tab)
  expect_to_fit(tab)
  for dialog in ["Days", "Rules"] {
    tab.click(dialog)
    wait(1s)
    expect_to_fit(tab)
    tab.click("Close")
  }
}
