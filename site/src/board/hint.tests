import test_tabs { css, open_tab, wait }
import ../rules/samples { knotty_shop, long_queue, unforgiving_shop }
import ../steps { follow_hints, open_day, open_shop, open_tab_with, wait_turns }

with test_tabs

test "following the hints earns three stars" {
  set_time_limit(120s)
  tab = open_tab("/")
  open_day(tab, each(4, 12))
  follow_hints(tab)
  expect tab.is_visible("No grocer could do better.")
}

test "following the hints earns three stars in a shop of your own" {
  set_time_limit(120s)
  shop = each(long_queue(), knotty_shop())
  tab = open_tab_with([shop])
  open_shop(tab, shop.title)
  follow_hints(tab)
  expect tab.is_visible("No grocer could do better.")
}

test "a hint says when it's too late" {
  tab = open_tab("/")
  wait_turns(tab, 5)
  tab.click("Hint")
  wait(1s)
  expect tab.is_visible("There’s no saving the day from here. Undo, or restart.")
}

test "the page goes on while Hint searches, and a move takes the question back" {
  tab = open_tab("/")
  tab.click("Hint")
  expect tab.is_visible("Looking for the best move…")
  tab.click("Wait")
  wait(10s)
  expect tab.is_visible("Pick up a stack of sugar, or wait.") and tab.count(css(".hint")) == 0
}

test "a hint that gives up says that it can't tell, and not that it's too late" {
  set_time_limit(120s)
  tab = open_tab_with([unforgiving_shop()])
  open_shop(tab, "Unforgiving")
  wait_turns(tab, 1)
  tab.click("Hint")
  wait(1s)
  expect tab.is_visible("Hint can’t tell what’s best here. It’s too tangled.")
  tab.click("Undo")
  follow_hints(tab)
  expect tab.is_visible("No grocer could do better.")
}
