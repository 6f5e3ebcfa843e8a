import test_tabs { BrowserTab, css, open_tab, wait }
import ../reading { lines_from, lines_in, news, tiles_under, trace_rows }
import ../rules/samples { tile }
import ../steps { carry, choose_panic, open_day, wait_turns }

with test_tabs

fn go_back_to(tab: BrowserTab, row: Str) {
  choose_panic(tab, row)
  wait(1s)
}

test "each shopper is under the one whose basket she saw, and the lines go to what she saw" {
  tab = open_tab("/")
  open_day(tab, 12)
  wait_turns(tab, 4)
  expect trace_rows(tab) == [
    "Ada, on turn 1 saw 3 of the 7 bags she hoped for",
    "- Bea, on turn 1 saw 3 bags in Ada’s basket",
    "- - Flo, on turn 4 saw 4 bags in Bea’s basket",
    "- Gwen, on turn 3 saw 3 bags in Ada’s basket",
    "Edie, on turn 1 saw 3 of the 6 bags she hoped for",
    "- Dot, on turn 1 saw 3 bags in Edie’s basket",
    "Cora, on turn 3 saw 4 of the 5 bags she hoped for",
  ]

  go_back_to(tab, "Dot, on turn 1")
  expect tab.is_visible("Dot sees 3 bags in Edie’s basket, and panics!")
  expect lines_in(tab, ".alarming") == lines_from(tile(3, 6), [tile(9, 4)])

  go_back_to(tab, "Flo, on turn 4")
  expect tab.texts(css(".entry[aria-current=true] b")) == ["Flo, on turn 4"]
  expect tab.is_visible("Flo sees 4 bags in Bea’s basket, and panics!")
  expect lines_in(tab, ".alarming") == lines_from(tile(2, 2), [tile(5, 2)])

  go_back_to(tab, "Cora, on turn 3")
  expect tab.is_visible("Cora sees 4 of the 5 bags she hoped for, and panics!")
  expect lines_in(tab, ".alarming") == lines_from(tile(2, 2), [tile(2, 1), tile(5, 3)])
}

test "a screen is drawn where it stood at the time, so no line goes through it" {
  tab = open_tab("/")
  open_day(tab, 4)
  expect tiles_under(tab, ".poster") == [tile(7, 3)]
  carry(tab, "Stand 2, screen", "Stand 1, empty")
  expect tiles_under(tab, ".poster") == [tile(3, 3)]

  // Ada takes a bag, and Bea counts past the empty stand before the screen goes back.
  wait_turns(tab, 1)
  carry(tab, "Shelf 4, 6 bags", "Shelf 2, 1 bag")
  carry(tab, "Shelf 2, 6 bags", "Shelf 1, 0 bags")
  carry(tab, "Stand 1, screen", "Stand 2, empty")
  expect tiles_under(tab, ".poster") == [tile(7, 3)]

  go_back_to(tab, "Bea, on turn 4")
  expect tiles_under(tab, ".poster") == [tile(3, 3)]
  expect lines_in(tab, ".alarming") == lines_from(tile(7, 2), [tile(7, 1), tile(7, 5)])
}

test "Z undoes a turn just after a line of the trace was chosen" {
  tab = open_tab("/")
  wait_turns(tab, 3)
  go_back_to(tab, "Ada, on turn 3")
  tab.press("z")
  expect news(tab) == ["Needs to see 4 bags", "Needs to see 4 bags"]
}

test "on a phone, choosing a line of the trace shows the board" {
  tab = open_tab("/")
  tab.resize(390, 700)
  open_day(tab, 12)
  wait_turns(tab, 4)
  go_back_to(tab, "Cora, on turn 3")
  expect tab.bounding_box(css(".alarming")).y >= 0.0
}

test "on a phone, a replay doesn't scroll away from the board" {
  tab = open_tab("/")
  tab.resize(390, 600)
  open_day(tab, 12)
  wait_turns(tab, 6)
  tab.click("Replay")
  before = tab.bounding_box(css("#board"))
  wait(30s)
  expect tab.bounding_box(css("#board")) == before
}
