import test_tabs { css, open_tab, wait }
import ../reading { lines_from, lines_in, tiles_under }
import ../rules/samples { tile }
import ../steps { carry, choose_panic, choose_shopper, open_day, wait_turns }

with test_tabs

test "a screen that's being aimed is drawn there, with the view that it would open" {
  tab = open_tab("/")
  open_day(tab, 4)
  wait_turns(tab, 1)
  tab.click("Stand 2, screen")
  tab.hover("Stand 1, empty")
  wait(1s)
  expect tiles_under(tab, ".poster") == [tile(3, 3)]
  expect lines_in(tab, ".foresight") == lines_from(tile(7, 2), [tile(7, 1), tile(7, 5)])

  tab.hover("Wait")
  wait(1s)
  expect tiles_under(tab, ".poster") == [tile(7, 3)]
  expect lines_in(tab, ".foresight .glance:first-child") == lines_from(tile(7, 2), [tile(7, 1)])
}

test "the forecast shows one shopper's calm look beside another's fright" {
  tab = open_tab("/")
  open_day(tab, 7)
  wait_turns(tab, 4)
  tab.click("Shelf 3, 5 bags")
  tab.hover("Shelf 1, 4 bags")
  expect tab.texts(css(".forecast.danger"))
    == ["If you put it there, Bea will panic; Dot will take one bag."]
  expect lines_in(tab, ".foresight .alarming") == lines_from(tile(6, 2), [tile(6, 1)])
  expect lines_in(tab, ".foresight .glance:not(.alarming)") == lines_from(tile(4, 2), [tile(4, 1)])
}

test "the forecast shows only the fright of a shopper who'll be calm at first" {
  tab = open_tab("/")
  open_day(tab, 3)
  carry(tab, "Shelf 3, 6 bags", "Shelf 1, 2 bags")
  expect tab.is_visible("If you wait, Ada, Bea and Cora will panic.")
  expect [1, 2, 3].map(place => lines_in(tab, ".foresight .alarming:nth-child({place})")) == [
    lines_from(tile(7, 3), [tile(3, 2), tile(7, 2)]),
    lines_from(tile(1, 3), [tile(7, 3)]),
    lines_from(tile(3, 3), [tile(7, 3)]),
  ]
  expect tab.count(css(".foresight .glance")) == 3
}

test "choosing a shopper shows every shelf in sight of her own next stop, past a moved screen" {
  tab = open_tab("/")
  open_day(tab, 4)
  choose_shopper(tab, 2)
  expect lines_in(tab, ".glance") == lines_from(tile(3, 2), [tile(3, 1), tile(3, 5)])
  choose_shopper(tab, 1)
  expect lines_in(tab, ".glance") == lines_from(tile(7, 2), [tile(7, 1)])

  carry(tab, "Stand 2, screen", "Stand 1, empty")
  choose_shopper(tab, 2)
  expect lines_in(tab, ".glance") == lines_from(tile(3, 2), [tile(3, 1)])
  choose_shopper(tab, 1)
  expect lines_in(tab, ".glance") == lines_from(tile(7, 2), [tile(7, 1), tile(7, 5)])
  expect tab.is_visible("From her next shelf, Bea can see 8 bags, and needs 7.")
}

test "choosing a shopper puts back what's held, so her view is of the shop as it stands" {
  tab = open_tab("/")
  open_day(tab, 4)
  tab.click("Stand 2, screen")
  choose_shopper(tab, 1)
  tab.hover("Stand 1, empty")
  wait(1s)
  expect tiles_under(tab, ".poster") == [tile(7, 3)]
  expect lines_in(tab, ".glance") == lines_from(tile(7, 2), [tile(7, 1)])
}

test "a tile's view can be asked for while a replay is paused at a panic" {
  tab = open_tab("/")
  wait_turns(tab, 4)
  choose_panic(tab, "Ada, on turn 3")
  tab.click("The view from row 6, column 6")
  expect lines_in(tab, ".glance") == lines_from(tile(6, 6), [tile(4, 1)])
  expect tab.is_visible("From there, a shopper can see 2 bags.")
}

test "in every scene of a replay, a view is of that scene, and then gives way to it" {
  set_time_limit(120s)
  tab = open_tab("/")
  wait_turns(tab, 3)
  carry(tab, "Shelf 2, 4 bags", "Shelf 1, 0 bags")
  wait_turns(tab, 1)
  tab.click("Replay")
  tab.type("Scene", "0")
  while tab.is_enabled("Next scene") {
    (caption, lines) = (tab.texts(css(".prompt")), lines_in(tab, ".glance"))
    tab.click("The view from row 6, column 6")
    expect lines_in(tab, ".glance") == lines_from(tile(6, 6), [tile(4, 1)])
    expect tab.is_visible("From there, a shopper can see {tab.texts(css(".stack-size"))[0]} bags.")

    tab.click("The view from row 6, column 6")
    expect (tab.texts(css(".prompt")), lines_in(tab, ".glance")) == (caption, lines)
    tab.click("Next scene")
  }

  tab.type("Scene", "3")
  tab.click("The view from row 6, column 6")
  tab.click("Play")
  expect tab.is_visible("Ada sees 2 of the 4 bags she hoped for, and panics!")
}
