// Shops with a nervous shopper, from the editor's switch to the trace.
import test_tabs { BrowserTab, css, open_tab, wait }
import ./editor/editor_steps { edit_shop, par, play_shop, put }
import ./reading { due, lines_from, lines_in, news, stacks, trace_rows }
import ./rules/design { Design }
import ./rules/samples { corner_shop, long_queue, made_nervous, shop_of, tile, visit }
import ./steps {
  carry, choose_panic, choose_shopper, expect_to_fit, follow_hints, open_shop, open_tab_with,
  shared_address, wait_to_the_end, wait_turns, win_corner_shop, your_shops,
}

with test_tabs

fn play_with_nervous(name: Str, shop: Design) -> BrowserTab {
  tab = open_tab_with([shop])
  edit_shop(tab, shop.title)
  tab.click("Nervous: {name}")
  play_shop(tab)
  tab
}

fn stars_won(tab: BrowserTab) -> Int { tab.count(css(".counter .earned")) }

test "in Corner Shop, a nervous Ada sees the shelf that's left bare, unless it's the far one" {
  tab = play_with_nervous("Ada", corner_shop())
  carry(tab, "Shelf 1, 1 bag", "Shelf 2, 4 bags")
  expect trace_rows(tab) == ["Ada, on turn 1 saw a bare shelf"]
  choose_panic(tab, "Ada, on turn 1")
  expect tab.is_visible("Ada sees a bare shelf, and panics!")
  expect lines_in(tab, ".alarming") == lines_from(tile(2, 2), [tile(3, 1)])
  tab.click("Done")

  tab.click("Restart")
  wait_turns(tab, 1)
  carry(tab, "Shelf 1, 1 bag", "Shelf 2, 4 bags")
  expect trace_rows(tab) == ["Ada, on turn 2 saw 0 of the 4 bags she hoped for"]

  tab.click("Restart")
  win_corner_shop(tab)
  expect trace_rows(tab) == [] and stars_won(tab) == 3
}

test "a nervous Bea comes in to see the shelf that Ada has just emptied" {
  tab = play_with_nervous("Bea", corner_shop())
  wait_turns(tab, 2)
  expect trace_rows(tab)
    == ["Ada, on turn 2 saw 1 of the 4 bags she hoped for", "Bea, on turn 2 saw a bare shelf"]
}

test "a bare shelf two rows away is forecast to frighten her, and turns her view red" {
  tab = play_with_nervous("Ada", shop_of(".......6./././....0", [visit(1, 2, "RRRRRRRR", 0, 1)]))
  expect par(tab) == "0 moves, 1 panic"
  wait_turns(tab, 1)
  expect tab.texts(css(".forecast.danger")) == ["If you wait, Ada will panic."]
  expect lines_in(tab, ".foresight .alarming") == lines_from(tile(3, 2), [tile(5, 4)])
  choose_shopper(tab, 0)
  expect tab.texts(css(".prompt")) == [
    "From her next shelf, Ada can see 6 bags, and needs 1. She will see a bare shelf in 1 turn.",
  ]
  expect tab.count(css(".glance")) == 1 and tab.count(css(".glance.alarming")) == 1

  wait_to_the_end(tab)
  expect trace_rows(tab) == ["Ada, on turn 2 saw a bare shelf"]
  expect news(tab) == ["Left with 4 bags"]

  tab.click("Edit")
  put(tab, "Floor", 5, 4)
  put(tab, "Shelf of 0", 5, 5)
  expect par(tab) == "0 moves, no panic"
}

test "a shelf that's emptied after her first look frightens her at her second" {
  tab = play_with_nervous("Ada", shop_of("..1....3.", [
    visit(1, 2, "RRRRRRRR", 1, 1), visit(1, 2, "RRRRRRRR", 0, 1),
  ]))
  expect par(tab) == "1 move, no panic"
  wait_turns(tab, 2)
  expect stacks(tab) == "0 3" and news(tab) == ["Worried, has nothing", "Has her bag"]
  expect trace_rows(tab) == ["Ada, on turn 2 saw a bare shelf"]
}

test "a nervous shopper stays calm when she takes the last bag herself" {
  tab = play_with_nervous("Ada", shop_of("..1", [visit(1, 2, "RRRRRRRR", 0, 1)]))
  wait_to_the_end(tab)
  expect stacks(tab) == "0" and trace_rows(tab) == [] and stars_won(tab) == 3
}

test "the replay draws a line to each bare shelf that frightened her, and none past a rack" {
  tab = play_with_nervous("Ada", shop_of("...0...6././.#/.0...0/.0", [
    visit(1, 2, "RRRRRRRR", 0, 1),
  ]))
  wait_turns(tab, 1)
  choose_panic(tab, "Ada, on turn 1")
  expect lines_in(tab, ".alarming") == lines_from(tile(2, 2), [tile(4, 1)])

  tab.click("Edit")
  put(tab, "Floor", 2, 3)
  play_shop(tab)
  wait_turns(tab, 1)
  expect trace_rows(tab) == ["Ada, on turn 1 saw a bare shelf"]
  choose_panic(tab, "Ada, on turn 1")
  expect lines_in(tab, ".alarming") == lines_from(tile(2, 2), [tile(4, 1), tile(2, 4)])
}

fn shop_with_a_gap() -> Design {
  shop_of(".......3./././..0", [visit(1, 2, "RRRRRRRR", 0, 3)])
}

test "the par, the stars and the kept game follow the switch" {
  tab = open_tab_with([shop_with_a_gap()])
  open_shop(tab, "Test")
  expect par(tab) == "0 moves, no panic"
  wait_to_the_end(tab)
  tab.click("Restart")
  wait_turns(tab, 2)
  tab.click("Edit")
  expect your_shops(tab) == ["Test, 3 of 3 stars"]

  tab.click("Nervous: Ada")
  expect par(tab) == "2 moves, no panic" and your_shops(tab) == ["Test, 0 of 3 stars"]
  play_shop(tab)
  expect due(tab) == ["in 7"]
  wait_turns(tab, 1)
  tab.reload()
  wait(1s)
  expect trace_rows(tab) == ["Ada, on turn 1 saw a bare shelf"]

  tab.click("Edit")
  tab.click("Nervous: Ada")
  play_shop(tab)
  expect due(tab) == ["in 5"] and trace_rows(tab) == []
}

test "Undo gives back the stars, and she's nervous after a reload and in a link" {
  maker = open_tab_with([shop_with_a_gap()])
  open_shop(maker, "Test")
  wait_to_the_end(maker)
  maker.click("Edit")
  maker.click("Nervous: Ada")
  expect your_shops(maker) == ["Test, 0 of 3 stars"]
  maker.click("Undo")
  expect par(maker) == "0 moves, no panic" and your_shops(maker) == ["Test, 3 of 3 stars"]

  maker.click("Nervous: Ada")
  maker.reload()
  expect maker.is_checked("Nervous: Ada")
  tab = open_tab(shared_address(maker), browser: "friend")
  expect par(tab) == "2 moves, no panic" and tab.texts(css(".roster .name")) == ["Ada Nervous"]
  follow_hints(tab)
  expect stars_won(tab) == 3
}

test "with seven nervous shoppers, the editor and the game fit any window from 320 wide" {
  set_time_limit(120s)
  tab = open_tab_with([made_nervous(long_queue(), [0, 1, 2, 3, 4, 5, 6])])
  edit_shop(tab, "Long Queue")
  expect_to_fit(tab, parts: ".brief, .tools, .visits")
  play_shop(tab)
  expect tab.texts(css(".roster small")) == List.filled(7, Text("Nervous"))
  expect_to_fit(tab)
  wait_to_the_end(tab)
  expect_to_fit(tab)
}
