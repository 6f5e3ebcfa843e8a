// Playing a shop of your own, and going between it, its editor and the days.
import test_tabs { BrowserTab, css, wait }
import ./editor/editor_steps { edit_shop, par, play_shop, put }
import ./reading { due, news, stacks, trace_rows }
import ./rules/days { days }
import ./rules/design { Design, bare_shop, copy_of }
import ./rules/playable { opening_of }
import ./rules/samples { corner_shop, random_shop, tangled_shop }
import ./rules/solver { solve }
import ./steps {
  choose_shop, choose_shopper, delete_shop, open_day, open_shop, open_tab_with, saved_stars,
  wait_to_the_end, wait_turns, win_corner_shop, win_first_day, your_shops,
}

with test_tabs

fn expect_at_opening(tab: BrowserTab, bags: Str) {
  expect stacks(tab) == bags and tab.is_disabled("Undo") and tab.is_disabled("Restart")
}

test "Corner Shop is won with one star by waiting, and with three by one move" {
  tab = open_tab_with([corner_shop()])
  open_shop(tab, "Corner Shop")
  expect tab.is_visible("Your shop") and par(tab) == "1 move, no panic"
  wait_turns(tab, 8)
  expect trace_rows(tab) == [
    "Ada, on turn 2 saw 1 of the 4 bags she hoped for",
    "Bea, on turn 4 saw 0 of the 3 bags she hoped for",
  ]
  wait_to_the_end(tab)
  expect tab.is_visible("Sugar for everyone!") and tab.count(css(".counter .earned")) == 1
  tab.click("Replay")
  expect tab.is_visible("Replay, turn 1 of 11")
  tab.click("Done")

  tab.click("Restart")
  win_corner_shop(tab)
  expect tab.count(css(".counter .earned")) == 3 and not tab.is_visible("Next day")
  tab.click("Edit")
  expect tab.value("Title") == "Corner Shop" and your_shops(tab) == ["Corner Shop, 3 of 3 stars"]
}

test "stars and a game belong to the tiles and shoppers, and not to the title" {
  tab = open_tab_with([corner_shop()])
  open_shop(tab, "Corner Shop")
  win_corner_shop(tab)
  tab.click("Restart")
  wait_turns(tab, 2)
  tab.click("Edit")
  tab.type("Bags that Ada needs", "6")
  expect par(tab) == "1 move, 1 panic" and your_shops(tab) == ["Corner Shop, 0 of 3 stars"]
  play_shop(tab)
  expect_at_opening(tab, "1 4")

  tab.click("Edit")
  tab.type("Bags that Ada needs", "4")
  tab.type("Title", "Opening Time")
  play_shop(tab)
  for _ in 0..2 {
    expect your_shops(tab) == ["Opening Time, 3 of 3 stars"]
    expect news(tab) == ["Worried, has 1 bag", "Needs to see 3 bags"]
    expect stacks(tab) == "0 4" and due(tab) == ["in 4", "in 2"]
    tab.reload()
    wait(1s)
  }

  open_day(tab, 1)
  expect_at_opening(tab, "2 4")
  expect saved_stars(tab, 1) == "0 of 3 stars"
}

test "an exact copy of a day shares neither stars nor a game with it" {
  tab = open_tab_with([copy_of(days[0])])
  wait_turns(tab, 3)
  open_shop(tab, "Opening Time")
  expect_at_opening(tab, "2 4")
  win_first_day(tab)
  expect your_shops(tab) == ["Opening Time, 3 of 3 stars"] and saved_stars(tab, 1) == "0 of 3 stars"
  open_day(tab, 1)
  expect stacks(tab) == "0 4"
}

test "two shops that differ only in title have one game, and each shows its own title" {
  tab = open_tab_with([corner_shop(), Design { ..corner_shop(), title: "Twin" }])
  open_shop(tab, "Corner Shop")
  wait_turns(tab, 2)
  open_shop(tab, "Twin")
  expect tab.texts(css(".brief h2")) == ["Twin"] and stacks(tab) == "0 4"
}

test "choosing the shop that's being played leaves a restart to be undone" {
  tab = open_tab_with([corner_shop()])
  open_shop(tab, "Corner Shop")
  wait_turns(tab, 2)
  tab.click("Restart")
  open_shop(tab, "Corner Shop")
  tab.click("Undo")
  expect stacks(tab) == "0 4"
}

test "a shop that can't be played opens in the editor, however it's reached" {
  set_time_limit(120s)
  var unwinnable = corner_shop()
  unwinnable.apply(:place(samples.tile(7, 1), :floor))
  unwinnable.apply(:place(samples.tile(3, 1), :shelf_2))
  shop = each(bare_shop(), unwinnable, tangled_shop())
  tab = open_tab_with([shop])
  if each(true, false) {
    open_shop(tab, shop.title)
  } else {
    tab.store(:local, "plenty-of-sugar", `{"shop":{"id":0,"is_editing":false}}`)
    tab.reload()
    wait(1s)
  }

  expect tab.value("Title") == shop.title and tab.is_disabled("Play")
}

test "a shop can't be played until its own par is known, and edits outlast playing it" {
  tab = open_tab_with([corner_shop()])
  edit_shop(tab, "Corner Shop")
  wait(1s)
  put(tab, "Rack", 1, 6)
  expect tab.is_disabled("Play")
  play_shop(tab)
  tab.click("Edit")
  expect tab.is_enabled("Undo")
}

test "a day that's chosen while a shop is opening stays open" {
  tab = open_tab_with([corner_shop()])
  choose_shop(tab, "Corner Shop")
  expect tab.is_visible("Finding the best play…")
  tab.press("w")
  open_day(tab, 1)
  wait(5s)
  expect tab.is_visible("Day 1 of 12") and tab.is_disabled("Undo")
}

test "deleting the shop that's open goes back to the last day, as does one that can't be read" {
  tab = open_tab_with([corner_shop()])
  open_day(tab, 5)
  open_shop(tab, "Corner Shop")
  if each(true, false) {
    delete_shop(tab, "Corner Shop")
  } else {
    tab.store(:local, "plenty-of-sugar/shop/0", "sugar", is_heard: false)
    tab.reload()
  }

  expect tab.is_visible("Day 5 of 12") and stacks(tab) == "4 2 0 3"
}

fn playable_shop(shoppers: Int) -> Design {
  for seed in 0..100 {
    shop = random_shop(u32(seed), 4, 3, shoppers)
    if solve(opening_of(shop.layout)) is :solved(_) { return shop }
  }

  panic("none of them can be won")
}

test "a shop made at random can be played to its end, and replayed" {
  set_time_limit(120s)
  shop = playable_shop(each(1, 3, 5, 7))
  tab = open_tab_with([shop])
  open_shop(tab, "My shop")
  choose_shopper(tab, 0)
  wait_to_the_end(tab)
  expect tab.texts(css(".ledger b"))[..3].sum(bags => bags.to_int() else -99)
    == shop.layout.floor().stock()
  tab.click("Replay")
  wait(2m)
  expect tab.is_disabled("Next scene")
}
