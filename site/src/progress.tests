import test_tabs { BrowserTab, css, open_tab, wait }
import ./reading { news }
import ./steps { carry, choose_panic, open_day, saved_stars, wait_turns, win_first_day }

with test_tabs

test "the day and its best stars outlast a worse win, and a reload" {
  tab = open_tab("/")
  win_first_day(tab)
  expect tab.count(css(".counter .earned")) == 3
  tab.click("Restart")
  wait_turns(tab, 3)
  carry(tab, "Shelf 2, 4 bags", "Shelf 1, 0 bags")
  wait_turns(tab, 1)
  expect tab.texts(css(".score dd")) == ["1 move, 2 panics", "1 move, no panic"]
  expect tab.count(css(".counter .earned")) == 1
    and tab.is_visible("It can be done with less panic.")

  open_day(tab, 3)
  tab.reload()
  expect tab.is_visible("Across the Aisle")
  expect saved_stars(tab, 1) == "3 of 3 stars" and saved_stars(tab, 3) == "0 of 3 stars"
}

test "two tabs keep each other's stars, and their own games" {
  (first, second) = (open_tab("/"), open_tab("/"))
  open_day(second, 2)
  win_first_day(first)
  open_day(second, 3)
  expect saved_stars(second, 1) == "3 of 3 stars" and first.is_visible("Sugar for everyone!")
}

test "a save that makes no sense opens the first day" {
  tab = open_tab("/")
  tab.store(
    :local,
    "plenty-of-sugar",
    each("sugar", `{"latest":"Sunday"}`, `{"stars":{"Opening Time":9}}`),
  )
  tab.reload()
  expect tab.is_visible("Opening Time") and saved_stars(tab, 1) == "0 of 3 stars"
}

test "going on to another day while the shoppers walk out keeps the stars" {
  tab = open_tab("/")
  carry(tab, "Shelf 2, 4 bags", "Shelf 1, 2 bags")
  wait_turns(tab, 3)
  tab.click("Wait")
  wait(2s)
  expect news(tab) == ["Has her bag", "Has her bag"] and tab.is_disabled("Wait")
  open_day(tab, 2)
  expect saved_stars(tab, 1) == "3 of 3 stars"
}

type Interruption = reload | restart | undo | other_day | replay

fn interrupt(tab: BrowserTab, how: Interruption) {
  match how {
    :reload => tab.reload()
    :restart => tab.click("Restart")
    :undo => tab.click("Undo")
    :other_day => open_day(tab, 2)
    :replay => choose_panic(tab, "Ada, on turn 3")
  }
}

test "stars are kept from the move that settles the day, and no sooner, whatever comes next" {
  tab = open_tab("/")
  wait_turns(tab, 3)
  carry(tab, "Shelf 2, 4 bags", "Shelf 1, 0 bags")
  expect saved_stars(tab, 1) == "0 of 3 stars"

  tab.click("Wait")
  wait(each(0s, 2s, 30s))
  interrupt(tab, Interruption.all[each(0..Interruption.all.size)])
  expect saved_stars(tab, 1) == "1 of 3 stars"
}
