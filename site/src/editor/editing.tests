import test_tabs { css, open_tab, role, wait }
import ../reading { due }
import ../rules/samples { corner_shop }
import ../steps { delete_shop, open_day, open_tab_with, your_shops }
import ./editor_steps { edit_shop, new_shop, put, square, what_is_on }

with test_tabs

test "a tile can be made any kind, which is kept at once, and undone" {
  tab = open_tab("/")
  new_shop(tab)
  expect tab.value("Title") == "My shop" and tab.is_disabled("Undo")
  for tile in Tile.all.reversed() {
    put(tab, tile.label, 9, 6)
    expect what_is_on(tab, 9, 6) == tile.label
  }

  // Putting a thing where it already is isn't an edit.
  put(tab, "Floor", 9, 6)
  for tile in Tile.all[1..] {
    tab.click("Undo")
    expect what_is_on(tab, 9, 6) == tile.label
  }

  tab.reload()
  expect what_is_on(tab, 9, 6) == "Shelf of 6" and tab.texts(css("#canvas .stack-size")) == ["6"]
}

test "a tooltip names each picture in the palette" {
  tab = open_tab("/")
  new_shop(tab)
  tab.hover("Stand")
  wait(1s)
  expect tab.texts(role(:tooltip)) == ["Stand"]
}

test "a title has 1 to 30 characters, and a spell of typing is one edit" {
  tab = open_tab("/")
  new_shop(tab)
  tab.type("Title", "whiz 🍬 {"é".repeat(30)}")
  expect tab.value("Title") == "whiz 🍬 {"é".repeat(23)}"
  tab.click("Undo")
  expect tab.value("Title") == "My shop" and tab.is_disabled("Undo")

  tab.type("Title", "A")
  tab.press("tab")
  tab.type("Title", "B")
  tab.press("backspace")
  expect tab.value("Title") == "" and your_shops(tab) == ["A, 0 of 3 stars"]
  expect tab.value("Title") == "A"
}

test "the game's keys leave it alone while the editor is open, and Z undoes an edit" {
  tab = open_tab("/")
  tab.click("Wait")
  new_shop(tab)
  put(tab, "Rack", 2, 2)
  for key in ["w", "w", "r", "h", "z", "z"] { tab.press(key) }
  expect what_is_on(tab, 2, 2) == "Floor"
  open_day(tab, 1)
  expect due(tab) == ["in 2", "in 4"]
  tab.reload()
  expect tab.is_visible("Day 1 of 12")
}

test "edits that can't be saved last until the page is left, and the editor says so" {
  warning = "This browser couldn’t save your edits, so they’ll last only until you leave the page."
  tab = open_tab_with([corner_shop()])
  edit_shop(tab, "Corner Shop")
  tab.set_storage_full(true)
  tab.type("Title", "A Longer Title Than Before")
  expect tab.is_visible(warning) and your_shops(tab) == ["A Longer Title Than Before, 0 of 3 stars"]
  tab.set_storage_full(false)
  put(tab, "Till", 1, 6)
  expect not tab.is_visible(warning)
  tab.reload()
  expect tab.value("Title") == "A Longer Title Than Before" and what_is_on(tab, 1, 6) == "Till"
}

test "two tabs edit one shop, and neither erases the other's work or brings it back once deleted" {
  first = open_tab_with([corner_shop()])
  edit_shop(first, "Corner Shop")
  second = open_tab("/")
  put(first, "Rack", 1, 6)
  put(second, "Stand", 2, 6)
  expect first.is_disabled("Undo")
  put(first, "Till", 3, 6)
  for tab in [first, second] {
    expect [1, 2, 3].map(column => what_is_on(tab, column, 6)) == ["Rack", "Stand", "Till"]
  }

  delete_shop(second, "Corner Shop")
  for tab in [first, second] {
    expect tab.is_visible("Day 1 of 12") and your_shops(tab) == []
  }
}

test "clicking at random in the editor breaks nothing" {
  set_time_limit(120s)
  tab = open_tab_with([corner_shop()])
  edit_shop(tab, "Corner Shop")
  tab.run_random_steps(80)
}
