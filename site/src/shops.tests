import test_tabs { css, open_tab }
import ./editor/editor_steps { copy_day, new_shop }
import ./rules/samples { corner_shop, long_queue }
import ./steps { delete_shop, open_tab_with, your_shops }

with test_tabs

test "a new shop and a copy of a day are listed in order, and outlast a reload" {
  tab = open_tab("/")
  expect your_shops(tab) == []
  new_shop(tab)
  copy_day(tab, 4)
  tab.reload()
  expect your_shops(tab) == ["My shop, 0 of 3 stars", "Behind the Screen, 0 of 3 stars"]

  tab.click("Days")
  expect tab.count(css(".your-shops li:nth-child(1) .plan *")) == 0
  for (part, count) in [(".sugar", 4), (".poster", 1), ("polyline", 3)] {
    expect tab.count(css(".your-shops li:nth-child(2) .plan {part}")) == count
  }
}

test "a shop is deleted only after asking" {
  tab = open_tab_with([corner_shop(), long_queue()])
  tab.click("Days")
  tab.click("Delete Corner Shop")
  expect tab.is_visible("Delete “Corner Shop”?")
  tab.click("Cancel")
  tab.click("Close")
  expect your_shops(tab).size == 2
  delete_shop(tab, "Corner Shop")
  expect your_shops(tab) == ["Long Queue, 0 of 3 stars"]
  tab.reload()
  expect your_shops(tab) == ["Long Queue, 0 of 3 stars"]
}

test "a kept shop that can't be read is dropped alone" {
  tab = open_tab_with([corner_shop(), corner_shop(), long_queue()])
  tab.store(:local, "{prefix}1", each("", "sugar", code_of(corner_shop())[..100]))
  tab.store(:local, "{prefix}one", code_of(corner_shop()))
  tab.reload()
  expect your_shops(tab) == ["Corner Shop, 0 of 3 stars", "Long Queue, 0 of 3 stars"]
}

test "two tabs that make shops at once keep both, and see each other's" {
  (first, second) = (open_tab("/"), open_tab("/"))
  for tab in [first, second] { tab.click("Days") }
  first.click("New shop")
  second.click("Copy day")
  for tab in [first, second] {
    expect your_shops(tab) == ["My shop, 0 of 3 stars", "Opening Time, 0 of 3 stars"]
  }
}
