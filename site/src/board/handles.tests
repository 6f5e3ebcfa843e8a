import test_tabs { BrowserTab, css, open_tab }

with test_tabs

fn tab_to_the_routes(tab: BrowserTab) {
  for _ in 0..20 {
    if tab.count(css(".aisle:focus")) == 1 { return }
    tab.press("tab")
  }

  expect tab.count(css(".aisle:focus")) == 1
}

test "the keyboard can ask for the view from a tile" {
  tab = open_tab("/")
  tab_to_the_routes(tab)
  tab.press("enter")
  expect tab.is_visible("From there, a shopper can see 0 bags.")
  for key in ["right", "right", "right", "space"] { tab.press(key) }
  expect tab.is_visible("From there, a shopper can see 2 bags.")
}
