import test_tabs { BrowserTab, css, open_tab }
import ../rules/days { days }
import ../steps { open_day }

with test_tabs

fn tab_to_the_routes(tab: BrowserTab) {
  for _ in 0..20 {
    if tab.count(css(".aisle:focus")) == 1 { return }
    tab.press("tab")
  }

  expect tab.count(css(".aisle:focus")) == 1
}

test "the keyboard can ask for the view from a tile" {
  tab = open_tab("/")
  tab_to_the_routes(tab)
  tab.press("enter")
  expect tab.is_visible("From there, a shopper can see 0 bags.")
  for key in ["right", "right", "right", "space"] { tab.press(key) }
  expect tab.is_visible("From there, a shopper can see 2 bags.")
}

test "the arrows go round from a route's first tile to its last, but not with Ctrl" {
  (first, last) = ("The view from row 2, column 1", "The view from row 6, column 6")
  tab = open_tab("/")
  tab.focus(first)
  for (key, tile) in [("left", last), ("right", first), ("ctrl+right", first)] {
    tab.press(key)
    expect tab.is_focused(tile)
  }
}

test "on every day, the keys can choose every tile that the mouse can" {
  set_time_limit(120s)
  tab = open_tab("/")
  open_day(tab, each(1..=days.size))
  tab_to_the_routes(tab)

  tiles = tab.count(css(".aisle"))
  for key in ["right", "up"] {
    var eyes = Set<Text>()
    for _ in 0..tiles {
      tab.press(key)
      tab.press("enter")
      eyes.add(tab.attribute(css(".blind-spots + .glance .eye"), "transform") else "")
    }

    expect eyes.size == tiles
  }
}
