// The view that the player gets by choosing a shopper.
import test_tabs { BrowserTab, css, open_tab }
import ../steps { carry, open_day }

with test_tabs

fn view_of(tab: BrowserTab, who: Int) -> (List<Text>, Bool) {
  tab.click(css(".roster .who-{who}"))
  expect tab.count(css(".glance")) == 1
  (tab.texts(css(".prompt")), tab.count(css(".glance.alarming")) == 1)
}

test "Ada's view on day 4 is red until the screen is moved" {
  tab = open_tab("/")
  open_day(tab, 4)
  expect view_of(tab, 0) == (["From her next shelf, Ada can see 2 bags, and needs 7."], true)
  carry(tab, "Stand 2, screen", "Stand 1, empty")
  expect view_of(tab, 0) == (["From her next shelf, Ada can see 8 bags, and needs 7."], false)
}
