import test_tabs { css, open_tab }
import ../reading { due, lines_from, lines_in, news }
import ../rules/samples { corner_shop, made_nervous, tile }
import ../steps { choose_shopper, open_shop, open_tab_with, wait_turns }

with test_tabs

test "the roster and the ledger follow the bags from shelf to basket to door" {
  tab = open_tab("/")
  expect news(tab) == ["Needs to see 4 bags", "Needs to see 4 bags"]
  expect due(tab) == ["in 3", "in 5"]
  expect tab.texts(css(".ledger b")) == ["6", "0", "0", "6"]
  wait_turns(tab, 3)
  expect news(tab) == ["Worried, has 2 bags", "Worried, has nothing"]
  expect tab.texts(css(".ledger b")) == ["4", "2", "0", "6"]
  expect tab.count(css(".walker.who-0 .basket .bag")) == 2
  wait_turns(tab, 9)
  expect news(tab) == ["Left with 2 bags", "Left with nothing"]
  expect tab.texts(css(".ledger b")) == ["4", "0", "2", "6"]
}

test "choosing a shopper or a tile shows what can be seen from there" {
  tab = open_tab("/")
  choose_shopper(tab, 1)
  expect tab.is_visible("From her next shelf, Bea can see 2 bags, and needs 4.")
  expect lines_in(tab, ".glance") == lines_from(tile(4, 2), [tile(4, 1)])
  tab.click(css(`.aisle[x="450"][y="450"]`))
  expect tab.is_visible("From there, a shopper can see 2 bags.")
  tab.click(css(`.aisle[x="-50"][y="50"]`))
  expect tab.is_visible("From there, a shopper can see 0 bags.")
  tab.click(css(`.aisle[x="-50"][y="50"]`))
  expect tab.count(css(".blind-spots")) == 0
}

test "the roster says who's nervous, and Rules says what that means" {
  tab = open_tab_with([made_nervous(corner_shop(), [1])])
  open_shop(tab, "Corner Shop")
  expect tab.texts(css(".roster .name")) == ["Ada", "Bea Nervous"]
  tab.click("Rules")
  expect tab.is_visible(
    "Until she has sugar, a nervous shopper also panics if she sees a bare shelf within two columns and two rows of her."
  )
}
