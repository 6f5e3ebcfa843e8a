import test_tabs { css, open_tab }
import ../reading { news, tiles_under }
import ../rules/samples { tile }
import ../steps { open_day, wait_turns }

with test_tabs

test "each shopper has her own need, and a tag on the tile where she'll next count" {
  tab = open_tab("/")
  open_day(tab, 9)
  expect tab.texts(css(".walker.who-0 .need, .walker.who-1 .need")) == ["8", "6"]
  expect news(tab) == [8, 6, 8, 6, 5].map(bags => "Needs to see {bags} bags")

  // Ada starts beside a shelf, but nobody looks before the first step.
  expect tab.texts(css(".stop")) == ["in 2", "in 6", "in 2", "in 9", "in 6"]
  expect tiles_under(tab, ".stop") == [tile(2, 4), tile(8, 3), tile(1, 3), tile(2, 4), tile(9, 4)]
}

test "a worried shopper has a tag until her basket is full, and her route shortens" {
  tab = open_tab("/")
  open_day(tab, 11)
  wait_turns(tab, 2)
  expect news(tab)[..2] == ["Worried, has 2 bags", "Worried, has 4 bags"]
  expect tiles_under(tab, ".stop.who-0") == [tile(2, 4)]
    and tab.texts(css(".stop.who-0")) == ["in 3"]
  expect tab.count(css(".stop.who-1")) == 0
  expect tab.attribute(css(".route.who-1 polyline"), "points")
    == "588,88 588,188 588,288 688,288 688,388 688,488 688,563"
}
