import test_tabs { css, open_tab }

with test_tabs

test "the board shows the stacks, the routes and what each shopper hopes to see" {
  tab = open_tab("/")
  expect tab.texts(css(".stack-size")) == ["2", "4"]
  expect tab.count(css(".shelf .bag")) == 6
  expect tab.texts(css(".walker.who-0 .hope")) == ["4"]
  expect tab.texts(css(".stop")) == ["in 3", "in 5"]
  expect tab.attribute(css(".route.who-0 polyline"), "points")
    == "-4,96 96,96 196,96 296,96 396,96 496,96 496,196 496,296 496,396 496,496 496,571"
}
