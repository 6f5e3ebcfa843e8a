import test_tabs { BrowserTab, css, open_tab, wait }
import ../steps { open_day, wait_turns }

with test_tabs

fn expect_flight(tab: BrowserTab, bags: Int, to: Str, offset: Str) {
  expect tab.count(css(".flying .bag")) == bags
  expect tab.count(css("[transform='translate({to})'] > .flying[style*='translate: {offset};']"))
    == bags
}

test "as many bags fly as she takes, from her shelf to her tile" {
  tab = open_tab("/")
  wait_turns(tab, 2)
  tab.click("Wait")
  wait(1s)
  expect tab.count(css(".flying")) == 0
  wait(1s)
  expect tab.is_visible("Ada snatches 2 bags.")
  expect_flight(tab, 2, "300 100", "0px -100px")
}

test "one bag stands for a stack, and flies from the old shelf to the new" {
  tab = open_tab("/")
  open_day(tab, 3)
  tab.click("Shelf 3, 6 bags")
  tab.click("Shelf 1, 2 bags")
  expect_flight(tab, 1, "200 100", "-200px 300px")
}
