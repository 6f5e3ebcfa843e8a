import test_tabs { BrowserTab, css, open_tab, wait }
import ../rules/samples { knotty_shop, long_queue, unforgiving_shop }
import ../steps { open_day, open_shop, open_tab_with, wait_turns }

with test_tabs

// Chooses the shelf or the stand that's under one end of the arrow.
fn choose_end(tab: BrowserTab, end: Int) {
  corner = ["x", "y"].map(axis => {
    middle = tab.attribute(css(".hint line"), "{axis}{end}")?.to_int() else panic("no arrow")
    middle - 49
  })

  tab.press_in(css(".handle[x='{corner[0]}'][y='{corner[1]}']"), "enter")
}

fn follow_hints(tab: BrowserTab) {
  while tab.is_visible("Hint") {
    tab.click("Hint")
    wait(1s)
    if tab.is_visible("The best thing to do now is wait.") {
      tab.click("Wait")
    } else {
      choose_end(tab, 1)
      choose_end(tab, 2)
    }

    expect tab.count(css(".hint")) == 0
    wait(10s)
  }
}

test "following the hints earns three stars" {
  set_time_limit(120s)
  tab = open_tab("/")
  open_day(tab, each(4, 12))
  follow_hints(tab)
  expect tab.is_visible("No grocer could do better.")
}

test "following the hints earns three stars in a shop of your own" {
  set_time_limit(120s)
  shop = each(long_queue(), knotty_shop())
  tab = open_tab_with([shop])
  open_shop(tab, shop.title)
  follow_hints(tab)
  expect tab.is_visible("No grocer could do better.")
}

test "a hint says when it's too late" {
  tab = open_tab("/")
  wait_turns(tab, 5)
  tab.click("Hint")
  wait(1s)
  expect tab.is_visible("There’s no saving the day from here. Undo, or restart.")
}

test "the page goes on while Hint searches, and a move takes the question back" {
  tab = open_tab("/")
  tab.click("Hint")
  expect tab.is_visible("Looking for the best move…")
  tab.click("Wait")
  wait(10s)
  expect tab.is_visible("Pick up a stack of sugar, or wait.") and tab.count(css(".hint")) == 0
}

test "a hint that gives up says that it can't tell, and not that it's too late" {
  set_time_limit(120s)
  tab = open_tab_with([unforgiving_shop()])
  open_shop(tab, "Unforgiving")
  wait_turns(tab, 1)
  tab.click("Hint")
  wait(1s)
  expect tab.is_visible("Hint can’t tell what’s best here. It’s too tangled.")
  tab.click("Undo")
  follow_hints(tab)
  expect tab.is_visible("No grocer could do better.")
}
