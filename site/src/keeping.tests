// Each day keeps its own game.
import test_tabs { BrowserTab, css, open_tab }
import ./reading { trace_rows }
import ./steps { open_day, stacks, wait_turns }

with test_tabs

fn score(tab: BrowserTab) -> Text { tab.texts(css(".score dd"))[0] }

// This is day 1 after three waits.
fn expect_both_panics(tab: BrowserTab) {
  expect stacks(tab) == "0 4" and score(tab) == "0 moves, 2 panics"
  expect trace_rows(tab) == [
    "Ada, on turn 3 saw 2 of the 4 bags she hoped for",
    "- Bea, on turn 3 saw 2 bags in Ada’s basket",
  ]
}

test "a stray R in the trace can be undone" {
  tab = open_tab("/")
  wait_turns(tab, 3)
  tab.click(css(".entry b", text: "Ada, on turn 3"))
  for key in ["c", "o", "r"] { tab.press(key) }
  expect stacks(tab) == "2 4" and tab.is_enabled("Undo")
  tab.click("Undo")
  expect_both_panics(tab)
}

test "neither a reload nor choosing the same day loses the game" {
  tab = open_tab("/")
  wait_turns(tab, 3)
  if each(true, false) { tab.reload() } else { open_day(tab, 1) }
  expect_both_panics(tab)
}
