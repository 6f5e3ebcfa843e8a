import test_tabs { BrowserTab, css, open_tab, wait }
import ./reading { news, stacks, trace_rows }
import ./steps { carry, choose_panic, open_day, wait_turns }

with test_tabs

// Ada and Bea panic, and the grocer restocks. This ends just as Bea gets her sugar, on turn 5.
fn settle_after_a_panic(tab: BrowserTab) {
  wait_turns(tab, 3)
  carry(tab, "Shelf 2, 4 bags", "Shelf 1, 0 bags")
  tab.click("Wait")
}

test "once the day is settled, the grocer has no more moves" {
  tab = open_tab("/")
  settle_after_a_panic(tab)
  expect tab.is_disabled("Wait") and tab.is_disabled("Hint")
  wait(30s)
  expect tab.is_visible("Sugar for everyone!")
}

test "nothing moves the game on during a replay, and Escape ends that" {
  tab = open_tab("/")
  if each(true, false) { settle_after_a_panic(tab) } else { wait_turns(tab, 5) }
  choose_panic(tab, "Ada, on turn 3")
  expect news(tab) == ["Worried, has nothing", "Needs to see 4 bags"]

  for key in ["w", "h"] { tab.press(key) }
  expect tab.is_visible("Replay, turn 3 of 5") and stacks(tab) == "2 4"

  tab.click("Play")
  wait(30s)
  expect tab.is_visible("Replay, turn 5 of 5")
  tab.press("escape")
  expect not tab.is_visible("Replay, turn 5 of 5") and tab.is_enabled("Undo")
}

test "a panic is in the trace once the board has shown it, and until it's undone" {
  tab = open_tab("/")
  wait_turns(tab, 2)
  tab.click("Wait")
  expect trace_rows(tab).size == 0
  wait(1s)
  expect trace_rows(tab).size == 1
  wait(2s)
  expect trace_rows(tab).size == 2
  tab.click("Undo")
  expect trace_rows(tab).size == 0
}

test "a lost day names only those who have left with nothing" {
  tab = open_tab("/")
  open_day(tab, 12)
  wait_turns(tab, 6)
  expect news(tab).has("Worried, has nothing")
  expect tab.is_visible("Dot left without sugar.")
}

test "a win with a spare move earns two stars, and says why" {
  tab = open_tab("/")
  carry(tab, "Shelf 1, 2 bags", "Shelf 2, 4 bags")
  carry(tab, "Shelf 2, 6 bags", "Shelf 1, 0 bags")
  wait_turns(tab, 3)
  expect tab.count(css(".counter .earned")) == 2
  expect tab.is_visible("It can be done in fewer moves.")
}
