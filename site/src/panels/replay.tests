import test_tabs { css, open_tab, wait }
import ../reading { lines_from, lines_in, stacks, trace_rows }
import ../rules/samples { tile }
import ../steps { carry, choose_panic, wait_turns, win_first_day }

with test_tabs

test "the trace says who alarmed whom, and goes back to what each of them saw" {
  tab = open_tab("/")
  wait_turns(tab, 6)
  expect trace_rows(tab) == [
    "Ada, on turn 3 saw 2 of the 4 bags she hoped for",
    "- Bea, on turn 3 saw 2 bags in Ada’s basket",
  ]

  choose_panic(tab, "Ada, on turn 3")
  expect lines_in(tab, ".alarming") == lines_from(tile(4, 2), [tile(4, 1)]) and stacks(tab) == "2 4"
  choose_panic(tab, "Bea, on turn 3")
  expect lines_in(tab, ".alarming") == lines_from(tile(2, 2), [tile(4, 2)]) and stacks(tab) == "0 4"
  expect tab.is_visible("Replay, turn 3 of 6")

  expect tab.is_disabled("Shelf 2, 4 bags")
  tab.click("Done")
  expect tab.is_enabled("Shelf 2, 4 bags")
}

test "a replay can be paused, stepped and scrubbed, and leaves the game as it was" {
  tab = open_tab("/")
  win_first_day(tab)
  tab.click("Replay")
  tab.click("Pause")
  wait(5s)
  expect tab.is_visible("You move a stack.") and tab.is_visible("Replay, turn 1 of 12")
  tab.click("Previous scene")
  expect tab.is_visible("The shop opens, with 6 bags in stock.") and stacks(tab) == "2 4"
  tab.type("Scene", "5")
  expect tab.is_visible("Ada sees 6 bags, which is plenty.")
  tab.click("Next scene")
  expect tab.is_visible("Ada takes one bag.")
  expect tab.texts(css(".ledger b")) == ["5", "1", "0", "6"]
  tab.click("Play")
  wait(30s)
  expect tab.is_visible("Replay, turn 12 of 12")
  tab.click("Done")
  expect tab.is_visible("Sugar for everyone!")
}

test "shoppers who were leaving go on after a replay" {
  tab = open_tab("/")
  wait_turns(tab, 3)
  carry(tab, "Shelf 2, 4 bags", "Shelf 1, 0 bags")
  tab.click("Wait")
  choose_panic(tab, "Ada, on turn 3")
  tab.click("Done")
  wait(30s)
  expect tab.is_visible("Sugar for everyone!")
}

test "in a replay, a shelf is named for what it held then" {
  tab = open_tab("/")
  wait_turns(tab, 4)
  choose_panic(tab, "Ada, on turn 3")
  expect stacks(tab) == "2 4" and tab.name_of(css(".handle[x='251']")) == "Shelf 1, 2 bags"
}
