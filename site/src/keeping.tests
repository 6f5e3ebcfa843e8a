// Each day keeps its own game.
import test_tabs { BrowserTab, css, open_blank_tab, open_tab, wait }
import ./reading { due, lines_from, lines_in, news, stacks, trace_rows }
import ./rules/samples { tile }
import ./steps { carry, choose_panic, open_day, saved_stars, wait_turns, win_first_day }

with test_tabs

fn score(tab: BrowserTab) -> Text { tab.texts(css(".score dd"))[0] }

// This is day 1 after three waits.
fn expect_both_panics(tab: BrowserTab) {
  expect stacks(tab) == "0 4" and score(tab) == "0 moves, 2 panics"
  expect trace_rows(tab) == [
    "Ada, on turn 3 saw 2 of the 4 bags she hoped for",
    "- Bea, on turn 3 saw 2 bags in Ada’s basket",
  ]
}

test "a stray R in the trace can be undone" {
  tab = open_tab("/")
  wait_turns(tab, 3)
  choose_panic(tab, "Ada, on turn 3")
  for key in ["c", "o", "r"] { tab.press(key) }
  expect stacks(tab) == "2 4" and tab.is_enabled("Undo")
  tab.click("Undo")
  expect_both_panics(tab)
}

test "pressing R twice loses nothing, and Undo then goes on back" {
  tab = open_tab("/")
  wait_turns(tab, 3)
  for key in ["r", "r"] { tab.press(key) }
  expect stacks(tab) == "2 4"
  tab.press("z")
  expect_both_panics(tab)
  tab.press("z")
  expect stacks(tab) == "2 4" and score(tab) == "0 moves, no panic"
  expect due(tab) == ["in 1", "in 3"]

  for button in ["Restart", "Wait", "Undo"] { tab.click(button) }
  expect due(tab) == ["in 3", "in 5"] and tab.is_disabled("Undo")
}

test "a restart can be undone after a hint or choosing the same day, and that's kept" {
  tab = open_tab("/")
  wait_turns(tab, 3)
  for button in ["Restart", "Hint", "Shelf 2, 4 bags"] { tab.click(button) }
  tab.press("r")
  expect tab.is_visible("Choose a shelf for the stack.")
  open_day(tab, 1)
  tab.click("Undo")
  tab.reload()
  expect_both_panics(tab)
}

test "a restart is final after a reload, or a visit to another day" {
  tab = open_tab("/")
  wait_turns(tab, 3)
  tab.click("Restart")
  if each(true, false) {
    tab.reload()
  } else {
    open_day(tab, 2)
    expect tab.is_disabled("Undo")
    open_day(tab, 1)
  }

  expect stacks(tab) == "2 4" and tab.is_disabled("Undo")
}

test "shoppers who were leaving go on when a restart is undone" {
  tab = open_tab("/")
  carry(tab, "Shelf 2, 4 bags", "Shelf 1, 2 bags")
  for _ in 0..4 { tab.click("Wait") }
  tab.click("Restart")
  tab.press("z")
  wait(30s)
  expect tab.is_visible("Sugar for everyone!")
}

test "neither a reload nor choosing the same day loses the game" {
  tab = open_tab("/")
  wait_turns(tab, 3)
  if each(true, false) { tab.reload() } else { open_day(tab, 1) }
  expect_both_panics(tab)
}

test "a game is kept while its turn is still on show, and Undo reaches back to its opening" {
  tab = open_tab("/")
  open_day(tab, 5)
  carry(tab, "Shelf 1, 4 bags", "Shelf 2, 2 bags")
  tab.click("Shelf 2, 5 bags")
  tab.click("Shelf 3, 0 bags")
  tab.reload()
  expect tab.is_visible("Day 5 of 12") and tab.is_visible("Pick up a stack of sugar, or wait.")
  expect stacks(tab) == "0 0 4 3" and score(tab) == "2 moves, no panic"
  expect news(tab)[..2] == ["Has her bag", "Has her bag"]
  tab.click("Undo")
  expect stacks(tab) == "0 5 0 3"
  tab.click("Undo")
  expect stacks(tab) == "4 2 0 3" and tab.is_disabled("Undo")
}

test "each day keeps its own game, even if the browser can't save" {
  tab = open_tab("/")
  tab.set_storage_full(each(false, true))
  wait_turns(tab, 3)
  open_day(tab, 5)
  carry(tab, "Shelf 1, 4 bags", "Shelf 2, 2 bags")
  tab.click("Shelf 2, 5 bags")
  open_day(tab, 1)
  expect_both_panics(tab)
  expect tab.is_visible("Pick up a stack of sugar, or wait.")
  choose_panic(tab, "Bea, on turn 3")
  expect lines_in(tab, ".alarming") == lines_from(tile(2, 2), [tile(4, 2)])
  open_day(tab, 5)
  expect stacks(tab) == "0 5 0 3"
}

test "Next day brings back that day's game" {
  tab = open_tab("/")
  open_day(tab, 2)
  carry(tab, "Shelf 1, 5 bags", "Shelf 2, 0 bags")
  open_day(tab, 1)
  win_first_day(tab)
  tab.click("Next day")
  expect stacks(tab) == "0 5" and score(tab) == "1 move, no panic"
}

test "a lost game is kept, and a settled day opens afresh with its stars" {
  tab = open_tab("/")
  wait_turns(tab, 12)
  tab.reload()
  expect tab.is_visible("Bea left without sugar.")
  tab.click("Replay")
  expect tab.is_visible("Replay, turn 1 of 12")
  tab.click("Done")
  tab.click("Undo")
  expect tab.is_enabled("Wait")

  tab.click("Restart")
  carry(tab, "Shelf 2, 4 bags", "Shelf 1, 2 bags")
  for _ in 0..4 { tab.click("Wait") }
  wait(each(2s, 30s))
  if each(true, false) { tab.reload() } else { open_day(tab, 1) }
  expect stacks(tab) == "2 4" and tab.is_disabled("Undo")
  expect saved_stars(tab, 1) == "3 of 3 stars"
}

test "an older page's save still opens, and a bad game is dropped whole, with nothing else" {
  tab = open_blank_tab()
  tab.store(:local, "plenty-of-sugar", `{"stars":{"Opening Time":3},"latest":"Elevenses"}`)
  tab.store(:local, "plenty-of-sugar/Second Helpings", `{"moves":[{"stack":[0,1]}]}`)
  tab.store(
    :local,
    "plenty-of-sugar/Elevenses",
    each(
      none,
      some("sugar"),
      some(`{"moves":[{"stack":[0,1]},"wa`),
      some(`{"moves":[{"stack":[2,0]},"wait"]}`),
      some(`{"moves":[{"stack":[0,1]},{"stack":[0,1]}]}`),
      some(`{"moves":["wait",{"stack":[-1,9223372036854775807]}]}`),
      some(`{"moves":["wait",{"screen":[0,{"x":1,"y":1}]}]}`),
    ),
  )
  tab.visit("/")
  expect tab.is_visible("Day 5 of 12") and stacks(tab) == "4 2 0 3" and tab.is_disabled("Undo")
  expect saved_stars(tab, 1) == "3 of 3 stars"
  open_day(tab, 2)
  expect stacks(tab) == "0 5"
}

test "a day can be won after saving fails, and no older game comes back in its place" {
  tab = open_tab("/")
  wait_turns(tab, 1)
  tab.set_storage_full(true)
  carry(tab, "Shelf 2, 4 bags", "Shelf 1, 2 bags")
  if each(true, false) {
    wait_turns(tab, 3)
    expect tab.is_visible("Sugar for everyone!") and saved_stars(tab, 1) == "3 of 3 stars"
  }

  tab.reload()
  expect stacks(tab) == "2 4" and tab.is_disabled("Undo")
}

test "the next save after a failed one has the whole game" {
  tab = open_tab("/")
  tab.set_storage_full(true)
  wait_turns(tab, 2)
  tab.set_storage_full(false)
  wait_turns(tab, 1)
  open_day(tab, 1)
  tab.reload()
  expect_both_panics(tab)
}

test "two tabs play at once, and one that makes no move erases nothing" {
  (first, second, idle) = (open_tab("/"), open_tab("/"), open_tab("/"))
  open_day(second, 5)
  first.click("Wait")
  carry(second, "Shelf 1, 4 bags", "Shelf 2, 2 bags")
  wait_turns(first, 2)
  for key in ["r", "z"] { idle.press(key) }
  open_day(idle, 1)
  expect idle.is_disabled("Undo")

  open_day(idle, 5)
  expect stacks(idle) == "0 5 0 3"
  open_day(idle, 1)
  expect_both_panics(idle)
}
