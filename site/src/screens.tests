// What's open, and the ways from one thing to another.
import test_tabs { BrowserTab, css, open_tab, wait }
import ./editor/editor_steps { par }
import ./reading { stacks, trace_rows }
import ./rules/code { code_of }
import ./rules/samples { corner_shop }
import ./steps { delete_shop, follow_hints, open_tab_with, saved_stars, wait_turns }

with test_tabs

// The days and the shops that Days marks as current.
fn current_choices(tab: BrowserTab) -> List<Text> { tab.texts(css(".choice[aria-current=true] b")) }

test "winning the last day leads to Days, where it's the current one and has its stars" {
  set_time_limit(120s)
  tab = open_tab("/")
  steps.open_day(tab, 12)
  follow_hints(tab)
  expect tab.texts(css(".counter button")) == ["Undo", "Restart", "Replay", "See your stars"]
  tab.click("See your stars")
  expect current_choices(tab) == ["12. Saturday Rush"]
  tab.click("Close")
  expect saved_stars(tab, 12) == "3 of 3 stars"
}

test "while a shop is played, only that is current, and the day to copy is the last one opened" {
  tab = open_tab_with([corner_shop()])
  steps.open_day(tab, 7)
  steps.open_shop(tab, "Corner Shop")
  tab.click("Days")
  expect current_choices(tab) == ["Corner Shop"]
  expect tab.texts(css(".copying option:checked")) == ["7. Keeping in Step"]
  tab.click("Copy day")
  expect tab.value("Title") == "Keeping in Step" and par(tab) == "4 moves, 1 panic"
}

test "a restart in a shop is final after a visit to its editor, or to its exact copy" {
  tab = open_tab_with([corner_shop(), corner_shop()])
  tab.click("Days")
  tab.click(css(".your-shops li:first-child .choice"))
  wait(1s)
  wait_turns(tab, 2)
  tab.click("Restart")
  expect tab.is_enabled("Undo")
  if each(true, false) {
    for button in ["Edit", "Play"] { tab.click(button) }
  } else {
    tab.click("Days")
    tab.click(css(".your-shops li:last-child .choice"))
  }

  wait(1s)
  expect stacks(tab) == "1 4" and tab.is_disabled("Undo")
}

test "a link that only adds its shop leaves the day on show, as does deleting that shop" {
  tab = open_tab("/")
  steps.open_day(tab, 5)
  wait_turns(tab, 1)
  tab.visit("/#add={code_of(corner_shop())}")
  expect tab.is_visible("Checking the shop in that link…") and tab.count(css("#board")) == 1
  wait(1s)
  expect tab.is_visible("Day 5 of 12") and tab.texts(css(".stop")) == ["in 1", "in 2", "in 3"]
  expect tab.is_visible("“Corner Shop”, from that link, is under Days.") and tab.address() == "/"
  delete_shop(tab, "Corner Shop")
  expect tab.count(css(".notice")) == 0 and tab.is_visible("Day 5 of 12")
}

test "with storage full, a shop's game and its new title outlast the editor, but not a reload" {
  tab = open_tab_with([corner_shop()])
  steps.open_shop(tab, "Corner Shop")
  wait_turns(tab, 1)
  tab.set_storage_full(true)
  wait_turns(tab, 1)
  tab.click("Edit")
  tab.type("Title", "Corner Shop Two")
  tab.click("Play")
  wait(1s)
  expect tab.texts(css(".brief h2")) == ["Corner Shop Two"] and stacks(tab) == "0 4"
  expect trace_rows(tab) == ["Ada, on turn 2 saw 1 of the 4 bags she hoped for"]

  tab.reload()
  steps.open_shop(tab, "Corner Shop")
  expect tab.texts(css(".brief h2")) == ["Corner Shop"]
  expect stacks(tab) == "1 4" and tab.is_disabled("Undo")
}
