import test_tabs { BrowserTab, css, open_tab, wait }
import ../reading { news }
import ../rules/days { days }
import ../rules/samples { corner_shop, knottier_shop, knotty_shop, tangled_shop }
import ../steps { open_day, open_tab_with }
import ./editor_steps { copy_day, edit_shop, par, put, square }

with test_tabs

fn spoil(tab: BrowserTab) {
  tab.type("Bea arrives on turn", "0")
  put(tab, "Rack", 5, 2)
  put(tab, "Shelf of 0", 3, 3)
}

fn expect_to_be_spoiled(tab: BrowserTab) {
  expect tab.texts(css(".problems li")) == [
    "Ada is beside two shelves at (3, 2).",
    "Ada’s route crosses (5, 2), which isn’t floor.",
    "Bea is beside two shelves at (3, 2).",
    "Bea’s route crosses (5, 2), which isn’t floor.",
    "Ada and Bea are on one tile on turn 0.",
  ]
  expect par(tab) == "Mend 5 problems first."
    and tab.is_disabled("Play")
    and tab.is_disabled("Share")
  expect tab.count(css(".fault")) == 3
  for x in [0, 200, 400] {
    expect tab.count(css(".fault[transform='translate({x} 100)']")) == 1
  }

  expect tab.name_of(square(5, 2)) == "(5, 2), Rack, has a problem"
}

test "the problems are listed and marked, go with Undo, and outlast a reload" {
  tab = open_tab_with([corner_shop()])
  edit_shop(tab, "Corner Shop")
  spoil(tab)
  expect_to_be_spoiled(tab)
  for _ in 0..3 { tab.click("Undo") }
  expect par(tab) == "1 move, no panic" and tab.count(css(".problems, .fault")) == 0
  spoil(tab)
  tab.reload()
  expect_to_be_spoiled(tab)
}

test "a shop that nobody can win says so" {
  tab = open_tab_with([corner_shop()])
  edit_shop(tab, "Corner Shop")
  put(tab, "Floor", 7, 1)
  put(tab, "Shelf of 4", 3, 1)
  tab.type("Bags that Ada needs", "5")
  expect par(tab) == "Nobody can win this shop."
    and tab.is_disabled("Play")
    and tab.is_disabled("Share")
  put(tab, "Shelf of 5", 3, 1)
  expect par(tab) == "0 moves, no panic"
}

test "a copy of each day has its par, and changing the copy leaves the day alone" {
  set_time_limit(120s)
  tab = open_tab("/")
  for index, day in days {
    copy_day(tab, index + 1)
    expect tab.value("Title") == day.title and par(tab) == story.cost(day.par)
  }

  for (needs, cost) in [("3", "6 moves, no panic"), ("4", "5 moves, 1 panic")] {
    tab.type("Bags that Gwen needs", needs)
    expect par(tab) == cost
  }

  open_day(tab, 12)
  expect news(tab)[6] == "Needs to see 8 bags" and par(tab) == "6 moves, 1 panic"
}

test "hard shops get their pars, and one that's past the limit says so" {
  set_time_limit(120s)
  (shop, answer) = each(
    (knotty_shop(), "2 moves, no panic"),
    (knottier_shop(), "3 moves, 1 panic"),
    (tangled_shop(), "This shop is too tangled to check."),
  )
  tab = open_tab_with([shop])
  edit_shop(tab, shop.title)
  expect par(tab) == answer
}

test "edits go on during a search, and only the answer for the latest is ever shown" {
  set_time_limit(120s)
  tab = open_tab_with([knottier_shop()])
  edit_shop(tab, "Knottier")
  shown = css(".score dd")
  answers = ["Working it out…", "0 moves, no panic"]
  always(
    () => answers.has(tab.texts(shown)[0]),
    () => {
      tab.type("Title", "Busy")
      put(tab, "Shelf of 0", 8, 1)
      expect tab.value("Title") == "Busy" and tab.texts(shown) == ["Working it out…"]
      tab.click("Remove Ada")
      wait(5s)
    },
  )

  expect par(tab) == answers[1]
}
