import test_tabs { BrowserTab, css, open_tab }
import ../rules/samples { corner_shop }
import ../steps { open_tab_with }
import ./editor_steps { edit_shop, new_shop }

with test_tabs

test "a shop has up to seven shoppers, named in order" {
  tab = open_tab("/")
  new_shop(tab)
  for _ in 0..7 { tab.click("Add a shopper") }
  expect tab.texts(css(".visits b")) == ["Ada", "Bea", "Cora", "Dot", "Edie", "Flo", "Gwen"]
  expect tab.is_disabled("Add a shopper")
  expect tab.texts(css(".who-6 select:first-of-type option")).join(" ") == "0 1 2 3 4 5 6"
  expect tab.texts(css(".who-6 select:last-of-type option")).join(" ")
    == "1 2 3 4 5 6 7 8 9 10 11 12"

  // This takes away the shopper whose route is being drawn.
  tab.click("Undo")
  expect tab.count(css(".visits li")) == 6 and tab.is_checked("Rack")
}

test "when Ada is removed, the next shopper is Ada, until that's undone" {
  tab = open_tab_with([corner_shop()])
  edit_shop(tab, "Corner Shop")
  tab.type("Bags that Ada needs", "5")
  tab.click("Remove Ada")
  expect tab.texts(css(".visits b")) == ["Ada"]
  expect tab.value("Ada arrives on turn") == "2" and tab.value("Bags that Ada needs") == "3"
  tab.click("Undo")
  expect tab.value("Ada arrives on turn") == "0" and tab.value("Bags that Ada needs") == "5"
  expect tab.value("Bea arrives on turn") == "2" and tab.value("Bags that Bea needs") == "3"
}

fn switches(tab: BrowserTab) -> List<Bool> {
  tab.texts(css(".visits b")).map(name => tab.is_checked("Nervous: {name}"))
}

test "a new shopper isn't nervous, and switching that is one edit" {
  tab = open_tab_with([corner_shop()])
  edit_shop(tab, "Corner Shop")
  tab.click("Nervous: Bea")
  tab.click("Add a shopper")
  expect switches(tab) == [false, true, false]
  tab.click("Remove Ada")
  expect switches(tab) == [true, false]
  tab.click("Nervous: Ada")
  expect switches(tab) == [false, false]

  // The focus is still on the switch.
  tab.press("z")
  expect switches(tab) == [true, false]
  for _ in 0..3 { tab.click("Undo") }
  expect switches(tab) == [false, false] and tab.is_disabled("Undo")
}
