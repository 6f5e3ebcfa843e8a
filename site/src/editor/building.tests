// Builds Corner Shop from nothing, as a player would.
import test_tabs { BrowserTab, css, open_tab, wait }
import ../reading { due }
import ../rules/code { design_in }
import ../rules/days { days }
import ../rules/design { Design, copy_of }
import ../rules/samples { corner_shop }
import ../steps { expect_to_fit, open_tab_with }
import ./editor_steps { edit_shop, new_shop, par, put, square }

with test_tabs

fn expect_corner_shop(tab: BrowserTab) {
  keys = tab.stored_keys(:local).filter(key => key.contains("/shop/"))
  expect keys.map(key => design_in(tab.stored(:local, key) else "")) == [some(corner_shop())]
  expect par(tab) == "1 move, no panic"
}

test "Corner Shop can be built by pointer" {
  tab = open_tab("/")
  new_shop(tab)
  tab.type("Title", "Corner Shop")
  put(tab, "Shelf of 1", 3, 1)
  put(tab, "Rack", 5, 1)
  put(tab, "Shelf of 4", 7, 1)
  for (name, arrives, needs) in [("Ada", "0", "4"), ("Bea", "2", "3")] {
    tab.click("Add a shopper")
    for column in [1, 9] { tab.click(square(column, 2)) }
    tab.type("{name} arrives on turn", arrives)
    tab.type("Bags that {name} needs", needs)
  }

  expect_corner_shop(tab)
}

fn press(tab: BrowserTab, keys: Str) {
  for key in keys.split(' ') { tab.press(key) }
}

fn tab_to(tab: BrowserTab, target: Str, key: Str = "tab") {
  for _ in 0..30 {
    if tab.is_focused(target) { return }
    tab.press(key)
  }

  expect tab.is_focused(target)
}

test "Corner Shop can be built and opened by keys alone" {
  set_time_limit(120s)
  tab = open_tab("/")

  // It takes a real browser to work the radio buttons and the selects by keys.
  tab.resize(1280, 800)
  expect not tab.overflows_horizontally(css("html"))
  for button in ["Days", "New shop"] {
    tab_to(tab, button)
    tab.press("enter")
  }

  tab_to(tab, "Title")
  press(tab, "ctrl+a C o r n e r space S h o p")
  tab_to(tab, square(1, 1))
  press(tab, "right right right right enter")
  press(tab, "tab right right right right right shift+tab left left enter")
  press(tab, "tab right right right shift+tab right right right right enter")
  for way_to_the_door in ["down left left left left left left", "left ".repeat(7) + "left"] {
    tab_to(tab, "Add a shopper")
    press(tab, "enter {way_to_the_door} enter {"right ".repeat(8)}enter")
  }

  tab_to(tab, "Bea arrives on turn")
  press(tab, "down down tab up")
  expect_corner_shop(tab)
  tab_to(tab, "Play", key: "shift+tab")
  press(tab, "enter w")
  wait(5s)
  expect due(tab) == ["in 1", "in 3"]
}

test "the editor, a shop's game and their dialogs fit any window from 320 wide" {
  set_time_limit(120s)
  title = "W".repeat(30)
  var shop = Design { ..copy_of(days[11]), title }
  shop.apply(:place(samples.tile(2, 1), :shelf_2))
  tab = open_tab_with([shop])
  edit_shop(tab, title)
  tab.click("Draw Gwen’s route")
  tab.click(square(5, 3))
  expect tab.count(css(".problems li")) > 1
  expect_to_fit(tab, parts: ".brief, .tools, .visits, .problems")

  tab.click("Undo")
  wait(1s)
  tab.click("Play")
  tab.visit("/#sugar")
  wait(1s)
  expect_to_fit(tab)
  for button in ["Share", "Close", "Days", "Delete {title}"] {
    tab.click(button)
    wait(1s)
    expect_to_fit(tab)
  }
}
