import test_tabs { BrowserTab, css, open_tab, wait }
import ../reading { stacks }
import ../steps { open_day, open_phone }

with test_tabs

// This leaves the button down, with the pointer just inside a corner of the front shelf.
fn drag_to_front_shelf(tab: BrowserTab) {
  tab.point_at("Shelf 2, 4 bags", 40.0, 40.0)
  tab.pointer_down()
  tab.point_at("Shelf 1, 2 bags", 60.0, 60.0)
  tab.point_at("Shelf 1, 2 bags", 8.0, 8.0)
  expect tab.count(css(".load .bag")) == 4
}

test "a stack and a screen can be dragged" {
  tab = open_tab("/")
  drag_to_front_shelf(tab)
  tab.pointer_up()
  expect tab.is_visible("Shelf 1, 6 bags") and tab.count(css(".load")) == 0
  open_day(tab, 4)
  tab.drag("Stand 2, screen", "Stand 1, empty")
  expect tab.is_visible("Stand 1, screen")
}

test "a drag that's canceled, or dropped on the floor, costs nothing" {
  tab = open_tab("/")
  drag_to_front_shelf(tab)
  if each(true, false) { tab.press("escape") } else { tab.point_at(css("#board"), 400.0, 300.0) }
  tab.pointer_up()
  expect stacks(tab) == "2 4" and tab.is_disabled("Undo")
  expect tab.is_visible("Pick up a stack of sugar, or wait.")
}

test "a finger can drag a stack, or tap it across" {
  tab = open_phone(390, 700)
  tab.finger_down("Shelf 2, 4 bags", 20.0, 20.0)
  tab.finger_move("Shelf 1, 2 bags", 30.0, 30.0)
  tab.finger_move("Shelf 1, 2 bags", 20.0, 20.0)
  tab.finger_up()
  wait(2s)
  tab.tap("Shelf 1, 6 bags")
  tab.tap("Shelf 2, 0 bags")
  expect tab.is_visible("Shelf 2, 6 bags")
  expect not tab.overflows_horizontally(css("html"))
}
