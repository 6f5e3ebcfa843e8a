import test_tabs { BrowserTab, css, open_tab }
import ../steps { open_phone }
import ./editor_steps { copy_day, drawn_route, new_shop, square, what_is_on }

with test_tabs

fn begin_route(tab: BrowserTab) {
  new_shop(tab)
  tab.click("Add a shopper")
}

test "a route is drawn by clicks, may turn back, and is taken back by steps or all at once" {
  tab = open_tab("/")
  begin_route(tab)
  expect tab.is_disabled("Step back")
  for (column, row) in [(1, 2), (3, 3), (2, 3)] { tab.click(square(column, row)) }
  expect drawn_route(tab, 0) == "12 22 32 33 23" and tab.count(css(".mat")) == 1
  tab.click("Step back")
  expect drawn_route(tab, 0) == "12 22 32 33"
  tab.click("Clear route")
  expect drawn_route(tab, 0) == ""
  tab.click("Undo")
  tab.reload()
  expect drawn_route(tab, 0) == "12 22 32 33"
}

test "a route is drawn by the keys, which stop at the board's edge" {
  tab = open_tab("/")
  begin_route(tab)
  for key in ["left", "up", "down", "enter", "right", "right", "space", "backspace"] {
    tab.press(key)
  }

  expect drawn_route(tab, 0) == "12 22"
}

test "the arrows don't go round the editor's board, and do nothing with Ctrl" {
  tab = open_tab("/")
  copy_day(tab, 1)
  tab.focus("(1, 2), Floor")
  for (key, column) in [("left", 1), ("ctrl+right", 1), ("right", 2)] {
    tab.press(key)
    expect tab.is_focused("({column}, 2), Floor")
  }
}

test "a route is drawn by dragging, which ends wherever the pointer is let go" {
  tab = open_tab("/")
  begin_route(tab)
  canvas = css("#canvas")
  tab.point_at(canvas, 0.0, 100.0)
  tab.pointer_down()

  // The second of these only just strays into the row below.
  for (x, y) in [(100.0, 100.0), (200.0, 155.0), (300.0, 100.0), (300.0, 0.0), (300.0, -120.0)] {
    tab.point_at(canvas, x, y)
  }

  tab.pointer_up()
  tab.point_at(canvas, 500.0, 300.0)
  expect drawn_route(tab, 0) == "12 22 32 42 41"
  tab.click(square(5, 1))
  expect drawn_route(tab, 0) == "12 22 32 42 41 51"
}

test "a finger puts things on tiles, and draws a route by sliding or tapping" {
  tab = open_phone(320, 640)
  new_shop(tab)
  for target in ["Shelf of 3", square(3, 1), "Add a shopper"] { tab.tap(target) }
  expect what_is_on(tab, 3, 1) == "Shelf of 3"

  canvas = css("#canvas")
  tab.finger_down(canvas, 0.0, 100.0)
  tab.finger_move(canvas, 200.0, 100.0)
  tab.finger_move(canvas, 200.0, 400.0)
  tab.finger_up()
  tab.tap(square(3, 6))
  expect drawn_route(tab, 0) == "12 22 32 33 34 35 36"
}
