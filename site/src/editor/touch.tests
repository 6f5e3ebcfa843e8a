// Drawing a route on a touch screen, where a finger also has to be able to scroll.
import test_tabs { BrowserTab, css, open_blank_tab, wait }
import ./editor_steps { drawn_route, par }

with test_tabs

data Phone { tab: BrowserTab, width: F64, height: F64 }

fn copy_first_day(width: Int, height: Int) -> Phone {
  tab = open_blank_tab()
  tab.add_touch_screen()
  tab.resize(width, height)
  tab.visit("/")
  for target in ["Days", "Copy day"] { tab.tap(target) }
  wait(1s)
  Phone { tab, width: F64(width), height: F64(height) }
}

fn Phone.count_in_view(self, target: Str) -> Int {
  @tab.bounding_boxes(target)
    .count(box => 0.0 <= box.x <= @width - box.width and 0.0 <= box.y <= @height - box.height)
}

// Slides a finger down from this point of the window, or up if `distance` is negative.
fn Phone.swipe(self, x: F64, y: F64, distance: F64) {
  page = @tab.bounding_box(css("body"))
  @tab.finger_down(css("body"), x - page.x, y - page.y)
  @tab.finger_move(css("body"), x - page.x, y - page.y + distance)
  @tab.finger_up()
}

test "on a small phone, a route's tiles are all in view, and a swipe off them reaches Play" {
  set_time_limit(120s)
  (width, height) = each((667, 375), (568, 320), (640, 360), (740, 360), (844, 390), (320, 568))
  phone = copy_first_day(width, height)
  tab = phone.tab
  route = drawn_route(tab, 0)
  tab.tap("Draw Ada’s route")
  expect phone.count_in_view(css(".square")) == 54

  for _ in 0..10 {
    if phone.count_in_view("Play") == 1 { break }
    phone.swipe(tab.bounding_boxes(css(".square"))[0].x - 10.0, 30.0, 100.0)
  }

  expect phone.count_in_view("Play") == 1
  expect par(tab) == "1 move, no panic" and tab.is_disabled("Undo")

  tab.tap("Draw Ada’s route")
  tab.finger_down(css("#canvas"), 500.0, 500.0)
  tab.finger_move(css("#canvas"), 500.0, 300.0)
  tab.finger_up()
  expect drawn_route(tab, 0) == "{route} 65 64"

  tab.tap("Add a shopper")
  expect phone.count_in_view(css(".square")) == 54
}
