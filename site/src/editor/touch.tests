// Drawing a route on a touch screen, where a finger also has to be able to scroll.
import random
import test_tabs { BoundingBox, BrowserTab, css, wait }
import ../steps { open_phone }
import ./editor_steps { copy_day, drawn_route, par }

with test_tabs

data Phone { tab: BrowserTab, width: F64, height: F64 }

fn phone_with_copy_of(day: Int, width: Int, height: Int) -> Phone {
  tab = open_phone(width, height)
  copy_day(tab, day, is_by_touch: true)
  wait(1s)
  Phone { tab, width: F64(width), height: F64(height) }
}

fn Phone.count_in_view(self, target: Str) -> Int {
  @tab.bounding_boxes(target)
    .count(box => 0.0 <= box.x <= @width - box.width and 0.0 <= box.y <= @height - box.height)
}

// Slides a finger down from this point of the window, or up if `distance` is negative.
fn Phone.swipe(self, x: F64, y: F64, distance: F64) {
  page = @tab.bounding_box(css("body"))
  @tab.finger_down(css("body"), x - page.x, y - page.y)
  @tab.finger_move(css("body"), x - page.x, y - page.y + distance)
  @tab.finger_up()
}

test "on a small phone, a route's tiles are all in view, and a swipe off them reaches Play" {
  set_time_limit(120s)
  (width, height) = each((667, 375), (568, 320), (640, 360), (740, 360), (844, 390), (320, 568))
  phone = phone_with_copy_of(1, width, height)
  tab = phone.tab
  route = drawn_route(tab, 0)
  tab.tap("Draw Ada’s route")
  expect phone.count_in_view(css(".square")) == 54

  for _ in 0..10 {
    if phone.count_in_view("Play") == 1 { break }

    // This is on the wall's outer edge, since the browser gives a tile any touch that's near it.
    phone.swipe(tab.bounding_box(css("#canvas")).x + 2.0, 30.0, 100.0)
  }

  expect phone.count_in_view("Play") == 1
  expect par(tab) == "1 move, no panic" and tab.is_disabled("Undo")

  tab.tap("Draw Ada’s route")
  tab.finger_down(css("#canvas"), 500.0, 500.0)
  tab.finger_move(css("#canvas"), 500.0, 300.0)
  tab.finger_up()
  expect drawn_route(tab, 0) == "{route} 65 64"

  tab.tap("Add a shopper")
  expect phone.count_in_view(css(".square")) == 54
}

// Two corners of a square of 44 pixels that's off the tiles, and at an edge of the window.
fn Phone.corners_off_the_tiles(self) -> List<(F64, F64)> {
  tiles = @tab.bounding_boxes(css(".square"))
  (right, bottom) = (@width - 44.0, @height - 44.0)
  places = [(right / 2.0, bottom), (0.0, bottom / 2.0), (right, bottom / 2.0), (right / 2.0, 0.0)]
  (x, y) = places.first_where(((x, y)) => {
    not tiles.any(tile => tile.overlaps(BoundingBox { x, y, width: 44.0, height: 44.0 }))
  }) else panic("there's no room to swipe")

  [(x + 1.0, y + 1.0), (x + 43.0, y + 43.0)]
}

fn Phone.expect_every_tile_in_view(self) {
  expect @count_in_view(css(".square")) == 54
  if @tab.count(css(".notice")) == 0 { return }
  notice = @tab.bounding_box(css(".notice"))
  expect not @tab.bounding_boxes(css(".square")).any(tile => tile.overlaps(notice))
}

fn Phone.expect_to_scroll_from(self, x: F64, y: F64) {
  (before, route) = (@tab.bounding_box(css("body")), drawn_route(@tab, 0))
  is_upward = y > @height / 2.0
  room = if is_upward { before.y + before.height - @height } else { -before.y }
  if room < 1.0 { return }
  @swipe(x, y, if is_upward { -120.0 } else { 120.0 })
  expect @tab.bounding_box(css("body")).y != before.y
  expect drawn_route(@tab, 0) == route and @tab.is_disabled("Undo")
}

test "on any touch screen, choosing a route shows every tile, and leaves room to scroll" {
  set_time_limit(120s)

  // The first screen is the smallest, and each of the others may be larger than the last.
  size = each(0..8)
  var rng = random.new(u32(size))
  short = 320 + rng.below(1 + 15 * size * size)
  long = max(short, 568) + rng.below(1 + 100 * size)
  (width, height) = each((short, long), (long, short))
  phone = phone_with_copy_of(1 + rng.below(11), width, height)

  // A link's notice stays on the screen as the page scrolls.
  if size % 2 == 0 { phone.tab.visit("/#sugar") }
  phone.tab.tap("Draw Ada’s route")
  for (x, y) in phone.corners_off_the_tiles() {
    phone.expect_every_tile_in_view()
    phone.expect_to_scroll_from(x, y)
    phone.tab.tap("Draw Ada’s route")
  }

  phone.tab.tap("Add a shopper")
  phone.expect_every_tile_in_view()
}
