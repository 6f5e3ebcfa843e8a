// The tags, the bubbles' numbers and the routes' ends, where the browser has really put them.
import test_tabs { BoundingBox, BrowserTab, css, open_tab, wait }
import ../steps { open_day }

with test_tabs

const shapes = ":is(path, circle, ellipse, rect, line, polyline)"

// Those who are outside and not next in are see-through, and so are bags that have landed.
const unseen = ".outside:not(.next-in) *, .flying *"

fn boxes(tab: BrowserTab, selector: Str) -> List<BoundingBox> {
  things = css("#board :is({selector}):not({unseen})")
  if tab.count(things) == 0 { [] } else { tab.bounding_boxes(things) }
}

// What comes later in a drawing is painted on top.
fn expect_nothing_over(tab: BrowserTab, marks: Str) {
  painted = boxes(tab, "{shapes}, {marks}")
  for mark in boxes(tab, marks) {
    place = painted.find(mark) else panic("a mark isn't painted")
    expect painted[place + 1..].filter(box => box.overlaps(mark)) == []
  }
}

fn is_within(inner: BoundingBox, outer: BoundingBox) -> Bool {
  outer.x <= inner.x
    and outer.y <= inner.y
    and inner.x + inner.width <= outer.x + outer.width
    and inner.y + inner.height <= outer.y + outer.height
}

test "every tag and number can be read as days 9 and 12 open" {
  (day, tags) = each((9, 5), (12, 7))
  tab = open_tab("/")
  open_day(tab, day)
  wait(1s)
  expect tab.count(css(".stop")) == tags
  expect_nothing_over(tab, ".stop rect, .hope")
}

test "Gwen's route ends on the board" {
  tab = open_tab("/")
  open_day(tab, 12)
  expect is_within(tab.bounding_box(css(".route.who-6 circle")), tab.bounding_box(css("#board")))
}
