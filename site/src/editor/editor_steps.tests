// Steps that the editor's tests share. Tiles count from (1, 1), as a player's do.
import test_tabs { BrowserTab, css, wait }
import ../rules/days { days }

pub fn square(column: Int, row: Int) -> Text { css("#square-{column - 1}-{row - 1}") }

pub fn new_shop(tab: BrowserTab) {
  tab.click("Days")
  tab.click("New shop")
}

pub fn copy_day(tab: BrowserTab, day: Int, is_by_touch: Bool = false) {
  press(tab, "Days", is_by_touch)
  tab.type("Day to copy", "{day}. {days[day - 1].title}")
  press(tab, "Copy day", is_by_touch)
}

fn press(tab: BrowserTab, button: Str, is_by_touch: Bool) {
  if is_by_touch { tab.tap(button) } else { tab.click(button) }
}

// Play is disabled until the search has had its time.
pub fn play_shop(tab: BrowserTab) {
  wait(1s)
  tab.click("Play")
}

pub fn edit_shop(tab: BrowserTab, title: Str) {
  tab.click("Days")
  tab.click("Edit {title}")
}

pub fn put(tab: BrowserTab, what: Str, column: Int, row: Int) {
  tab.click(what)
  tab.click(square(column, row))
}

// A list of tiles, each as its column and then its row, as in "12 22" for (1, 2) and (2, 2).
pub fn drawn_route(tab: BrowserTab, who: Int) -> Text {
  line = css("#canvas .route.who-{who} polyline")
  if tab.count(line) == 0 { return "" }
  points = (tab.attribute(line, "points") else "").split(' ').list()
  points
    .map(
      point => point.split(',')
        .list()
        .map(it => "{((it.to_int() else panic("no number")) + 150) / 100}")
        .join("")
    )
    .join(" ")
}

// What's under "For three stars", once the search has had its time.
pub fn par(tab: BrowserTab) -> Text {
  wait(1s)
  tab.texts(css(".score div:last-child dd"))[0]
}

pub fn what_is_on(tab: BrowserTab, column: Int, row: Int) -> Text {
  tab.name_of(square(column, row))
      .replace(", has a problem", "")
      .strip_prefix("({column}, {row}), ")
    else panic("wrong tile")
}
