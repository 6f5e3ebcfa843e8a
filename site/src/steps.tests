// Steps that the page tests share.
import test_tabs { BrowserTab, css, open_blank_tab, wait }
import ./rules/code { code_of }
import ./rules/design { Design }
import ./rules/grid { Cell }
import ./rules/shop { Move, Shop }

// Moves what's at one shelf or stand to another, and lets the turn play out.
pub fn carry(tab: BrowserTab, from: Str, to: Str) {
  tab.click(from)
  tab.click(to)
  wait(30s)
}

pub fn handle(cell: Cell) -> Text {
  css(".handle[x='{cell.x * 100 - 49}'][y='{cell.y * 100 - 49}']")
}

fn choose_tile(tab: BrowserTab, cell: Cell) { tab.press_in(handle(cell), "enter") }

pub fn make_move(tab: BrowserTab, shop: Shop, move: Move) {
  match move {
    :wait => tab.click("Wait")
    :stack(from, to) => for shelf in [from, to] { choose_tile(tab, shop.shelves[shelf].cell) }
    :screen(which, to) => for stand in [shop.screens[which], to] { choose_tile(tab, stand) }
  }
}

pub fn wait_turns(tab: BrowserTab, turns: Int) {
  for _ in 0..turns { tab.click("Wait") }
  wait(30s)
}

// Waits until the day is won or lost, and the board has shown that.
pub fn wait_to_the_end(tab: BrowserTab) {
  while tab.is_visible("Wait") { wait_turns(tab, 1) }
}

pub fn choose_shopper(tab: BrowserTab, who: Int) { tab.click(css(".roster .who-{who}")) }

// `words` pick out one line of the trace, as in "Ada, on turn 3".
pub fn choose_panic(tab: BrowserTab, words: Str) { tab.click(css(".entry b", showing: words)) }

pub fn open_day(tab: BrowserTab, day: Int) {
  tab.click("Days")
  tab.click(css(".days li:nth-child({day}) button"))
}

pub fn saved_stars(tab: BrowserTab, day: Int) -> Text? {
  tab.click("Days")
  label = tab.attribute(css(".days li:nth-child({day}) .stars"), "aria-label")
  tab.click("Close")
  label
}

pub fn win_first_day(tab: BrowserTab) {
  carry(tab, "Shelf 2, 4 bags", "Shelf 1, 2 bags")
  wait_turns(tab, 4)
}

// A tab whose browser already has these shops.
pub fn open_tab_with(designs: [Design], browser: Str = "tab") -> BrowserTab {
  tab = open_blank_tab(browser: browser)
  for id, design in designs {
    tab.store(:local, "plenty-of-sugar/shop/{id}", code_of(design))
  }

  tab.visit("/")
  tab
}

pub fn open_phone(width: Int, height: Int) -> BrowserTab {
  tab = open_blank_tab()
  tab.add_touch_screen()
  tab.resize(width, height)
  tab.visit("/")
  tab
}

// Each of Your shops, as in "Corner Shop, 3 of 3 stars".
pub fn your_shops(tab: BrowserTab) -> List<Text> {
  tab.click("Days")
  titles = tab.texts(css(".your-shops b"))
  listed = List.filled_by(titles.size, at => {
    "{titles[at]}, {tab.name_of(css(".your-shops li:nth-child({at + 1}) .stars"))}"
  })

  tab.click("Close")
  listed
}

// This lets no time pass, so the shop may still be opening.
pub fn choose_shop(tab: BrowserTab, title: Str) {
  tab.click("Days")
  tab.click(css(".your-shops .choice", showing: title))
}

pub fn open_shop(tab: BrowserTab, title: Str) {
  choose_shop(tab, title)
  wait(1s)
}

pub fn delete_shop(tab: BrowserTab, title: Str) {
  tab.click("Days")
  tab.click("Delete {title}")
  tab.click(css(".confirm .danger"))
  tab.click("Close")
}

pub fn win_corner_shop(tab: BrowserTab) {
  carry(tab, "Shelf 2, 4 bags", "Shelf 1, 1 bag")
  wait_turns(tab, 3)
}

// Chooses the shelf or the stand that's under one end of the arrow.
fn choose_end(tab: BrowserTab, end: Int) {
  corner = ["x", "y"].map(axis => {
    middle = tab.attribute(css(".hint line"), "{axis}{end}")?.to_int() else panic("no arrow")
    middle - 49
  })

  tab.press_in(css(".handle[x='{corner[0]}'][y='{corner[1]}']"), "enter")
}

pub fn follow_hints(tab: BrowserTab) {
  while tab.is_visible("Hint") {
    tab.click("Hint")
    wait(1s)
    if tab.is_visible("The best thing to do now is wait.") {
      tab.click("Wait")
    } else {
      choose_end(tab, 1)
      choose_end(tab, 2)
    }

    expect tab.count(css(".hint")) == 0
    wait(10s)
  }
}

// This leaves out the link's scheme and host.
pub fn shared_address(tab: BrowserTab) -> Text {
  wait(1s)
  tab.click("Share")
  wait(1s)
  link = tab.value("Link")
  expect tab.is_visible("The link is copied. It holds the whole shop.") and tab.copied() == link
  tab.click("Close")
  (site, some(fragment)) = link.cut_text("/#") else panic("the link has no shop")
  expect site.starts_with("http") and site.split('/').list().size == 3
  "/#{fragment}"
}

pub fn expect_to_fit(tab: BrowserTab, parts: Str = ".counter, .roster, .ledger") {
  // These include each side of the widths at which the layout changes.
  for width in [320, 340, 384, 385, 600, 960, 961, 1280] {
    tab.resize(width, 700)
    expect not tab.overflows_horizontally(css("html"))
    expect not tab.overflows_horizontally(css("main > header, {parts}"))
    if tab.count(css("dialog[open]")) == 0 { continue }
    for dialog in tab.bounding_boxes(css("dialog[open]")) {
      expect dialog.x >= 0.0 and dialog.x + dialog.width <= F64(width)
    }

    expect not tab.overflows_horizontally(css("dialog[open]"))
  }
}
