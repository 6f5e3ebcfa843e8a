import test_tabs { BrowserTab, css, open_tab, wait }
import ./editor/editor_steps { edit_shop, new_shop, par }
import ./reading { due, stacks }
import ./rules/design { bare_shop }
import ./rules/samples { corner_shop, knotty_shop, long_queue, tangled_shop, tile }
import ./steps {
  delete_shop, expect_to_fit, open_day, open_shop, open_tab_with, shared_address, wait_turns,
  win_corner_shop, your_shops,
}

with test_tabs

const refusal = "That link isn't a shop that can be played."

fn address_of(shop: Design) -> Text { "/#shop={code_of(shop)}" }

fn follow(tab: BrowserTab, address: Str) {
  tab.visit(address)
  wait(1s)
}

test "a link brings the shop to another browser, once, and its stars outlast deleting it" {
  maker = open_tab_with([corner_shop()])
  open_shop(maker, "Corner Shop")
  win_corner_shop(maker)
  maker.click("Restart")
  wait_turns(maker, 2)
  if each(true, false) { maker.click("Edit") }
  address = shared_address(maker)
  expect address == address_of(corner_shop())

  tab = open_tab(address, browser: "friend")
  expect par(tab) == "1 move, no panic" and tab.texts(css(".brief h2")) == ["Corner Shop"]
  expect stacks(tab) == "1 4" and tab.is_disabled("Undo") and not tab.is_visible(refusal)
  expect your_shops(tab) == ["Corner Shop, 0 of 3 stars"] and shared_address(tab) == address

  win_corner_shop(tab)
  follow(tab, address)
  expect your_shops(tab) == ["Corner Shop, 3 of 3 stars"]
  delete_shop(tab, "Corner Shop")
  tab.reload()
  expect your_shops(tab) == []
  follow(tab, address)
  expect your_shops(tab) == ["Corner Shop, 3 of 3 stars"] and tab.is_visible("Your shop")

  open_day(tab, 5)
  tab.reload()
  wait(1s)
  expect tab.is_visible("Day 5 of 12")
}

test "a link's shop is added if only its title is new, whatever is in that" {
  title = "<b>50% off</b> #1 & “más” 🍬"
  tab = open_tab_with([corner_shop()])
  edit_shop(tab, "Corner Shop")
  follow(tab, address_of(Design { ..corner_shop(), title }))
  expect tab.texts(css(".brief h2")) == [title]
  expect your_shops(tab) == ["Corner Shop, 0 of 3 stars", "{title}, 0 of 3 stars"]
}

fn bad_addresses() -> List<Text> {
  whole = address_of(corner_shop())
  var blocked = corner_shop(), unwinnable = corner_shop()
  blocked.apply(:place(tile(5, 2), :rack))
  unwinnable.apply(:place(tile(7, 1), :floor))
  unwinnable.apply(:place(tile(3, 1), :shelf_2))
  [1, 5, code_of(corner_shop()).size / 2].map(cut => Text(whole[..whole.size - cut]))
    + [bare_shop(), blocked, unwinnable, tangled_shop()].map(address_of)
    + ["/#shop=", "/#sh", "/#shop=%ff%", "{whole}A"]
}

fn all_that_is_kept(tab: BrowserTab) -> List<(Text, Text?)> {
  tab.stored_keys(:local).map(key => (key, tab.stored(:local, key)))
}

test "a link that's cut short, unreadable or can't be played says so, and changes nothing" {
  set_time_limit(120s)
  first = open_tab_with([long_queue()])
  open_shop(first, "Long Queue")
  wait_turns(first, 1)
  (kept, address) = (all_that_is_kept(first), bad_addresses()[each(0..11)])

  // It may be pasted into a tab that's open, or open a new one.
  follow(first, address)
  second = open_tab(address)
  wait(1s)
  for tab in [first, second] {
    expect tab.is_visible(refusal) and all_that_is_kept(tab) == kept
    expect your_shops(tab) == ["Long Queue, 0 of 3 stars"] and due(tab)[0] == "in 6"
  }

  first.click("Dismiss")
  second.reload()
  expect not first.is_visible(refusal) and not second.is_visible(refusal)
}

test "a link that's opened while another is being checked takes its place" {
  tab = open_tab("/#sugar")
  expect tab.is_visible(refusal)
  tab.visit(address_of(long_queue()))
  expect tab.is_visible("Checking the shop in that link…")
  follow(tab, address_of(corner_shop()))
  expect your_shops(tab) == ["Corner Shop, 0 of 3 stars"] and not tab.is_visible(refusal)
}

test "while a link is checked, no board is on show, and the keys leave the last day alone" {
  tab = open_tab("/")
  open_day(tab, 4)
  wait_turns(tab, 1)
  before = due(tab)
  tab.visit(address_of(knotty_shop()))
  tab.press(each("w", "z", "r"))
  expect tab.is_visible("Checking the shop in that link…") and tab.count(css("#board")) == 0
  wait(1s)
  expect tab.texts(css(".brief h2")) == ["Knotty"] and tab.count(css("#board")) == 1
  open_day(tab, 4)
  expect due(tab) == before
}

test "an editor that's opened during a link's check stays open, and keeps the focus" {
  set_time_limit(120s)
  (shop, words, titles) = each(
    (knotty_shop(), "“Knotty”, from that link, is under Days.", "Corner Shop/Knotty"),
    (tangled_shop(), refusal, "Corner Shop"),
  )
  tab = open_tab(address_of(shop))
  new_shop(tab)
  tab.type("Title", "Corner S")
  expect tab.is_visible("Checking the shop in that link…")
  wait(1s)
  expect tab.is_visible("Editing your shop") and tab.is_focused("Title")
  for key in ["h", "o", "p"] { tab.press(key) }
  expect tab.value("Title") == "Corner Shop" and tab.is_visible(words)
  expect your_shops(tab) == titles.split('/').list().map(title => "{title}, 0 of 3 stars")
  tab.reload()
  expect tab.value("Title") == "Corner Shop" and tab.count(css(".notice")) == 0
}

test "a link that was passed over opens its shop the next time, and Back gives up its check" {
  title = "W".repeat(30)
  address = address_of(Design { ..corner_shop(), title })
  tab = open_tab(address)
  open_day(tab, 2)
  wait(1s)
  expect tab.is_visible("“{title}”, from that link, is under Days.")
  expect_to_fit(tab, parts: ".notice")

  tab.visit(address_of(long_queue()))
  tab.back()
  wait(1s)
  expect tab.is_visible("Day 2 of 12") and your_shops(tab) == ["{title}, 0 of 3 stars"]
  follow(tab, address)
  expect tab.texts(css(".brief h2")) == [title] and tab.count(css(".notice")) == 0
}

test "two tabs that open one link at once add its shop once" {
  tabs = [open_tab(address_of(corner_shop())), open_tab(address_of(corner_shop()))]
  wait(1s)
  for tab in tabs { expect your_shops(tab) == ["Corner Shop, 0 of 3 stars"] }
}

test "a link can be played in a browser that can't save" {
  tab = open_tab("/")
  tab.set_storage_full(true)
  follow(tab, address_of(corner_shop()))
  win_corner_shop(tab)
  expect your_shops(tab) == ["Corner Shop, 3 of 3 stars"]
}
