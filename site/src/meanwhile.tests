// Whatever is open when a link comes, and whatever the player does during its check, the page is
// held against a twin in another browser that never got the link.
import test_tabs { BrowserTab, css, wait }
import ./editor/editor_steps { edit_shop, new_shop, put }
import ./rules/code { code_of }
import ./rules/design { Design }
import ./rules/samples { corner_shop, long_queue, shop_of, visit }
import ./steps {
  choose_panic, choose_shop, choose_shopper, open_day, open_shop, open_tab_with, wait_turns,
}

with test_tabs

type Before = day | restarted_day | replay | shop | editor

table Meanwhile   | opens_something: Bool {
  keys            | false
  rules           | false
  deleting        | false
  same_day        | true
  another_day     | true
  shop            | true
  editor          | true
  new_shop        | true
  reloaded_editor | true
}

type Link = new | owned | unwinnable

fn design_for(link: Link) -> Design {
  match link {
    :new => Design { ..long_queue(), title: "Linked" }
    :owned => long_queue()
    :unwinnable => shop_of("..1", [visit(1, 4, "RRRRRRRR", 0, 1)])
  }
}

fn set_up(browser: Str, before: Before) -> BrowserTab {
  tab = open_tab_with([corner_shop(), long_queue()], browser: browser)
  tab.set_frame_rate(4)
  open_day(tab, 4)
  tab.press("w")
  wait(1s)
  match before {
    :day => choose_shopper(tab, 1)
    :restarted_day => tab.click("Restart")
    :replay => {
      tab.press("w")
      wait(5s)
      choose_panic(tab, "Ada, on turn 2")
    }
    :shop => {
      choose_shop(tab, "Corner Shop")
      wait(1s)
      tab.press("w")
    }
    :editor => {
      edit_shop(tab, "Corner Shop")
      put(tab, "Till", 5, 5)
    }
  }

  wait(1s)
  tab
}

// Only the tab that has the link gets the keys, since they should do nothing there.
fn carry_out(tab: BrowserTab, step: Meanwhile, has_link: Bool) {
  match step {
    :keys => if has_link {
      for key in ["w", "z", "z", "r", "h", "escape"] { tab.press(key) }
    }
    :rules => for button in ["Rules", "Close"] { tab.click(button) }
    :deleting => steps.delete_shop(tab, "Corner Shop")
    :same_day => open_day(tab, 4)
    :another_day => open_day(tab, 2)
    :shop => choose_shop(tab, "Corner Shop")
    :editor => edit_shop(tab, "Corner Shop")
    :new_shop => new_shop(tab)
    :reloaded_editor => {
      new_shop(tab)
      tab.reload()
    }
  }
}

// The shops and the games, without their keys, since a shop's comes from the clock.
fn kept(tab: BrowserTab) -> List<Text> {
  keys = tab.stored_keys(:local).filter(key => key.starts_with("plenty-of-sugar/"))
  keys.filter_map(key => tab.stored(:local, key)).sorted()
}

fn expect_to_match_twin(before: Before, step: Meanwhile) {
  // The kind of link varies with the rest, and so does whether it comes with a fresh page.
  mix = Int(before) + Int(step)
  (link, is_pasted) = (Link.all[mix % 3], (Int(before) + Int(step) / 3) % 2 == 0)
  (design, tab, twin) = (design_for(link), set_up("tab", before), set_up("twin", before))
  if not is_pasted {
    twin.reload()
    tab.visit("/?elsewhere")
  }

  tab.visit("/#shop={code_of(design)}")
  expect tab.count(css("#board, #canvas, .brief")) == 0
  carry_out(tab, step, true)
  expect tab.is_visible("Checking the shop in that link…")
  if not step.opens_something { expect tab.count(css("#board, #canvas, .brief")) == 0 }
  carry_out(twin, step, false)
  wait(1s)

  added: List<Text> = if link == :new { [code_of(design)] } else { [] }
  expect kept(tab) == (kept(twin) + added).sorted()
  if link != :unwinnable and not step.opens_something {
    expect tab.texts(css(".brief h2")) == [design.title] and tab.count(css(".notice")) == 0
    return
  }

  notice = if link == :unwinnable {
    "That link isn't a shop that can be played."
  } else {
    "“{design.title}”, from that link, is under Days."
  }

  expect tab.is_visible(notice)
  tab.click("Dismiss")
  expect tab.screen() == twin.screen()
  for either in [tab, twin] { either.reload() }
  wait(1s)
  expect tab.screen() == twin.screen()
}

test "a link's check never changes another game, or takes away what has been opened since" {
  set_time_limit(120s)
  before = each(Before.day, Before.restarted_day, Before.shop, Before.editor)
  expect_to_match_twin(before, Meanwhile.all[each(0..Meanwhile.all.size)])
}

// This is apart from the rest because its trace needs Chromium, which is far slower.
test "a link's check doesn't disturb a paused replay" {
  set_time_limit(120s)
  expect_to_match_twin(:replay, Meanwhile.all[each(0..Meanwhile.all.size)])
}

test "a replay that's playing waits behind a link's check, and then goes on" {
  tab = open_tab_with([shop_of("..1", [visit(1, 2, "RRRRRRRR", 0, 1)])])
  open_shop(tab, "Test")
  wait_turns(tab, 2)
  tab.click("Replay")
  expect tab.value("Scene") == "1"

  // A check takes 10 ms here, so each link is replaced just before its own would end.
  for link in 0..150 {
    tab.visit("/#shop={code_of(Design { ..design_for(:unwinnable), title: "{link}" })}")
    wait(9ms)
  }

  wait(10ms)
  expect tab.value("Scene") == "2" and tab.is_visible("Pause")
}
