import test_tabs { css, open_tab, wait }
import ./steps { wait_turns }

with test_tabs

// One of each kind of thing that can have the focus during play.
const controls: List<Text> = [
  ".handle[x='251']", "#aisle-3-1", ".roster .who-0", "[role=tree]", ".primary",
]

// With a stack in hand, a panic behind it and a win still possible, every command has work to do.
fn screen_after(key: Str, control: Str) -> Text {
  tab = open_tab("/", browser: control)
  wait_turns(tab, 3)
  tab.click("Shelf 2, 4 bags")
  before = tab.screen()
  tab.press_in(css(control), key)
  wait(5s)
  expect tab.screen() != before
  tab.screen()
}

test "every shortcut does the same, wherever the focus is" {
  set_time_limit(120s)
  key = commands[each(0..commands.size)].keys
  usual = screen_after(key, "header button:first-of-type")
  for control in controls { expect screen_after(key, control) == usual }
}
