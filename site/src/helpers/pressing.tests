// Works the page by key, mouse and touch.
import test_tabs { BrowserTab, css, wait }
import ../rules/longings { Longing }
import ./pixels { Framing }

// Presses these keys, and waits for the next frame.
pub fn press_keys(tab: BrowserTab, keys: Str) {
  for key in keys.split(' ') { tab.press(key) }
  wait(200ms)
}

// Works a control as someone with no mouse would.
pub fn tab_to_and_press(tab: BrowserTab, control: Str) {
  for _ in 0..30 {
    if tab.is_focused(control) { break }
    tab.press("tab")
  }

  expect tab.is_focused(control)
  tab.press("space")
  wait(400ms)
}

// Puts the pointer down on a place in the picture, and holds it there.
pub fn hold_at(tab: BrowserTab, framing: Framing, x: F64, y: F64) {
  (across, down) = framing.on_screen(x, y)
  tab.point_at(css("canvas"), across, down)
  tab.pointer_down()
}

// These two press a pixel of the window, whatever is there.
pub fn click_at(tab: BrowserTab, across: F64, down: F64) {
  tab.point_at(css("html"), across, down)
  tab.pointer_down()
  tab.pointer_up()
}

pub fn tap_at(tab: BrowserTab, across: F64, down: F64) {
  tab.finger_down(css("html"), across, down)
  tab.finger_up()
}

// An item in the box, and a sight in the lookout, as targets for a click.
pub fn item(longing: Longing) -> Text { css(".misses-{longing.name} .item") }

pub fn sight(number: Int) -> Text { css(".lookout li:nth-child({number}) button") }

pub fn plan_by_mouse(tab: BrowserTab, longing: Longing, number: Int) {
  tab.click(item(longing))
  tab.click(sight(number))
  wait(200ms)
}
