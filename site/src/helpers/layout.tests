// Judges whether the panels fit the window.
import test_tabs { BoundingBox, BrowserTab, css }

pub const phones_on_side: List<(Int, Int)> = [(568, 320), (667, 331), (683, 330), (844, 340)]

// Both sides of each height at which the layout changes, and the extremes.
const heights = [360, 361, 400, 401, 455, 460, 461, 530, 531, 620, 621, 1400]

// These leave a square of 180 pixels clear for the ferry, as a night begins.
pub const usual_phones: List<(Int, Int)> = [(390, 800), (800, 390)]

// The panels have to fit all of these.
pub const windows: List<(Int, Int)> = phones_on_side
  + usual_phones
  + heights.map(height => (568, height)).list()
  + [(667, 375), (844, 390), (800, 470), (320, 568), (351, 568), (390, 1000)]
  + [(1920, 320), (1920, 621), (800, 621), (1100, 630), (1280, 800)]

// Returns the whole window.
pub fn resize(tab: BrowserTab, width: Int, height: Int) -> BoundingBox {
  tab.resize(width, height)
  BoundingBox { x: 0, y: 0, width: F64(width), height: F64(height) }
}

// Each panel is in the window and clear of the others, each control is whole in its panel, and so
// are the plan and the next wave in their buttons.
pub fn expect_usable(tab: BrowserTab, width: Int, height: Int) {
  window = resize(tab, width, height)
  panels = tab.bounding_boxes(css(".panel"))
  for i, panel in panels {
    expect is_within(panel, window) and not panels[..i].any(other => other.overlaps(panel))
  }

  for control in tab.bounding_boxes(css("button, input")) {
    expect panels.any(panel => is_within(control, panel))
  }

  box = tab.bounding_box(css(".box"))
  expect tab.bounding_boxes(css(".box button")).all(button => is_within(button, box))
  expect not tab.overflows_horizontally(css(".panel, .helm button"))
  if tab.count(css(".plan")) == 5 {
    for words in [".planned", ".forecast"] { expect_legible(tab, words, ".lookout button") }
  }

  if tab.count(css(".next-wave")) > 0 { expect_legible(tab, ".next-wave", ".item") }
}

pub fn is_within(inner: BoundingBox, outer: BoundingBox) -> Bool {
  outer.x <= inner.x
    and inner.x + inner.width <= outer.x + outer.width
    and outer.y <= inner.y
    and inner.y + inner.height <= outer.y + outer.height
}

// Each of these has to be whole in its own button, in the same order.
fn expect_legible(tab: BrowserTab, words: Str, buttons: Str) {
  (texts, frames) = (tab.bounding_boxes(css(words)), tab.bounding_boxes(css(buttons)))
  expect texts.size == frames.size >= 5
  for i, text in texts { expect is_within(text, frames[i]) and text.height >= 11 }
  expect frames.all(frame => frame.width >= 44 and frame.height >= 24)
}
