// Judges whether the panels fit the window.
import test_tabs { BoundingBox, BrowserTab, css }

pub fn is_within(inner: BoundingBox, outer: BoundingBox) -> Bool {
  outer.x <= inner.x
    and inner.x + inner.width <= outer.x + outer.width
    and outer.y <= inner.y
    and inner.y + inner.height <= outer.y + outer.height
}

// Each of these has to be whole in its own button, in the same order.
pub fn expect_legible(tab: BrowserTab, words: Str, buttons: Str) {
  (texts, frames) = (tab.bounding_boxes(css(words)), tab.bounding_boxes(css(buttons)))
  expect texts.size == frames.size >= 5
  for i, text in texts { expect is_within(text, frames[i]) and text.height >= 11 }
  expect frames.all(frame => frame.width >= 44 and frame.height >= 24)
}
