// The panels have to be usable in any window from 568×320 up, or from 320×568 up.
import test_tabs { BoundingBox, BrowserTab, css, wait }
import ./watching { advice, is_within, open_river, tap_at }

with test_tabs

const phones: List<(Int, Int)> = [(568, 320), (667, 331), (683, 330), (844, 340)]

test "on a phone on its side, a second tap on the wave button waves again, and doesn't cast off" {
  set_time_limit(80m)
  (width, height) = phones[each(0..phones.size)]
  tab = open_river(by_touch: true)
  tab.resize(width, height)
  button = tab.bounding_box("Wave 5,000 more aboard")
  for _ in 0..2 {
    tap_at(tab, button.x + button.width / 2, button.y + button.height * 0.8)
    wait(1s)
  }

  expect advice(tab).starts_with("10,000 extras.") and tab.is_enabled("Cast off")
}

test "on a phone on its side, Cast off, Help and the habit switch are in the window" {
  set_time_limit(80m)
  tab = open_river(by_touch: true)
  for (width, height) in phones {
    tab.resize(width, height)
    window = BoundingBox { x: 0, y: 0, width: F64(width), height: F64(height) }
    for control in ["Cast off", "Help", "Force of habit"] {
      expect is_within(tab.bounding_box(control), window)
    }
  }
}
