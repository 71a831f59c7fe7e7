// The panels have to be usable in any window from 568×320 up, or from 320×568 up.
import test_tabs { BoundingBox, BrowserTab, becomes_true, css, wait }
import ./helpers/layout { expect_legible, is_within }
import ./helpers/opening { open_river }
import ./helpers/pressing { press_keys, tap_at }
import ./helpers/reading { advice, wait_for }
import ./night { JoinedLate, Night }

with test_tabs

const phones: List<(Int, Int)> = [(568, 320), (667, 331), (683, 330), (844, 340)]

test "on a phone on its side, a second tap on the wave button waves again, and doesn't cast off" {
  set_time_limit(80m)
  (width, height) = phones[each(0..phones.size)]
  tab = open_river(by_touch: true)
  tab.resize(width, height)
  button = tab.bounding_box("Wave 5,000 more aboard")
  for _ in 0..2 {
    tap_at(tab, button.x + button.width / 2, button.y + button.height * 0.8)
    wait(1s)
  }

  expect advice(tab).starts_with("10,000 extras.") and tab.is_enabled("Cast off")
}

// These are the extremes, and both sides of each size at which the layout changes.
fn windows() -> List<(Int, Int)> {
  heights = [360, 361, 400, 401, 455, 460, 461, 530, 531, 620, 621, 1400]
  phones
    + heights.map(height => (568, height)).list()
    + [(1920, 320), (1920, 621), (800, 621), (1280, 800), (320, 568), (351, 568), (390, 1000)]
}

// Each panel is in the window and clear of the others, and each control is whole in its panel.
fn expect_usable(tab: BrowserTab, width: Int, height: Int) {
  tab.resize(width, height)
  window = BoundingBox { x: 0, y: 0, width: F64(width), height: F64(height) }
  panels = tab.bounding_boxes(css(".panel"))
  for i, panel in panels {
    expect is_within(panel, window) and not panels[..i].any(other => other.overlaps(panel))
  }

  for control in tab.bounding_boxes(css("button, input")) {
    expect panels.any(panel => is_within(control, panel))
  }

  expect not tab.overflows_horizontally(css(".panel, .helm button"))
  if tab.count(css(".plan")) == 5 {
    for words in [".planned", ".forecast"] { expect_legible(tab, words, ".lookout button") }
  }
}

// Returns where the helm's buttons are in each window.
fn try_windows(tab: BrowserTab) -> List<List<BoundingBox>> {
  var buttons = List<List<BoundingBox>>()
  for (width, height) in windows() {
    expect_usable(tab, width, height)
    if tab.is_visible("Cast off") { buttons.push(tab.bounding_boxes(css(".helm button"))) }
  }

  tab.resize(568, 320)
  buttons
}

test "in any window, every control is whole from the jetty to a spill, and no wave moves the helm's" {
  set_time_limit(80m)
  tab = open_river(by_touch: true)
  buttons = try_windows(tab)
  expect buttons.size == windows().size

  tab.tap("Force of habit")
  expect try_windows(tab) == buttons
  for keys in ["w w w w w", "w", "c"] {
    press_keys(tab, keys)
    expect try_windows(tab) == buttons
  }

  // The helm has more to say with habit on.
  tab.tap("Force of habit")
  expect advice(tab).starts_with("Casting off once ") and try_windows(tab) == buttons

  // This leaves two sights with nothing planned, and the dog unanswered.
  wait_for(tab, "A paddling dog")
  press_keys(tab, "left left left")
  expect becomes_true(20s, () => tab.has_text(css(".helm"), "overboard"))
  _ = try_windows(tab)
  tab.tap("Force of habit")
  _ = try_windows(tab)
}

test "in any window, every control is whole at dawn, and so are Help's"
    with Night = JoinedLate { across: 179_999 } {
  set_time_limit(80m)
  tab = open_river(by_touch: true)
  tab.resize(568, 320)
  press_keys(tab, "c")
  wait_for(tab, "Everyone is across")
  _ = try_windows(tab)
  tab.tap("Force of habit")
  _ = try_windows(tab)

  tab.tap("Help")
  wait(1s)
  for (width, height) in windows() {
    tab.resize(width, height)
    help = tab.bounding_box(css(".help"))
    expect is_within(help, BoundingBox { x: 0, y: 0, width: F64(width), height: F64(height) })
    expect tab.bounding_boxes(css(".help button")).all(button => is_within(button, help))
  }
}
