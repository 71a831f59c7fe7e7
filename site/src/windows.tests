// The panels have to be usable in any window from 568×320 up, or from 320×568 up.
import test_tabs { BoundingBox, BrowserTab, becomes_true, css, wait }
import ./helpers/layout { expect_usable, is_within, phones_on_side, resize, usual_phones, windows }
import ./helpers/opening { open_river }
import ./helpers/pressing { press_keys, tap_at }
import ./helpers/reading { advice, next_wave, planned, wait_for }
import ./night { JoinedLate, Night }

with test_tabs

test "on a phone on its side, a second tap on the wave button waves again, and doesn't cast off" {
  set_time_limit(80m)
  (width, height) = phones_on_side[each(0..phones_on_side.size)]
  tab = open_river(by_touch: true)
  tab.resize(width, height)
  button = tab.bounding_box("Wave 5,000 more aboard")
  for _ in 0..2 {
    tap_at(tab, button.x + button.width / 2, button.y + button.height * 0.8)
    wait(1s)
  }

  expect advice(tab).starts_with("10,000 extras.") and tab.is_enabled("Cast off")
}

// Returns where the helm's buttons are in each window.
fn try_windows(tab: BrowserTab) -> List<List<BoundingBox>> {
  var buttons = List<List<BoundingBox>>()
  for (width, height) in windows {
    expect_usable(tab, width, height)
    if tab.is_visible("Cast off") { buttons.push(tab.bounding_boxes(css(".helm button"))) }
  }

  tab.resize(568, 320)
  buttons
}

test "in any window, every control is whole from the jetty to a spill, and no wave moves the helm's" {
  set_time_limit(80m)
  tab = open_river(by_touch: true)
  buttons = try_windows(tab)
  expect buttons.size == windows.size

  tab.tap("Force of habit")
  expect try_windows(tab) == buttons
  for keys in ["w w w w w", "w", "c"] {
    press_keys(tab, keys)
    expect try_windows(tab) == buttons
  }

  // The helm has more to say with habit on.
  tab.tap("Force of habit")
  expect advice(tab).starts_with("Casting off once ") and try_windows(tab) == buttons

  // This leaves two sights with nothing planned, and the dog unanswered.
  wait_for(tab, "A paddling dog")
  press_keys(tab, "left left left")
  expect becomes_true(20s, () => tab.has_text(css(".helm"), "overboard"))
  _ = try_windows(tab)
  tab.tap("Force of habit")
  _ = try_windows(tab)
}

test "with a mouse too, the panels fit any window while the plan and the next wave are at their longest" {
  set_time_limit(80m)
  tab = open_river()
  for (width, height) in usual_phones {
    expect_usable(tab, width, height)
    (across, down) = (F64(width) / 2, F64(height) / 2)
    middle = BoundingBox { x: across - 90, y: down - 90, width: 180, height: 180 }
    expect not tab.bounding_boxes(css(".panel")).any(panel => panel.overlaps(middle))
  }

  // These bring the longest advice, the widest crowds, and the longest plans.
  for (keys, waves_shown) in [("1", 6), ("w w w w w", 6), ("c", 0), ("left left left", 0)] {
    press_keys(tab, keys)
    if keys == "c" { wait_for(tab, "A paddling dog", within: 10s) }
    expect planned(tab).size == 5 and next_wave(tab).size == waves_shown
    _ = try_windows(tab)
  }

  expect planned(tab).count(name => name == "Nothing planned") == 2
}

test "in any window, every control is whole at dawn, and so are Help's"
    with Night = JoinedLate { across: 179_999 } {
  set_time_limit(80m)
  tab = open_river(by_touch: true)
  tab.resize(568, 320)
  press_keys(tab, "c")
  wait_for(tab, "Everyone is across")
  _ = try_windows(tab)
  tab.tap("Force of habit")
  _ = try_windows(tab)

  tab.tap("Help")
  wait(1s)
  for (width, height) in windows {
    window = resize(tab, width, height)
    help = tab.bounding_box(css(".help"))
    expect is_within(help, window)
    expect tab.bounding_boxes(css(".help button")).all(button => is_within(button, help))
  }
}
