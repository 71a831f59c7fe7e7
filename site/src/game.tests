import test_tabs { BrowserTab, becomes_true, css, wait }
import ./helpers/opening { open_river, open_wide }
import ./helpers/pixels { Framing, look, river_view }
import ./helpers/pressing { click_at, hold_at, press_keys, tap_at }
import ./helpers/reading { advice, first_load, forecasts, heading, ledger, stock, wait_for }
import ./night { JoinedLate }

with test_tabs

// ## Presses on the picture

const wide_view = Framing { ..river_view, width: 1280, height: 800 }

test "a click on the figurehead or in the spyglass only moves the spyglass, and leaves habit on" {
  set_time_limit(80m)
  tab = open_wide()
  wait_for(tab, "A paddling dog")
  wait(4s)
  click_at(tab, 470, 420)
  wait(500ms)
  click_at(tab, 405, 395)
  wait(200ms)
  expect heading(tab) == "Lost property, 8 of 12" and tab.is_checked("Force of habit")
  expect look(tab, wide_view).has_spyglass_at(405, 395)

  click_at(tab, 636, 95)
  wait(200ms)
  expect heading(tab) == "Lost property, 8 of 12" and tab.is_checked("Force of habit")
}

test "a drag from the crowd takes the spyglass over the river, and tosses nothing" {
  set_time_limit(80m)
  tab = open_wide()
  press_keys(tab, "c")
  wait(4s)
  tab.point_at(css("canvas"), 640, 420)
  tab.pointer_down()
  tab.point_at(css("canvas"), 950, 420)
  wait(1s)
  tab.pointer_up()
  expect look(tab, wide_view).has_spyglass_at(950, 420) and stock(tab) == 8
}

test "on a phone, a tap in the spyglass tosses nothing" {
  set_time_limit(80m)
  tab = open_river(by_touch: true)
  tab.resize(390, 800)
  press_keys(tab, "c")
  tab.tap("Force of habit")
  wait(4s)
  for across in [110.0, 60] {
    tap_at(tab, across, 400)
    wait(500ms)
  }

  expect stock(tab) == 8 and tab.is_checked("Force of habit")
}

test "the river takes a toss beside the spyglass, and where the spyglass was once it has closed" {
  set_time_limit(80m)
  (delay, across, down, advised) = each(
    (500ms, 950.0, 420.0, "A paddling dog on the left. Keep an eye on the rail."),
    (3s, 405.0, 395.0, "A paddling dog on the left! Toss the warm loaf off the right."),
  )

  tab = open_wide()
  press_keys(tab, "c")
  wait(4s)
  click_at(tab, 470, 420)
  wait(delay)
  click_at(tab, across, down)
  wait(200ms)
  expect tab.is_visible("warm loaf ×2") and advice(tab) == advised
  expect tab.is_visible("No telling") == (across < 640)
}

test "a slow click on the river doesn't bring the spyglass there, so the next one tosses too" {
  set_time_limit(80m)
  tab = open_river()
  press_keys(tab, "c")
  wait(4s)
  for x in [-20.0, 45, 45] {
    hold_at(tab, river_view, x, 0)
    wait(400ms)
    tab.pointer_up()
  }

  expect tab.is_visible("warm loaf ×1")
}

// ## Habit's countdown

fn countdown(tab: BrowserTab) -> Text { tab.texts(css(".helm small")).join("") }

test "habit that's switched on late at the jetty counts from 18, and takes its extras three seconds in" {
  set_time_limit(80m)
  tab = open_river()
  press_keys(tab, "c")
  tab.click("Force of habit")
  wait_for(tab, "Nothing ahead now but the far bank.")
  tab.click("Force of habit")
  wait_for(tab, "The box holds enough")
  wait(20s)
  tab.click("Force of habit")
  expect countdown(tab) == "Casting off by habit in 18 s"

  wait(2s)
  tab.click("Force of habit")
  wait(2s)
  expect advice(tab).starts_with("The box holds enough") and ledger(tab).aboard == 30_000
  expect forecasts(tab)
    == ["58 cm, safe", "33 cm, safe", "33 cm, safe", "33 cm, safe", "33 cm, safe"]

  tab.click("Force of habit")
  expect countdown(tab) == "Casting off by habit in 18 s"
  wait(2800ms)
  expect advice(tab).starts_with("The box holds enough")
  wait(600ms)
  expect advice(tab).starts_with("10,000 extras.")
  wait(14400ms)
  expect countdown(tab) == "Casting off by habit in 1 s"
  wait(600ms)
  expect advice(tab).starts_with("A paddling dog") and ledger(tab).aboard == 40_000
}

test "habit that's switched on late at dawn leaves the verdict up for 25 seconds"
    with Night = JoinedLate { across: 179_999 } {
  set_time_limit(80m)
  tab = open_river()
  press_keys(tab, "c")
  wait_for(tab, "Everyone is across")
  wait(26s)
  tab.click("Force of habit")
  expect countdown(tab) == "Another night falls in 25 s"
  wait(24800ms)
  expect advice(tab).starts_with("Everyone is across")
  wait(600ms)
  expect ledger(tab) == first_load
}

// Watches habit until it has acted, and returns each figure that it showed.
fn watch_countdown(tab: BrowserTab, words: Str) -> List<Int> {
  var shown = List<Int>()
  while countdown(tab).strip_prefix(words) is some(rest) {
    seconds = rest.cut(' ').0.to_int() else panic("the countdown has a number")
    if seconds > 0 and shown.last() != seconds { shown.push(seconds) }
    wait(400ms)
  }

  shown
}

// Habit is on at first, and its switch is pressed after each of these waits, the last time to on.
test "however it's been switched, habit shows its whole countdown, at the jetty and at dawn"
    with Night = JoinedLate { across: 179_999 } {
  set_time_limit(80m)
  waits: List<Duration> = each([0s, 30s], [17s, 0s], [4s, 1s, 9s, 600ms])
  tab = open_river()
  for (begins, words, seconds) in [
    ("That's the last of the queue", "Casting off by habit in ", 18),
    ("Everyone is across", "Another night falls in ", 25),
  ] {
    wait_for(tab, begins)
    for delay in waits {
      wait(delay)
      tab.click("Force of habit")
    }

    expect watch_countdown(tab, words) == List.filled_by(seconds, gone => seconds - gone)
    expect not advice(tab).starts_with(begins)
  }
}

test "Help holds habit's countdown, and a new night that's started there has habit off" {
  set_time_limit(80m)
  tab = open_wide()
  expect becomes_true(6s, () => countdown(tab) == "Casting off by habit in 13 s")
  tab.press("?")
  wait(30s)
  expect countdown(tab) == "Casting off by habit in 13 s"
  tab.press("escape")
  expect watch_countdown(tab, "Casting off by habit in ") == List.filled_by(13, gone => 13 - gone)
  expect advice(tab).starts_with("A paddling dog")

  expect becomes_true(12s, () => tab.is_visible("warm loaf ×2"))
  tab.click("Help")
  tab.click("Start a new night")
  for delay in [200ms, 30s] {
    wait(delay)
    expect tab.is_visible("Drifting ahead on crossing 1") and ledger(tab) == first_load
    expect heading(tab) == "Lost property, 8 of 12"
    expect tab.is_enabled("Cast off") and not tab.is_checked("Force of habit")
  }
}
