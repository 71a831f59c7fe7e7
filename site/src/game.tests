import test_tabs { BrowserTab, becomes_true, css, wait }
import ./helpers/opening { open_river, open_wide }
import ./helpers/pixels { Framing, look, river_view }
import ./helpers/pressing { click_at, hold_at, item, plan_by_mouse, press_keys, tap_at }
import ./helpers/reading {
  Counts, advice, bone, contents, daisy, fiddle, first_load, forecasts, heading, in_hand, ledger,
  letter, loaf, stock, umbrella, wait_for,
}
import ./night { JoinedLate }

with test_tabs

// ## Charon's hand

test "with the fiddle picked at the jetty, the arrows still toss what the helm names, and all land" {
  set_time_limit(80m)
  tab = open_wide()
  tab.click(item(:music))
  press_keys(tab, "5 c")
  for (name, side, left) in [
    (loaf, "right", 2),
    (bone, "left", 1),
    (letter, "left", 0),
    (loaf, "left", 1),
    (fiddle, "right", 0),
  ] {
    expect becomes_true(20s, () => advice(tab).ends_with("! Toss the {name} off the {side}."))
    expect in_hand(tab) == name
    press_keys(tab, side)
    expect tab.is_visible("{name} ×{left}")
  }

  wait_for(tab, "Back for the next lot.")
  expect ledger(tab) == Counts { queuing: 150_000, delivered: 30_000 }
}

test "the hand goes to the first sight's item when the last extra is aboard, and not at the order" {
  set_time_limit(80m)
  tab = open_wide()
  press_keys(tab, "w w w")
  plan_by_mouse(tab, :dogs, 1)
  tab.click(item(:rain))
  press_keys(tab, "c")
  expect advice(tab).starts_with("Casting off once ")
  while advice(tab).starts_with("Casting off once ") {
    expect in_hand(tab) == umbrella
    wait(200ms)
  }

  expect advice(tab) == "A paddling dog on the left! Toss the chewed bone off the right."
  expect in_hand(tab) == bone

  tab.click(item(:music))
  wait(2s)
  expect in_hand(tab) == fiddle
}

test "whatever was picked at the jetty, and whoever casts off, the loaf is in hand as the ferry leaves" {
  set_time_limit(80m)
  (picks, is_by_habit) = each(("down down down", false), ("up up", true))
  tab = open_river()
  press_keys(tab, picks)
  expect in_hand(tab) == if is_by_habit { fiddle } else { daisy }
  if not is_by_habit { tab.press("c") }
  wait_for(tab, "A paddling dog")
  expect in_hand(tab) == loaf and tab.is_checked("Force of habit") == is_by_habit
}

test "picks and orders that come within one tick move the hand in their own order" {
  set_time_limit(80m)
  (keys, name) = each(("down c", loaf), ("c down", umbrella), ("up 1 down down", umbrella))
  tab = open_river()
  press_keys(tab, keys)
  expect in_hand(tab) == name
}

test "picks go round the box and leave habit on, and it tosses what's planned whatever is in hand" {
  set_time_limit(80m)
  tab = open_wide()
  for name in [umbrella, letter, daisy, fiddle, bone, loaf] {
    tab.press("down")
    expect in_hand(tab) == name
  }

  wait_for(tab, "A paddling dog")
  expect tab.is_visible("Habit has the oar. Toss something, or switch it off, to take over.")
  tab.click(item(:gardens))
  press_keys(tab, "right")
  expect contents(tab) == [2, 3, 1, 1, 0, 1] and tab.is_checked("Force of habit")

  wait(12s)
  expect contents(tab) == [2, 2, 1, 1, 0, 1] and in_hand(tab) == daisy
  expect ledger(tab) == first_load
}

test "a pick shows while the GPU is away, and is still in hand when it's back" {
  set_time_limit(80m)
  tab = open_river()
  tab.lose_gpu(missing_for: 2s)
  wait(1s)
  tab.press("down")
  expect in_hand(tab) == umbrella
  wait(4s)
  press_keys(tab, "w")
  expect advice(tab).starts_with("5,000 extras.") and in_hand(tab) == umbrella
}

// ## Presses on the picture

test "a click on the figurehead or in the spyglass only moves the spyglass, and leaves habit on" {
  set_time_limit(80m)
  tab = open_wide()
  wait_for(tab, "A paddling dog")
  wait(4s)
  click_at(tab, 470, 420)
  wait(500ms)
  click_at(tab, 405, 395)
  wait(200ms)
  expect heading(tab) == "Lost property, 8 of 12" and tab.is_checked("Force of habit")
  expect look(tab, Framing { ..river_view, width: 1280, height: 800 }).has_spyglass_at(405, 395)

  click_at(tab, 636, 95)
  wait(200ms)
  expect heading(tab) == "Lost property, 8 of 12" and tab.is_checked("Force of habit")
}

test "on a phone, a tap in the spyglass tosses nothing" {
  set_time_limit(80m)
  tab = open_river(by_touch: true)
  tab.resize(390, 800)
  press_keys(tab, "c")
  tab.tap("Force of habit")
  wait(4s)
  for across in [110.0, 60] {
    tap_at(tab, across, 400)
    wait(500ms)
  }

  expect stock(tab) == 8 and tab.is_checked("Force of habit")
}

test "the river takes a toss beside the spyglass, and where the spyglass was once it has closed" {
  set_time_limit(80m)
  (delay, across, down, advised) = each(
    (500ms, 950.0, 420.0, "A paddling dog on the left. Keep an eye on the rail."),
    (3s, 405.0, 395.0, "A paddling dog on the left! Toss the warm loaf off the right."),
  )

  tab = open_wide()
  press_keys(tab, "c")
  wait(4s)
  click_at(tab, 470, 420)
  wait(delay)
  click_at(tab, across, down)
  wait(200ms)
  expect tab.is_visible("warm loaf ×2") and advice(tab) == advised
  expect tab.is_visible("No telling") == (across < 640)
}

test "a slow click on the river doesn't bring the spyglass there, so the next one tosses too" {
  set_time_limit(80m)
  tab = open_river()
  press_keys(tab, "c")
  wait(4s)
  for x in [-20.0, 45, 45] {
    hold_at(tab, river_view, x, 0)
    wait(400ms)
    tab.pointer_up()
  }

  expect tab.is_visible("warm loaf ×1")
}

// ## Habit's countdown

fn countdown(tab: BrowserTab) -> Text { tab.texts(css(".helm small")).join("") }

test "habit that's switched on late at the jetty counts from 18, and takes its extras three seconds in" {
  set_time_limit(80m)
  tab = open_river()
  press_keys(tab, "c")
  tab.click("Force of habit")
  wait_for(tab, "Nothing ahead now but the far bank.")
  tab.click("Force of habit")
  wait_for(tab, "The box holds enough")
  wait(20s)
  tab.click("Force of habit")
  expect countdown(tab) == "Casting off by habit in 18 s"

  wait(2s)
  tab.click("Force of habit")
  wait(2s)
  expect advice(tab).starts_with("The box holds enough") and ledger(tab).aboard == 30_000
  expect forecasts(tab)
    == ["58 cm, safe", "33 cm, safe", "33 cm, safe", "33 cm, safe", "33 cm, safe"]

  tab.click("Force of habit")
  expect countdown(tab) == "Casting off by habit in 18 s"
  wait(2800ms)
  expect advice(tab).starts_with("The box holds enough")
  wait(600ms)
  expect advice(tab).starts_with("10,000 extras.")
  wait(14400ms)
  expect countdown(tab) == "Casting off by habit in 1 s"
  wait(600ms)
  expect advice(tab).starts_with("A paddling dog") and ledger(tab).aboard == 40_000
}

test "habit that's switched on late at dawn leaves the verdict up for 25 seconds"
    with Night = JoinedLate { across: 179_999 } {
  set_time_limit(80m)
  tab = open_river()
  press_keys(tab, "c")
  wait_for(tab, "Everyone is across")
  wait(26s)
  tab.click("Force of habit")
  expect countdown(tab) == "Another night falls in 25 s"
  wait(24800ms)
  expect advice(tab).starts_with("Everyone is across")
  wait(600ms)
  expect ledger(tab) == first_load
}

// Watches habit until it has acted, and returns each figure that it showed.
fn watch_countdown(tab: BrowserTab, words: Str) -> List<Int> {
  var shown = List<Int>()
  while countdown(tab).strip_prefix(words) is some(rest) {
    seconds = rest.cut(' ').0.to_int() else panic("the countdown has a number")
    if seconds > 0 and shown.last() != seconds { shown.push(seconds) }
    wait(400ms)
  }

  shown
}

// Habit is on at first, and its switch is pressed after each of these waits, the last time to on.
test "however it's been switched, habit shows its whole countdown, at the jetty and at dawn"
    with Night = JoinedLate { across: 179_999 } {
  set_time_limit(80m)
  waits: List<Duration> = each([0s, 30s], [17s, 0s], [4s, 1s, 9s, 600ms])
  tab = open_river()
  for (begins, words, seconds) in [
    ("That's the last of the queue", "Casting off by habit in ", 18),
    ("Everyone is across", "Another night falls in ", 25),
  ] {
    wait_for(tab, begins)
    for delay in waits {
      wait(delay)
      tab.click("Force of habit")
    }

    expect watch_countdown(tab, words) == List.filled_by(seconds, gone => seconds - gone)
    expect not advice(tab).starts_with(begins)
  }
}
