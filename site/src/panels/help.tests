import test_tabs { BrowserTab, css, wait }
import ../helpers/opening { open_river, open_wide }
import ../helpers/pressing { click_at, item, press_keys, tap_at }
import ../helpers/reading { advice, forecasts, in_hand }

with test_tabs

test "a double click on Back to work tosses nothing, but a later click or a key at once does" {
  set_time_limit(80m)
  tab = open_wide()
  press_keys(tab, "c")
  wait(3s)
  tab.click("Help")
  tab.hover("Back to work")
  for _ in 0..2 {
    tab.pointer_down()
    tab.pointer_up()
    wait(200ms)
  }

  expect not tab.is_visible("Standing orders") and tab.is_visible("warm loaf ×3")
  expect forecasts(tab)[0] == "45 cm, safe"

  wait(1s)
  click_at(tab, 950, 420)
  wait(200ms)
  expect tab.is_visible("warm loaf ×2") and advice(tab).ends_with("Keep an eye on the rail.")

  tab.click("Help")
  tab.click("Back to work")
  press_keys(tab, "right")
  expect tab.is_visible("warm loaf ×1")
}

fn press_on(tab: BrowserTab, target: Str, by_touch: Bool) {
  box = tab.bounding_box(target)
  (across, down) = (box.x + box.width / 2, box.y + box.height / 2)
  if by_touch { tap_at(tab, across, down) } else { click_at(tab, across, down) }
}

// All that a press on the panels could change.
fn settings(tab: BrowserTab) -> (Text, Text, Bool, Bool) {
  is_habit = tab.is_checked("Force of habit")
  (advice(tab), in_hand(tab), is_habit, tab.is_visible("Standing orders"))
}

test "however a press closes Help, no control takes another for half a second, and then it does" {
  set_time_limit(80m)
  by_touch = each(false, true)
  tab = open_river(by_touch: by_touch)

  // With no button, the mouse is pressed outside Help, over the habit switch.
  for closer in ["Back to work", "", "Start a new night"] {
    tab.hover(css(".menu input"))
    tab.press("?")
    if closer.is_empty() {
      tab.pointer_down()
      tab.pointer_up()
    } else if by_touch {
      tab.tap(closer)
    } else {
      tab.click(closer)
    }

    wait(200ms)
    before = settings(tab)
    expect not tab.is_visible("Standing orders")
    for target in [css(".menu input"), "Cast off", item(:music), item(:rain), "Help"] {
      press_on(tab, target, by_touch)
    }

    wait(400ms)
    expect settings(tab) == before
    press_on(tab, css(".menu input"), by_touch)
    expect tab.is_checked("Force of habit") != before.2
  }
}

test "Help explains the box, and a click works at once after a key closes it, as a key does after a click" {
  set_time_limit(80m)
  tab = open_river()
  for key in ["escape", "enter"] {
    tab.click("Help")
    tab.press(key)
    was_habit = tab.is_checked("Force of habit")
    tab.click("Force of habit")
    expect tab.is_checked("Force of habit") != was_habit
  }

  tab.click("Help")
  expect tab.is_visible("What you don't toss stays in the box,")
  expect tab.has_text(css(".help"), "there's room for twelve things")
  tab.click("Back to work")
  tab.press_in("Wave 5,000 more aboard", "enter")
  wait(200ms)
  expect advice(tab).starts_with("5,000 extras.")
}

test "the help says that only safe is a promise, and can be left again on a small phone" {
  set_time_limit(80m)
  tab = open_river(by_touch: true)
  tab.resize(320, 568)
  tab.tap("Help")
  expect tab.is_visible("Only “safe” is a promise.")
  expect tab.bounding_box(css(".help h2")).y > 0
  expect not tab.overflows_horizontally(css(".help"))
  tab.tap("Back to work")
  expect not tab.is_visible("Standing orders")
}
