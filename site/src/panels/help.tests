import test_tabs { wait }
import ../watching { advice, click_at, forecasts, open_wide, press_keys }

with test_tabs

test "a double click on Back to work tosses nothing, but a later click or a key at once does" {
  set_time_limit(80m)
  tab = open_wide()
  press_keys(tab, "c")
  wait(3s)
  tab.click("Help")
  tab.hover("Back to work")
  for _ in 0..2 {
    tab.pointer_down()
    tab.pointer_up()
    wait(200ms)
  }

  expect not tab.is_visible("Standing orders") and tab.is_visible("warm loaf ×3")
  expect forecasts(tab)[0] == "45 cm, safe"

  wait(1s)
  click_at(tab, 950, 420)
  wait(200ms)
  expect tab.is_visible("warm loaf ×2") and advice(tab).ends_with("Keep an eye on the rail.")

  tab.click("Help")
  tab.click("Back to work")
  press_keys(tab, "right")
  expect tab.is_visible("warm loaf ×1")
}
