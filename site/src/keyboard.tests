import test_tabs { css, wait }
import ./helpers/opening { open_river }
import ./helpers/pixels { look, river_view }
import ./helpers/pressing { press_keys, tab_to_and_press }
import ./helpers/reading { advice, first_load, ledger, stock }

with test_tabs

test "the keys give orders, and nothing moves while the help is open" {
  set_time_limit(80m)
  tab = open_river()
  press_keys(tab, "w ?")
  wait(2800ms)
  expect tab.is_visible("Standing orders") and ledger(tab).aboard == 30_000
  tab.click("Back to work")
  wait(2s)
  expect ledger(tab).aboard == 35_000

  // A key that's held down tosses only one item.
  press_keys(tab, "c up")
  tab.key_down("right")
  tab.key_repeat("right")
  tab.key_up("right")
  wait(1s)
  expect tab.texts(css("[aria-pressed=true] b")) == ["chewed bone ×1"]

  tab.click("Help")
  tab.click("Start a new night")
  wait(1s)
  expect ledger(tab) == first_load and tab.is_visible("Cast off")
}

test "all that a mouse can do, the keyboard can do alone" {
  set_time_limit(80m)
  tab = open_river()
  tab_to_and_press(tab, "Wave 5,000 more aboard")
  expect advice(tab).starts_with("5,000 extras.")
  tab_to_and_press(tab, "Cast off")
  wait(1s)  // The extras are still boarding.
  tab_to_and_press(tab, "Toss the old fiddle left")
  press_keys(tab, "down left")
  wait(200ms)
  tab_to_and_press(tab, "Force of habit")
  expect tab.is_checked("Force of habit") and stock(tab) == 6
  expect tab.texts(css("[aria-pressed=true] b")) == ["wet umbrella ×0"]

  // The spyglass costs nothing, even under way.
  wait(3s)
  press_keys(tab, "s")
  wait(200ms)
  expect look(tab, river_view).has_spyglass_in_middle() and stock(tab) == 6

  tab_to_and_press(tab, "Help")
  tab_to_and_press(tab, "Start a new night")
  expect ledger(tab) == first_load and tab.is_visible("Cast off")
}

test "a key that does nothing leaves habit at the oar, and the booked load dry" {
  set_time_limit(80m)
  tab = open_river()
  tab.click("Cast off")
  wait(400ms)
  tab.click("Force of habit")
  press_keys(tab, "w")
  wait(11800ms)
  expect ledger(tab) == first_load and tab.is_checked("Force of habit")
}
