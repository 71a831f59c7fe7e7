import test_tabs { BrowserTab, becomes_true, css, wait }
import ../helpers/opening { open_wide }
import ../helpers/pressing { plan_by_mouse, press_keys }
import ../helpers/reading {
  Counts, bone, contents, daisy, fiddle, forecasts, heading, ledger, loaf, planned, stock, umbrella,
  wait_for,
}
import ../night { JoinedLate, Night }

with test_tabs

fn wait_for_booking(tab: BrowserTab) { expect becomes_true(1m, () => tab.is_visible("Cast off")) }

// Takes no extras, and has habit toss just the planned items until the last sight is gone.
fn sail_plainly(tab: BrowserTab) {
  press_keys(tab, "c")
  tab.click("Force of habit")
  wait_for(tab, "Nothing ahead now but the far bank.")
  tab.click("Force of habit")
}

test "what's left after a tidy crossing is kept, and the next two bookings are packed on top" {
  set_time_limit(80m)
  tab = open_wide()
  expect heading(tab) == "Lost property, 8 of 12" and contents(tab) == [2, 3, 1, 1, 0, 1]

  sail_plainly(tab)
  for stage in ["The far bank.", "Back for the next lot.", "The booked load is coming aboard."] {
    wait_for(tab, stage)
    expect tab.count(css(".toss:disabled")) == 12
    press_keys(tab, "left right 1")
    expect heading(tab) == "Lost property, 3 of 12" and contents(tab) == [1, 1, 1, 0, 0, 0]
    expect planned(tab).is_empty()
  }

  wait_for_booking(tab)
  expect heading(tab) == "Lost property, 11 of 12" and contents(tab) == [2, 4, 2, 0, 2, 1]
  expect tab.texts(css(".lookout b")) == [
    "A paddling dog", "A pair of gossips", "A small shower", "A baker's basket", "A grand piano",
  ]
  expect planned(tab) == [daisy, loaf, daisy, fiddle, loaf]
  expect forecasts(tab)
    == ["58 cm, safe", "33 cm, safe", "33 cm, safe", "33 cm, safe", "33 cm, safe"]

  // One of the umbrellas was kept, and both are spares.
  for number in [3, 4] { plan_by_mouse(tab, :rain, number) }
  expect planned(tab) == [daisy, loaf, umbrella, umbrella, loaf]
  expect forecasts(tab)[2..4] == ["58 cm, safe", "58 cm, safe"]

  // The second crossing is sailed as it was packed.
  plan_by_mouse(tab, :gardens, 3)
  plan_by_mouse(tab, :music, 4)
  expect planned(tab) == [daisy, loaf, daisy, fiddle, loaf]
  sail_plainly(tab)
  expect heading(tab) == "Lost property, 6 of 12" and contents(tab) == [2, 2, 2, 0, 0, 0]

  // There's only room for one of the three spares.
  wait_for_booking(tab)
  expect heading(tab) == "Lost property, 12 of 12"
  expect contents(tab) is [4, 3, 2, 1, 1, 1] | [3, 4, 2, 1, 1, 1] | [3, 3, 2, 1, 1, 2]
}

test "a swamped ferry comes back with what wasn't tossed" {
  set_time_limit(80m)
  tab = open_wide()
  press_keys(tab, "w w w w w w c")
  wait_for(tab, "A paddling dog")
  for _ in 0..3 { tab.click("Toss the warm loaf left") }
  kept = [2, 0, 1, 1, 0, 1]
  for stage in ["Swamped!", "Back for the next lot.", "The booked load is coming aboard."] {
    wait_for(tab, stage)
    expect heading(tab) == "Lost property, 5 of 12" and contents(tab) == kept
  }

  wait_for_booking(tab)
  expect heading(tab) == "Lost property, 12 of 12" and stock(tab) == 12
  for kind, count in contents(tab) { expect count >= kept[kind] }
}

test "once everything has been tossed, the box has just what's newly packed" {
  set_time_limit(80m)
  tab = open_wide()
  sail_plainly(tab)
  for name in [bone, loaf, umbrella] { tab.click("Toss the {name} left") }
  wait(200ms)
  expect heading(tab) == "Lost property, 0 of 12"

  wait_for_booking(tab)
  expect heading(tab) == "Lost property, 8 of 12" and contents(tab) == [1, 3, 1, 0, 2, 1]
}

test "things are kept for the last load of a night, but not for the next night"
    with Night = JoinedLate { across: 147_000 } {
  set_time_limit(80m)
  tab = open_wide()
  sail_plainly(tab)
  wait_for_booking(tab)
  expect ledger(tab) == Counts { aboard: 3000, delivered: 177_000 }
    and contents(tab) == [2, 2, 1, 2, 0, 1]

  sail_plainly(tab)
  wait_for(tab, "Everyone is across")
  expect heading(tab) == "Lost property, 6 of 12"
  tab.click("Begin another night")
  wait(1s)
  expect heading(tab) == "Lost property, 8 of 12" and stock(tab) == 8
}
