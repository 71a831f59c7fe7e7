// What's in Charon's hand, as picks, orders and sights move it.
import test_tabs { becomes_true, wait }
import ./helpers/opening { open_river, open_wide }
import ./helpers/pressing { item, plan_by_mouse, press_keys }
import ./helpers/reading {
  Counts, advice, bone, contents, daisy, fiddle, first_load, in_hand, ledger, letter, loaf,
  umbrella, wait_for,
}

with test_tabs

test "with the fiddle picked at the jetty, the arrows still toss what the helm names, and all land" {
  set_time_limit(80m)
  tab = open_wide()
  tab.click(item(:music))
  press_keys(tab, "5 c")
  for (name, side, left) in [
    (loaf, "right", 2),
    (bone, "left", 1),
    (letter, "left", 0),
    (loaf, "left", 1),
    (fiddle, "right", 0),
  ] {
    expect becomes_true(20s, () => advice(tab).ends_with("! Toss the {name} off the {side}."))
    expect in_hand(tab) == name
    press_keys(tab, side)
    expect tab.is_visible("{name} ×{left}")
  }

  wait_for(tab, "Back for the next lot.")
  expect ledger(tab) == Counts { queuing: 150_000, delivered: 30_000 }
}

test "the hand goes to the first sight's item when the last extra is aboard, and not at the order" {
  set_time_limit(80m)
  tab = open_wide()
  press_keys(tab, "w w w")
  plan_by_mouse(tab, :dogs, 1)
  tab.click(item(:rain))
  press_keys(tab, "c")
  expect advice(tab).starts_with("Casting off once ")
  while advice(tab).starts_with("Casting off once ") {
    expect in_hand(tab) == umbrella
    wait(200ms)
  }

  expect advice(tab) == "A paddling dog on the left! Toss the chewed bone off the right."
  expect in_hand(tab) == bone

  tab.click(item(:music))
  wait(2s)
  expect in_hand(tab) == fiddle
}

test "whatever was picked at the jetty, and whoever casts off, the loaf is in hand as the ferry leaves" {
  set_time_limit(80m)
  (picks, is_by_habit) = each(("down down down", false), ("up up", true))
  tab = open_river()
  press_keys(tab, picks)
  expect in_hand(tab) == if is_by_habit { fiddle } else { daisy }
  if not is_by_habit { tab.press("c") }
  wait_for(tab, "A paddling dog")
  expect in_hand(tab) == loaf and tab.is_checked("Force of habit") == is_by_habit
}

test "picks and orders that come within one tick move the hand in their own order" {
  set_time_limit(80m)
  (keys, name) = each(("down c", loaf), ("c down", umbrella), ("up 1 down down", umbrella))
  tab = open_river()
  press_keys(tab, keys)
  expect in_hand(tab) == name
}

test "picks go round the box and leave habit on, and it tosses what's planned whatever is in hand" {
  set_time_limit(80m)
  tab = open_wide()
  for name in [umbrella, letter, daisy, fiddle, bone, loaf] {
    tab.press("down")
    expect in_hand(tab) == name
  }

  wait_for(tab, "A paddling dog")
  expect tab.is_visible("Habit has the oar. Toss something, or switch it off, to take over.")
  tab.click(item(:gardens))
  press_keys(tab, "right")
  expect contents(tab) == [2, 3, 1, 1, 0, 1] and tab.is_checked("Force of habit")

  wait(12s)
  expect contents(tab) == [2, 2, 1, 1, 0, 1] and in_hand(tab) == daisy
  expect ledger(tab) == first_load
}
