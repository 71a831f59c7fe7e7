// Waving extras aboard, and waiting for them.
import test_tabs { css, wait }
import ./helpers/opening { open_river }
import ./helpers/pixels { jetty_view, look }
import ./helpers/pressing { hold_at, press_keys }
import ./helpers/reading { Counts, advice, ledger, wait_for }

with test_tabs

test "extras come aboard from the queue, and bring the rails down" {
  set_time_limit(80m)
  tab = open_river()
  expect tab.is_disabled("Toss the warm loaf right")
  tab.click("Wave 5,000 more aboard")
  tab.click("Wave 5,000 more aboard")
  wait(4s)
  expect ledger(tab) == Counts { queuing: 140_000, aboard: 40_000 }
  expect not tab.is_checked("Force of habit")
  expect advice(tab).starts_with("10,000 extras.")

  // The freeboard is 445 mm, less a slight lean while the extras find their places.
  expect tab.texts(css(".trim p")) == ["43 cm to spare"]
}

test "a full ferry waits while the helm counts down its extras, leaves by itself, and never passes the dog" {
  set_time_limit(80m)
  tab = open_river()
  press_keys(tab, "w w w w w w c")
  wait(800ms)
  expect advice(tab) == "Casting off once 26,000 more are aboard." and ledger(tab).aboard == 34_000
  expect tab.is_disabled("That's the lot") and tab.is_disabled("Cast off")
  expect tab.is_disabled("Toss the warm loaf right") and not tab.is_checked("Force of habit")

  wait(6s)
  expect advice(tab) == "Casting off once 2,000 more are aboard."
  expect tab.count(css(".is-ahead")) == 5
  expect look(tab, jetty_view).main_glow(42, -31.5, 4) == :gossip

  wait(200ms)
  expect ledger(tab) == Counts { queuing: 120_000, aboard: 60_000 }
    and not tab.is_visible("Cast off")
  expect advice(tab) == "A paddling dog on the left! Toss the warm loaf off the right."

  // The sights beyond the dog read as not reached until the next booking.
  wait_for(tab, "Swamped!", within: 40s)
  while tab.is_visible("Drifting ahead on crossing 1") {
    expect tab.texts(css(".lookout small"))
      == ["Gone", "Not reached", "Not reached", "Not reached", "Not reached"]
    wait(200ms)
  }

  expect tab.is_visible("The mist is lifting…") and tab.count(css(".lookout li")) == 0
}

test "no order, and no habit, changes a ferry that's waiting for its extras" {
  set_time_limit(80m)
  tab = open_river()
  press_keys(tab, "w c")
  tab.click("Force of habit")
  press_keys(tab, "w c right")
  hold_at(tab, jetty_view, 45, 10)
  tab.pointer_up()
  wait(200ms)
  expect advice(tab).starts_with("Casting off once ") and tab.is_checked("Force of habit")

  wait(2s)
  expect advice(tab).starts_with("A paddling dog")
  expect ledger(tab) == Counts { queuing: 145_000, aboard: 35_000 }
    and tab.is_visible("warm loaf ×3")
}
