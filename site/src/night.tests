import test_tabs { becomes_true, css, wait }
import ./helpers/opening { open_river }
import ./helpers/pixels { dawn_view, jetty_view, look }
import ./helpers/pressing { press_keys }
import ./helpers/reading { Counts, advice, figures, first_load, ledger, next_wave, stock }

pub data JoinedLate { across: HeadStart }

pub JoinedLate is Night {
  fn already_across(self) -> HeadStart { @across }
}

test "the last extras are offered by their number"
    with test_tabs, Night = JoinedLate { across: 149_300 } {
  set_time_limit(80m)
  tab = open_river()
  expect advice(tab).contains("There's room for 700 more,")
  tab.click("Wave 700 more aboard")
  wait(1s)
  expect ledger(tab) == Counts { aboard: 30_700, delivered: 149_300 }
    and tab.is_disabled("That's the lot")

  tab.press("w")
  wait(1s)
  expect advice(tab).starts_with("700 extras.")
}

test "the ferry waits for the last of the queue, and no longer"
    with test_tabs, Night = JoinedLate { across: 147_000 } {
  set_time_limit(80m)
  tab = open_river()
  press_keys(tab, "w c")
  wait(800ms)
  expect ledger(tab) == Counts { aboard: 33_000, delivered: 147_000 }
    and not tab.is_visible("Cast off")
  expect tab.count(css(".is-coming")) == 1
}

test "the last wave adds to each crowd just what the box showed"
    with test_tabs, Night = JoinedLate { across: 147_000 } {
  set_time_limit(80m)
  tab = open_river()
  (before, shown) = (figures(tab.texts(css(".item small"))), figures(next_wave(tab)))
  expect shown.size == 6 and shown.sum() == 3000

  tab.press("w")
  for delay in [200ms, 1s] {
    wait(delay)
    expect figures(tab.texts(css(".item small"))) == List.filled_by(6, i => before[i] + shown[i])
    expect next_wave(tab).is_empty()
  }

  expect ledger(tab).aboard == 33_000
}

test "dawn comes when the last shade has landed, and waits for Charon to begin another night"
    with test_tabs, Night = JoinedLate { across: 179_400 } {
  set_time_limit(80m)
  tab = open_river()
  expect advice(tab) == "That's the last of the queue, and the box holds enough for them."
  expect tab.is_disabled("That's the lot") and tab.count(css(".is-ahead")) == 2
  expect not tab.is_visible("Begin another night")

  tab.click("Cast off")
  expect becomes_true(1m, () => tab.is_visible("Begin another night"))
  expect ledger(tab) == Counts { delivered: 180_000 }
  expect advice(tab)
    == "Everyone is across, in 1 crossing and with 0 soakings. Hades very nearly smiles."

  // Habit would have moved on by now.
  wait(26s)
  expect ledger(tab) == Counts { delivered: 180_000 }
  seen = look(tab, dawn_view)
  expect seen.glows_around(0, 0, 20).is_empty()
  expect seen.main_glow(-50, -85, 4) == :dogs and seen.main_glow(50, -85, 4) == :music

  tab.click("Begin another night")
  wait(1s)
  expect ledger(tab) == first_load and stock(tab) == 8
  expect tab.is_visible("Cast off") and not tab.is_checked("Force of habit")
  loaded = look(tab, jetty_view)
  expect Set.of([10.0, 14, 17, 20].flat_map(reach => loaded.glows_around(0, 0, reach))).size == 6
}

test "left alone at dawn, habit counts down to another night"
    with test_tabs, Night = JoinedLate { across: 179_999 } {
  set_time_limit(80m)
  tab = open_river()
  expect becomes_true(80s, () => tab.is_visible("Another night falls in 25 s"))
  wait(24s)
  expect tab.is_visible("Another night falls in 1 s") and ledger(tab).delivered == 180_000

  wait(1400ms)
  expect ledger(tab) == first_load
  expect tab.is_visible("Casting off by habit in 18 s") and tab.is_checked("Force of habit")
}
