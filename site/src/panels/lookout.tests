import test_tabs { BrowserTab, becomes_true, css, wait }
import ../helpers/opening { open_river }
import ../helpers/pressing { item, plan_by_mouse, press_keys, sight, tab_to_and_press }
import ../helpers/reading {
  Counts, advice, bone, contents, daisy, fiddle, forecasts, in_hand, ledger, letter, loaf,
  next_wave, planned, stock, umbrella, wait_for,
}

with test_tabs

const nothing = "Nothing planned"

test "the forecasts count 15,000 extras before they're aboard, and one swap makes the plan safe" {
  set_time_limit(80m)
  tab = open_river()
  expect planned(tab) == [loaf, bone, letter, loaf, fiddle]
  expect forecasts(tab)
    == ["45 cm, safe", "45 cm, safe", "45 cm, safe", "33 cm, safe", "33 cm, safe"]
  expect next_wave(tab) == ["+1,500", "+500", "+1,000", "+0", "+1,000", "+1,000"]

  press_keys(tab, "w w w")
  expect ledger(tab).aboard < 32_000
  expect tab.texts(css(".lookout small"))[0] == "8,000 will rush to the left"
  expect tab.is_visible("8,000 miss dogs")
  expect forecasts(tab)
    == ["37 cm, safe", "50 cm under, wet", "63 cm under, wet", "25 cm, safe", "25 cm, safe"]
  expect advice(tab) == "15,000 extras. The plan looks wet."
  expect next_wave(tab) == ["+500", "+1,000", "+500", "+1,000", "+1,000", "+1,000"]

  press_keys(tab, "down down 2")
  expect_safe_swap(tab)
}

fn expect_safe_swap(tab: BrowserTab) {
  expect planned(tab) == [loaf, letter, bone, loaf, fiddle] and in_hand(tab) == loaf
  expect forecasts(tab)[1..3] == ["37 cm, safe", "25 cm, safe"]
  expect advice(tab) == "15,000 extras. The plan looks safe."
}

test "the same can be done by touch on a phone, and habit then lands them all" {
  set_time_limit(80m)
  tab = open_river(by_touch: true)
  tab.resize(390, 800)
  for _ in 0..3 { tab.tap("Wave 5,000 more aboard") }
  tab.tap(item(:gossip))
  tab.tap(sight(2))
  wait(200ms)
  expect_safe_swap(tab)

  tab.tap("Cast off")
  wait(200ms)
  tab.tap("Force of habit")
  for turn, (name, left) in [(loaf, 2), (letter, 0), (bone, 1), (loaf, 1), (fiddle, 0)] {
    expect becomes_true(20s, () => advice(tab).contains("! Toss the {name} off the "))
    expect in_hand(tab) == name
    expect becomes_true(20s, () => stock(tab) == 7 - turn)
    expect tab.is_visible("{name} ×{left}") and planned(tab).size == 4 - turn
  }

  wait_for(tab, "Back for the next lot.", within: 1m)
  expect advice(tab) == "Back for the next lot."
  expect ledger(tab) == Counts { queuing: 135_000, delivered: 45_000 }
  expect contents(tab) == [1, 1, 1, 0, 0, 0]
}

test "the plan can be changed while the extras board, and the ferry still leaves by itself" {
  set_time_limit(80m)
  tab = open_river()
  press_keys(tab, "w w w w w")
  expect tab.is_visible(
    "Pick an item, and press a sight to plan it. Each + is what the next wave would add."
  )

  press_keys(tab, "w")
  expect tab.is_visible(
    "Under way, click the river to toss what you've picked. Press the crowd for a closer look."
  )

  expect forecasts(tab)
    == ["4 cm, close", "46 cm under, wet", "21 cm under, wet", "16 cm, close", "16 cm, close"]
  expect next_wave(tab).is_empty()

  press_keys(tab, "c")
  for turn, longing in [Longing.dogs, Longing.gossip, Longing.rain] {
    plan_by_mouse(tab, longing, turn + 1)
  }

  expect forecasts(tab) == List.filled(5, "16 cm, close")
  expect advice(tab).starts_with("Casting off once ")

  expect becomes_true(10s, () => not tab.is_visible("Cast off"))
  expect advice(tab) == "A paddling dog on the left! Toss the chewed bone off the right."
  expect ledger(tab) == Counts { queuing: 120_000, aboard: 60_000 }
}

test "only a real change to the plan switches habit off, or moves Charon's hand" {
  set_time_limit(80m)
  tab = open_river()
  plan_by_mouse(tab, :gardens, 1)
  expect in_hand(tab) == daisy
  plan_by_mouse(tab, :bread, 1)
  expect planned(tab) == [loaf, bone, letter, loaf, fiddle] and tab.is_checked("Force of habit")

  plan_by_mouse(tab, :bread, 2)
  expect not tab.is_checked("Force of habit")
  plan_by_mouse(tab, :bread, 3)
  expect planned(tab) == [loaf, loaf, loaf, letter, fiddle] and forecasts(tab)[3] == "8 cm, close"

  // A sight can be reached by the Tab key too.
  tab.press("up")
  tab_to_and_press(tab, sight(1))
  expect planned(tab) == [bone, loaf, loaf, letter, fiddle] and in_hand(tab) == bone
}

test "an answered sight has no plan, and one whose item was tossed can be given another" {
  set_time_limit(80m)
  tab = open_river()
  press_keys(tab, "c")
  tab.click("Toss the old fiddle right")
  wait(200ms)
  press_keys(tab, "1")
  expect planned(tab) == [bone, letter, loaf, nothing] and tab.is_disabled(sight(1))
  expect forecasts(tab) == ["45 cm, safe", "45 cm, safe", "33 cm, safe", "67 cm under, wet"]

  tab.click(item(:bread))
  press_keys(tab, "5")
  expect planned(tab) == [bone, letter, loaf, loaf] and forecasts(tab)[3] == "58 cm, safe"
  expect in_hand(tab) == bone
}

test "loaves tossed off the dog's own side leave no telling, and go from the last sight first" {
  set_time_limit(80m)
  tab = open_river()
  press_keys(tab, "c")
  for (dog, piano) in [(loaf, loaf), (loaf, nothing), (nothing, nothing)] {
    press_keys(tab, "left")
    expect planned(tab) == [dog, bone, letter, piano, fiddle] and forecasts(tab)[0] == "No telling"
  }

  expect advice(tab) == "A paddling dog on the left, and nothing is planned for it!"

  // With nothing planned for the next sight, the hand stays where it is.
  plan_by_mouse(tab, :rain, 4)
  expect planned(tab)[3] == umbrella and in_hand(tab) == umbrella
}
