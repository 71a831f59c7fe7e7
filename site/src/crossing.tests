// What the page shows of a crossing, whether it goes well or badly.
import test_tabs { BrowserTab, becomes_true, css, wait }
import ./complaints
import ./helpers/opening { open_river }
import ./helpers/pixels { jetty_view, landing_view, look, river_view }
import ./helpers/pressing { hold_at, press_keys }
import ./helpers/reading { Counts, advice, first_load, in_hand, ledger, stock, wait_for }

with test_tabs

test "a loaf tossed on the right balances the dog on the left" {
  set_time_limit(80m)
  tab = open_river()
  tab.click("Cast off")
  wait(5s)
  expect advice(tab) == "A paddling dog on the left! Toss the warm loaf off the right."
  expect tab.texts(css("[aria-pressed=true] :is(b, small)")) == ["warm loaf ×3", "5,000 miss bread"]
  hold_at(tab, river_view, 45, -20)
  tab.pointer_up()
  wait(6400ms)
  expect tab.texts(css(".is-alongside b, [aria-pressed=true] b"))
    == ["A paddling dog", "warm loaf ×2"]

  seen = look(tab, river_view)
  expect seen.main_glow(-43, 0, 4) == :dogs and seen.main_glow(-26, 0, 2) == :dogs
  expect seen.main_glow(45, 1, 3) == :bread and seen.main_glow(26, 0, 2) == :bread
  expect seen.main_glow(-39, 35, 3) is none
  expect ledger(tab) == first_load

  wait(6s)
  expect advice(tab) == "A pair of gossips on the right! Toss the chewed bone off the left."
  expect tab.texts(css("[aria-pressed=true] small")) == ["4,500 miss dogs"]
  expect tab.texts(css(".is-passed :is(b, small)")) == ["A paddling dog", "Gone"]
  tab.click("Toss the chewed bone left")
  wait(7800ms)
  next = look(tab, river_view)
  expect next.main_glow(-41, 0, 2) == :dogs and next.main_glow(25, 0, 2) == :gossip
}

// Casts off, tosses these, and checks the advice. Then habit takes over until the dog has passed.
fn pass_the_dog(tab: BrowserTab, tosses: [Text], advised: Str) {
  tab.click("Cast off")
  wait(400ms)
  for toss in tosses { tab.click("Toss the {toss}") }
  wait(400ms)
  expect advice(tab) == advised
  tab.click("Force of habit")
  wait_for(tab, "A pair of gossips", within: 20s)
}

test "after a slip off the dog's own side, the helm goes on advising, and habit tosses one loaf" {
  set_time_limit(80m)
  tab = open_river()
  pass_the_dog(
    tab,
    ["wet umbrella left"],
    "A paddling dog on the left! Toss the warm loaf off the right.",
  )
  expect tab.is_visible("warm loaf ×2") and stock(tab) == 6

  // The number moves a little with the tick of each toss. With no loaf, it's over 6,000.
  expect 1600 < ledger(tab).wading < 1700
}

test "anything off the far side answers the dog, and habit adds no second counterweight" {
  set_time_limit(80m)
  tab = open_river()
  pass_the_dog(tab, ["wet umbrella right"], "A paddling dog on the left. Keep an eye on the rail.")
  expect tab.is_visible("warm loaf ×3") and stock(tab) == 7
  expect ledger(tab) == first_load and not tab.has_text(css(".helm"), "overboard")
}

test "once a slip has used up the loaves, the helm says so, and habit tosses nothing for the dog" {
  set_time_limit(80m)
  tab = open_river()
  pass_the_dog(
    tab,
    List.filled(3, "warm loaf left"),
    "A paddling dog on the left, and nothing is planned for it!",
  )
  expect tab.is_visible("warm loaf ×0") and stock(tab) == 5
}

test "a dog that goes unanswered tips the ferry, and its admirers wade back to the queue" {
  set_time_limit(80m)
  tab = open_river()
  tab.click("Cast off")
  wait(15s)
  expect tab.has_text(css(".trim p"), "cm under on the left!")
  expect tab.texts(css(".bubble")).any(text => complaints.lines_for(:soaked).has(text))
  expect tab.bounding_boxes(css(".bubble")).all(bubble => 150 < bubble.x < 330)
  expect (tab.attribute(css(".trim g"), "transform") else "").contains("rotate(-")
  expect not tab.is_visible("Bilge 0% full")
  expect ledger(tab).wading > 500 and ledger(tab).aboard + ledger(tab).wading == 30_000
  expect tab.is_visible("{ledger(tab).wading.with_commas()} overboard on this crossing")

  seen = look(tab, river_view)

  // The waders are brighter than any reflection, and are all on the left.
  file = List.filled_by(25, step => seen.color(-35, 43 + F64(step) * 0.4))
  expect file.count(color => color.g > 170) >= 8
  expect seen.main_glow(-35, 48, 1) == :dogs
  expect seen.glows_around(38, 20, 3).is_empty()

  // The right rail has swung inboard as it rose, and the left is under water.
  expect seen.is_timber(29.3, 0) and not seen.is_timber(-33, -8)

  wait(30s)
  expect ledger(tab).queuing > 150_000
  expect ledger(tab).queuing + ledger(tab).aboard + ledger(tab).wading == 180_000
}

test "left alone, the ferry crosses by habit, lands its passengers, and loads again" {
  set_time_limit(80m)
  tab = open_river()
  expect tab.is_visible("Casting off by habit in 18 s")
  wait(110s)
  expect advice(tab).starts_with("The far bank.")

  seen = look(tab, landing_view)
  expect seen.main_glow(-24, -70, 2) == :dogs and seen.main_glow(24, -70, 2) == :music
  grass = seen.color(60, -100)
  expect grass.g > grass.b > grass.r

  wait(8s)
  expect ledger(tab) == Counts { queuing: 150_000, delivered: 30_000 }
  expect advice(tab) == "Back for the next lot."

  // The keys work at any time, but neither order may take effect with the load part aboard.
  wait(4s)
  press_keys(tab, "w c")
  wait(800ms)
  expect advice(tab) == "The booked load is coming aboard. Mind the gap."
  expect 0 < ledger(tab).aboard < 30_000 and ledger(tab).queuing + ledger(tab).aboard == 150_000
  expect tab.is_visible("The mist is lifting…") and stock(tab) == 3
  expect not tab.is_visible("Cast off")

  wait(5s)
  expect ledger(tab) == Counts { queuing: 120_000, aboard: 30_000, delivered: 30_000 }
  expect tab.is_visible("Drifting ahead on crossing 2") and tab.count(css(".is-ahead")) == 5
  expect stock(tab) == 11

  // Charon has in his hand what was packed for the new first sight.
  tab.click("Cast off")
  wait(1s)
  expect advice(tab).contains("! Toss the {in_hand(tab)} off the ")
}

test "a full ferry that's left to itself is swamped, and comes back dry for another load" {
  set_time_limit(80m)
  tab = open_river()
  for _ in 0..6 { tab.click("Wave 5,000 more aboard") }
  wait(8s)
  expect ledger(tab) == Counts { queuing: 120_000, aboard: 60_000 }
    and tab.is_disabled("That's the lot")

  tab.click("Cast off")
  expect becomes_true(40s, () => tab.is_visible("Bilge 100% full"))
  expect advice(tab) == "Swamped! Everyone is walking home."
  expect tab.texts(css(".trim p")) == ["Awash from end to end"]
  expect tab.is_disabled("Toss the warm loaf right") and tab.count(css(".is-passed")) == 1

  // Waders stream off both sides, and the skull on the prow is dim under the water.
  wait(3s)
  seen = look(tab, river_view)
  expect seen.glows_around(-45, 25, 3).size > 8 and seen.glows_around(45, 25, 3).size > 8
  expect seen.brightness(0.4, -49.3) < 110

  wait_for(tab, "Back for the next lot.", within: 5s)
  expect advice(tab) == "Back for the next lot."
  expect tab.is_visible("60,000 overboard on this crossing")
  expect ledger(tab).queuing + ledger(tab).wading == 180_000

  expect becomes_true(20s, () => tab.is_visible("Cast off"))
  expect ledger(tab).aboard == 30_000 and ledger(tab).queuing + ledger(tab).wading == 150_000
  expect tab.is_visible("Drifting ahead on crossing 2") and stock(tab) == 12
  expect tab.is_visible("Bilge 0% full") and not tab.has_text(css(".helm"), "overboard")
  afloat = look(tab, jetty_view)
  expect afloat.is_timber(-31, 0) and afloat.is_timber(31, 0)
  expect afloat.brightness(0.4, -49.3) > 130
}
