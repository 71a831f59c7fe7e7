import test_tabs { BrowserTab, becomes_true, css, open_tab, wait }
import ./complaints
import ./helpers/opening { open_river }
import ./helpers/pixels { jetty_view, landing_view, look, river_view }
import ./helpers/pressing { hold_at, tab_to_and_press }
import ./helpers/reading { Counts, advice, first_load, in_hand, ledger, stock }
import ./keyboard

with test_tabs

test "a browser with no GPU is told so" {
  tab = open_tab("/")
  expect tab.is_visible("This page needs WebGPU.")
}

test "the first screen has the booked load aboard, the queue behind it, and the sights ahead" {
  set_time_limit(80m)
  tab = open_river()
  expect ledger(tab) == first_load
  expect tab.texts(css(".ledger dt")) == ["Queuing", "Aboard", "Wading", "Delivered"]
  expect tab.texts(css(".trim p, .trim small")) == ["58 cm to spare", "Bilge 0% full"]
  expect tab.texts(css(".lookout b")) == [
    "A paddling dog", "A pair of gossips", "A small shower", "A grand piano", "A baker's basket",
  ]
  expect tab.texts(css(".lookout small"))[..3] == [
    "4,500 will rush to the left",
    "4,000 will rush to the right",
    "4,500 will rush to the right",
  ]

  seen = look(tab, jetty_view)
  expect Set.of(seen.glows_around(0, 0, 20)).size >= 5
  expect seen.main_glow(0, 49, 1.5) == :dogs  // The head of the queue.
  expect seen.main_glow(-46, -12, 4) == :dogs
  expect seen.main_glow(42, -31.5, 4) == :gossip
  expect seen.main_glow(34.5, -46.5, 2) == :rain
  expect seen.main_glow(24, -56.5, 2) == :music
  expect seen.main_glow(-12.5, -61.5, 2) == :bread

  expect seen.is_timber(-31, 0) and seen.is_timber(31, 0)
  expect seen.brightness(0, -53.2) > 200  // The lantern.
  (river, shingle) = (seen.color(-60, 10), seen.color(-40, 56))
  expect river.r < river.g < river.b < 70
  expect shingle.g < shingle.r < shingle.b < 70
}

test "extras come aboard from the queue, and bring the rails down" {
  set_time_limit(80m)
  tab = open_river()
  expect tab.is_disabled("Toss the warm loaf right")
  tab.click("Wave 5,000 more aboard")
  tab.click("Wave 5,000 more aboard")
  wait(4s)
  expect ledger(tab) == Counts { queuing: 140_000, aboard: 40_000 }
  expect not tab.is_checked("Force of habit")
  expect advice(tab).starts_with("10,000 extras.")

  // The freeboard is 445 mm, less a slight lean while the extras find their places.
  expect tab.texts(css(".trim p")) == ["43 cm to spare"]
}

test "the ferry waits for the extras while the helm counts them down, and then leaves by itself" {
  set_time_limit(80m)
  tab = open_river()
  for key in ["w", "w", "w", "w", "w", "w", "c"] { tab.press(key) }
  wait(1s)
  expect advice(tab) == "Casting off once 26,000 more are aboard." and ledger(tab).aboard == 34_000
  expect tab.is_disabled("That's the lot") and tab.is_disabled("Cast off")
  expect tab.is_disabled("Toss the warm loaf right") and not tab.is_checked("Force of habit")

  wait(6s)
  expect advice(tab) == "Casting off once 2,000 more are aboard."
  expect tab.count(css(".is-ahead")) == 5
  expect look(tab, jetty_view).main_glow(42, -31.5, 4) == :gossip

  wait(200ms)
  expect ledger(tab) == Counts { queuing: 120_000, aboard: 60_000 }
    and not tab.is_visible("Cast off")
  expect advice(tab) == "A paddling dog on the left! Toss the warm loaf off the right."
}

test "no order, and no habit, changes a ferry that's waiting for its extras" {
  set_time_limit(80m)
  tab = open_river()
  for key in ["w", "c"] { tab.press(key) }
  wait(200ms)
  tab.click("Force of habit")
  for key in ["w", "c", "right"] { tab.press(key) }
  hold_at(tab, jetty_view, 45, 10)
  tab.pointer_up()
  wait(400ms)
  expect advice(tab).starts_with("Casting off once ") and tab.is_checked("Force of habit")

  wait(2s)
  expect advice(tab).starts_with("A paddling dog")
  expect ledger(tab) == Counts { queuing: 145_000, aboard: 35_000 }
    and tab.is_visible("warm loaf ×3")
}

test "a loaf tossed on the right balances the dog on the left" {
  set_time_limit(80m)
  tab = open_river()
  tab.click("Cast off")
  wait(5s)
  expect advice(tab) == "A paddling dog on the left! Toss the warm loaf off the right."
  expect tab.texts(css("[aria-pressed=true] :is(b, small)")) == ["warm loaf ×3", "5,000 miss bread"]
  hold_at(tab, river_view, 45, -20)
  tab.pointer_up()
  wait(6400ms)
  expect tab.texts(css(".is-alongside b, [aria-pressed=true] b"))
    == ["A paddling dog", "warm loaf ×2"]

  seen = look(tab, river_view)
  expect seen.main_glow(-43, 0, 4) == :dogs and seen.main_glow(-26, 0, 2) == :dogs
  expect seen.main_glow(45, 1, 3) == :bread and seen.main_glow(26, 0, 2) == :bread
  expect seen.main_glow(-39, 35, 3) is none
  expect ledger(tab) == first_load

  wait(6s)
  expect advice(tab) == "A pair of gossips on the right! Toss the chewed bone off the left."
  expect tab.texts(css("[aria-pressed=true] small")) == ["4,500 miss dogs"]
  expect tab.texts(css(".is-passed :is(b, small)")) == ["A paddling dog", "Gone"]
  tab.click("Toss the chewed bone left")
  wait(7800ms)
  next = look(tab, river_view)
  expect next.main_glow(-41, 0, 2) == :dogs and next.main_glow(25, 0, 2) == :gossip
}

// Casts off, tosses these, and checks the advice. Then habit takes over until the dog has passed.
fn pass_the_dog(tab: BrowserTab, tosses: [Text], advised: Str) {
  tab.click("Cast off")
  wait(400ms)
  for toss in tosses { tab.click("Toss the {toss}") }
  wait(400ms)
  expect advice(tab) == advised
  tab.click("Force of habit")
  expect becomes_true(20s, () => advice(tab).starts_with("A pair of gossips"))
}

test "after a slip off the dog's own side, the helm goes on advising, and habit tosses one loaf" {
  set_time_limit(80m)
  tab = open_river()
  pass_the_dog(
    tab,
    ["wet umbrella left"],
    "A paddling dog on the left! Toss the warm loaf off the right.",
  )
  expect tab.is_visible("warm loaf ×2") and stock(tab) == 6

  // The number moves a little with the tick of each toss. With no loaf, it's over 6,000.
  expect 1600 < ledger(tab).wading < 1700
}

test "anything off the far side answers the dog, and habit adds no second counterweight" {
  set_time_limit(80m)
  tab = open_river()
  pass_the_dog(tab, ["wet umbrella right"], "A paddling dog on the left. Keep an eye on the rail.")
  expect tab.is_visible("warm loaf ×3") and stock(tab) == 7
  expect ledger(tab) == first_load and not tab.has_text(css(".helm"), "overboard")
}

test "once a slip has used up the loaves, the helm says so, and habit tosses nothing for the dog" {
  set_time_limit(80m)
  tab = open_river()
  pass_the_dog(
    tab,
    List.filled(3, "warm loaf left"),
    "A paddling dog on the left, and nothing is planned for it!",
  )
  expect tab.is_visible("warm loaf ×0") and stock(tab) == 5
}

test "a dog that goes unanswered tips the ferry, and its admirers wade back to the queue" {
  set_time_limit(80m)
  tab = open_river()
  tab.click("Cast off")
  wait(15s)
  expect tab.has_text(css(".trim p"), "cm under on the left!")
  expect tab.texts(css(".bubble")).any(text => complaints.lines_for(:soaked).has(text))
  expect tab.bounding_boxes(css(".bubble")).all(bubble => 150 < bubble.x < 330)
  expect (tab.attribute(css(".trim g"), "transform") else "").contains("rotate(-")
  expect not tab.is_visible("Bilge 0% full")
  expect ledger(tab).wading > 500 and ledger(tab).aboard + ledger(tab).wading == 30_000
  expect tab.is_visible("{ledger(tab).wading.with_commas()} overboard on this crossing")

  seen = look(tab, river_view)

  // The waders are brighter than any reflection, and are all on the left.
  file = List.filled_by(25, step => seen.color(-35, 43 + F64(step) * 0.4))
  expect file.count(color => color.g > 170) >= 8
  expect seen.main_glow(-35, 48, 1) == :dogs
  expect seen.glows_around(38, 20, 3).is_empty()

  // The right rail has swung inboard as it rose, and the left is under water.
  expect seen.is_timber(29.3, 0) and not seen.is_timber(-33, -8)

  wait(30s)
  expect ledger(tab).queuing > 150_000
  expect ledger(tab).queuing + ledger(tab).aboard + ledger(tab).wading == 180_000
}

test "left alone, the ferry crosses by habit, lands its passengers, and loads again" {
  set_time_limit(80m)
  tab = open_river()
  expect tab.is_visible("Casting off by habit in 18 s")
  wait(110s)
  expect advice(tab).starts_with("The far bank.")

  seen = look(tab, landing_view)
  expect seen.main_glow(-24, -70, 2) == :dogs and seen.main_glow(24, -70, 2) == :music
  grass = seen.color(60, -100)
  expect grass.g > grass.b > grass.r

  wait(8s)
  expect ledger(tab) == Counts { queuing: 150_000, delivered: 30_000 }
  expect advice(tab) == "Back for the next lot."

  // The keys work at any time, but neither order may take effect with the load part aboard.
  wait(4s)
  for key in ["w", "c"] { tab.press(key) }
  wait(1s)
  expect advice(tab) == "The booked load is coming aboard. Mind the gap."
  expect 0 < ledger(tab).aboard < 30_000 and ledger(tab).queuing + ledger(tab).aboard == 150_000
  expect tab.is_visible("The mist is lifting…") and stock(tab) == 3
  expect not tab.is_visible("Cast off")

  wait(5s)
  expect ledger(tab) == Counts { queuing: 120_000, aboard: 30_000, delivered: 30_000 }
  expect tab.is_visible("Drifting ahead on crossing 2") and tab.count(css(".is-ahead")) == 5
  expect stock(tab) == 11

  // Charon has in his hand what was packed for the new first sight.
  tab.click("Cast off")
  wait(1s)
  expect advice(tab).contains("! Toss the {in_hand(tab)} off the ")
}

test "a full ferry that's left to itself is swamped, and comes back dry for another load" {
  set_time_limit(80m)
  tab = open_river()
  for _ in 0..6 { tab.click("Wave 5,000 more aboard") }
  wait(8s)
  expect ledger(tab) == Counts { queuing: 120_000, aboard: 60_000 }
    and tab.is_disabled("That's the lot")

  tab.click("Cast off")
  expect becomes_true(40s, () => tab.is_visible("Bilge 100% full"))
  expect advice(tab) == "Swamped! Everyone is walking home."
  expect tab.texts(css(".trim p")) == ["Awash from end to end"]
  expect tab.is_disabled("Toss the warm loaf right") and tab.count(css(".is-passed")) == 1

  // Waders stream off both sides, and the skull on the prow is dim under the water.
  wait(3s)
  seen = look(tab, river_view)
  expect seen.glows_around(-45, 25, 3).size > 8 and seen.glows_around(45, 25, 3).size > 8
  expect seen.brightness(0.4, -49.3) < 110

  expect becomes_true(5s, () => advice(tab) == "Back for the next lot.")
  expect tab.is_visible("60,000 overboard on this crossing")
  expect ledger(tab).queuing + ledger(tab).wading == 180_000

  expect becomes_true(20s, () => tab.is_visible("Cast off"))
  expect ledger(tab).aboard == 30_000 and ledger(tab).queuing + ledger(tab).wading == 150_000
  expect tab.is_visible("Drifting ahead on crossing 2") and stock(tab) == 12
  expect tab.is_visible("Bilge 0% full") and not tab.has_text(css(".helm"), "overboard")
  afloat = look(tab, jetty_view)
  expect afloat.is_timber(-31, 0) and afloat.is_timber(31, 0)
  expect afloat.brightness(0.4, -49.3) > 130
}

test "after a swamping at the dog, the sights beyond it read as not reached until the next booking" {
  set_time_limit(80m)
  tab = open_river()
  for key in ["w", "w", "w", "w", "w", "w", "c"] { tab.press(key) }
  expect becomes_true(40s, () => advice(tab).starts_with("Swamped!"))
  while tab.is_visible("Drifting ahead on crossing 1") {
    expect tab.texts(css(".lookout small"))
      == ["Gone", "Not reached", "Not reached", "Not reached", "Not reached"]
    wait(200ms)
  }

  expect tab.is_visible("The mist is lifting…") and tab.count(css(".lookout li")) == 0
}

test "the night waits while the GPU is away, and is drawn again when it's back" {
  set_time_limit(80m)
  tab = open_river()
  tab.lose_gpu(missing_for: 30s)
  wait(35s)
  expect ledger(tab) == first_load and tab.is_visible("Cast off")
  expect look(tab, jetty_view).main_glow(0, 49, 1.5) == :dogs
}

test "the spyglass magnifies whoever is under it, for as long as it's held" {
  set_time_limit(80m)
  tab = open_river()
  hold_at(tab, jetty_view, 0, 49)
  wait(3s)
  expect look(tab, jetty_view).main_glow(-15, 49, 5) == :dogs

  tab.pointer_up()
  wait(2s)
  expect look(tab, jetty_view).main_glow(-15, 49, 5) is none
  expect tab.is_checked("Force of habit")
}

test "a key raises the spyglass too, for as long as it's held" {
  set_time_limit(80m)
  tab = open_river()
  tab.key_down("s")
  for _ in 0..3 {
    wait(1s)
    tab.key_repeat("s")
  }

  expect look(tab, jetty_view).has_spyglass_in_middle()

  tab.key_up("s")
  wait(2s)
  expect not look(tab, jetty_view).has_spyglass_in_middle()
  expect tab.is_checked("Force of habit")
}

test "the keys give orders, and nothing moves while the help is open" {
  set_time_limit(80m)
  tab = open_river()
  tab.press("w")
  tab.press("?")
  wait(3s)
  expect tab.is_visible("Standing orders") and ledger(tab).aboard == 30_000
  tab.click("Back to work")
  wait(2s)
  expect ledger(tab).aboard == 35_000

  // A key that's held down tosses only one item.
  for key in ["c", "up"] { tab.press(key) }
  tab.key_down("right")
  tab.key_repeat("right")
  tab.key_up("right")
  wait(1s)
  expect tab.texts(css("[aria-pressed=true] b")) == ["chewed bone ×1"]

  tab.click("Help")
  tab.click("Start a new night")
  wait(1s)
  expect ledger(tab) == first_load and tab.is_visible("Cast off")
}

test "all that a mouse can do, the keyboard can do alone" {
  set_time_limit(80m)
  tab = open_river()
  tab_to_and_press(tab, "Wave 5,000 more aboard")
  expect advice(tab).starts_with("5,000 extras.")
  tab_to_and_press(tab, "Cast off")
  wait(1s)  // The extras are still boarding.
  tab_to_and_press(tab, "Toss the old fiddle left")
  tab.press("down")
  tab.press("left")
  wait(400ms)  // The toss takes the oar at the next tick.
  tab_to_and_press(tab, "Force of habit")
  expect tab.is_checked("Force of habit") and stock(tab) == 6
  expect tab.texts(css("[aria-pressed=true] b")) == ["wet umbrella ×0"]

  // The spyglass costs nothing, even under way.
  wait(3s)
  tab.press("s")
  wait(400ms)
  expect look(tab, river_view).has_spyglass_in_middle() and stock(tab) == 6

  tab_to_and_press(tab, "Help")
  tab_to_and_press(tab, "Start a new night")
  expect ledger(tab) == first_load and tab.is_visible("Cast off")
}

test "in a nearly square window, no part of the dog is drawn under the left panels" {
  set_time_limit(80m)
  tab = open_river()
  tab.resize(1280, 1000)
  _ = look(tab, jetty_view)

  // Its outline is far brighter than its ripples.
  lookout = tab.bounding_box(css(".lookout"))
  for y in 0..600 by 2 {
    expect tab.color_at(css("canvas"), lookout.x + lookout.width, F64(y)).g < 170
  }
}

test "a key that does nothing leaves habit at the oar, and the booked load dry" {
  set_time_limit(80m)
  tab = open_river()
  tab.click("Cast off")
  wait(400ms)
  tab.click("Force of habit")
  tab.press("w")
  wait(12s)
  expect ledger(tab) == first_load and tab.is_checked("Force of habit")
}

test "clicks on a river that's waiting for its GPU don't empty the box when it's back" {
  set_time_limit(80m)
  tab = open_river()
  tab.click("Cast off")
  wait(400ms)
  tab.lose_gpu(missing_for: 5s)
  wait(3s)
  for _ in 0..3 { tab.click("Toss the warm loaf right") }
  wait(5s)
  expect stock(tab) == 8
}

test "no key, button or press is saved up while the GPU is away, at the jetty or under way" {
  set_time_limit(80m)
  tab = open_river()
  if each(false, true) { tab.click("Cast off") }
  wait(400ms)
  tab.lose_gpu(missing_for: 5s)
  wait(3s)
  before = (ledger(tab), advice(tab), stock(tab))

  for command in keyboard.commands.filter(command => command.id != :help) {
    tab.press(command.keys)
  }

  for label in tab.texts(css(".helm button")) { tab.click(label) }
  hold_at(tab, river_view, 45, -20)
  tab.pointer_up()

  wait(5s)
  expect not tab.is_visible("This page needs WebGPU.")
  expect (ledger(tab), advice(tab), stock(tab)) == before
}
