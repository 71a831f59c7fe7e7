import test_tabs { css, open_tab }
import ./helpers/opening { open_river }
import ./helpers/pixels { jetty_view, look }
import ./helpers/reading { first_load, ledger }

with test_tabs

test "a browser with no GPU is told so" {
  tab = open_tab("/")
  expect tab.is_visible("This page needs WebGPU.")
}

test "the first screen has the booked load aboard, the queue behind it, and the sights ahead" {
  set_time_limit(80m)
  tab = open_river()
  expect ledger(tab) == first_load
  expect tab.texts(css(".ledger dt")) == ["Queuing", "Aboard", "Wading", "Delivered"]
  expect tab.texts(css(".trim p, .trim small")) == ["58 cm to spare", "Bilge 0% full"]
  expect tab.texts(css(".lookout b")) == [
    "A paddling dog", "A pair of gossips", "A small shower", "A grand piano", "A baker's basket",
  ]
  expect tab.texts(css(".lookout small"))[..3] == [
    "4,500 will rush to the left",
    "4,000 will rush to the right",
    "4,500 will rush to the right",
  ]

  seen = look(tab, jetty_view)
  expect Set.of(seen.glows_around(0, 0, 20)).size >= 5
  expect seen.main_glow(0, 49, 1.5) == :dogs  // The head of the queue.
  expect seen.main_glow(-46, -12, 4) == :dogs
  expect seen.main_glow(42, -31.5, 4) == :gossip
  expect seen.main_glow(34.5, -46.5, 2) == :rain
  expect seen.main_glow(24, -56.5, 2) == :music
  expect seen.main_glow(-12.5, -61.5, 2) == :bread

  expect seen.is_timber(-31, 0) and seen.is_timber(31, 0)
  expect seen.brightness(0, -53.2) > 200  // The lantern.
  (river, shingle) = (seen.color(-60, 10), seen.color(-40, 56))
  expect river.r < river.g < river.b < 70
  expect shingle.g < shingle.r < shingle.b < 70
}
