import test_tabs { css, open_tab, wait }
import ./watching { ledger, look, moored, open_river }

with test_tabs

test "a browser with no GPU is told so" {
  tab = open_tab("/")
  expect tab.is_visible("This page needs WebGPU.")
}

test "the first screen has the booked load aboard, the queue behind it, and the sights ahead" {
  set_time_limit(5m)
  tab = open_river()
  expect ledger(tab) == ["150,000", "30,000", "0", "0"]
  expect tab.texts(css(".ledger dt")) == ["Queuing", "Aboard", "Wading", "Delivered"]
  expect tab.texts(css(".trim p, .trim small")) == ["58 cm to spare", "Bilge 0% full"]
  expect tab.texts(css(".lookout b")) == [
    "A paddling dog", "A pair of gossips", "A small shower", "A grand piano", "A baker's basket",
  ]
  expect tab.texts(css(".lookout small"))[..3]
    == ["4,500 rush to the left", "4,000 rush to the right", "4,500 rush to the right"]

  seen = look(tab, moored)
  expect Set.of(seen.glows_around(0, 0, 20)).size >= 5
  expect seen.main_glow(0, 49, 1.5) == :dogs  // The head of the queue.
  expect seen.main_glow(-59, -43, 4) == :dogs
  expect seen.main_glow(45, -49, 4) == :gossip
  expect seen.main_glow(33, -57, 2) == :rain
  expect seen.main_glow(22, -60, 2) == :music
  expect seen.main_glow(-14, -63, 2) == :bread

  expect seen.is_timber(-31, 0) and seen.is_timber(31, 0)
  expect seen.brightness(0, -53.2) > 200  // The lantern.
  (river, shingle) = (seen.color(-60, 10), seen.color(-40, 56))
  expect river.r < river.g < river.b < 70
  expect shingle.g < shingle.r < shingle.b < 70
}
