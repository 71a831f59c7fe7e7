import test_tabs { BrowserTab, css, open_blank_tab, open_tab, wait }

with test_tabs

test "a browser with no GPU is told so" {
  tab = open_tab("/")
  expect tab.is_visible("This page needs WebGPU.")
}

test "the ferry glows on a dark river" {
  set_time_limit(5m)
  tab = open_blank_tab()
  tab.add_gpu()
  tab.resize(480, 300)
  tab.visit("/")
  wait(50ms)
  (deck, river) = (tab.color_at(css("canvas"), 245, 110), tab.color_at(css("canvas"), 100, 110))
  expect deck.r + deck.g + deck.b > river.r + river.g + river.b > 0
}
