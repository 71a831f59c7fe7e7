// A browser may take its GPU away for a while.
import test_tabs { css, wait }
import ./helpers/opening { open_river }
import ./helpers/pixels { jetty_view, look, river_view }
import ./helpers/pressing { hold_at }
import ./helpers/reading { advice, first_load, in_hand, ledger, stock, umbrella }
import ./keyboard

with test_tabs

test "the night waits while the GPU is away, and is drawn again when it's back" {
  set_time_limit(80m)
  tab = open_river()
  tab.lose_gpu(missing_for: 30s)
  wait(1s)

  // A pick isn't an order, so it shows at once, and lasts.
  tab.press("down")
  expect in_hand(tab) == umbrella
  wait(34s)
  expect in_hand(tab) == umbrella
  expect ledger(tab) == first_load and tab.is_visible("Cast off")
  expect look(tab, jetty_view).main_glow(0, 49, 1.5) == :dogs
}

test "no key, button or press is saved up while the GPU is away, at the jetty or under way" {
  set_time_limit(80m)
  tab = open_river()
  is_under_way = each(false, true)
  if is_under_way { tab.click("Cast off") }
  wait(400ms)
  tab.lose_gpu(missing_for: 5s)
  wait(3s)
  before = (ledger(tab), advice(tab), stock(tab))

  for command in keyboard.commands.filter(command => command.id != :help) {
    tab.press(command.keys)
  }

  for label in tab.texts(css(".helm button")) { tab.click(label) }
  for _ in 0..3 {
    if is_under_way { tab.click("Toss the warm loaf right") }
  }

  hold_at(tab, river_view, 45, -20)
  tab.pointer_up()

  wait(5s)
  expect not tab.is_visible("This page needs WebGPU.")
  expect (ledger(tab), advice(tab), stock(tab)) == before and stock(tab) == 8
}
