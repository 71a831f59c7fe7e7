import test_tabs { wait }
import ../helpers/opening { open_river }
import ../helpers/pixels { jetty_view, look }
import ../helpers/pressing { hold_at }

with test_tabs

test "the spyglass magnifies whoever is under it, for as long as the pointer or its key is held" {
  set_time_limit(80m)
  tab = open_river()
  hold_at(tab, jetty_view, 0, 49)
  wait(3s)
  expect look(tab, jetty_view).main_glow(-15, 49, 5) == :dogs

  tab.pointer_up()
  wait(2s)
  expect look(tab, jetty_view).main_glow(-15, 49, 5) is none
  expect tab.is_checked("Force of habit")

  tab.key_down("s")
  for _ in 0..3 {
    wait(1s)
    tab.key_repeat("s")
  }

  expect look(tab, jetty_view).has_spyglass_in_middle()

  tab.key_up("s")
  wait(2s)
  expect not look(tab, jetty_view).has_spyglass_in_middle()
  expect tab.is_checked("Force of habit")
}
