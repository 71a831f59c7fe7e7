import test_tabs
import ../helpers/opening { open_river }
import ../helpers/pixels { jetty_view, look }

test "Charon stands at the stern in front of the crowd, with his oar out over the river"
    with test_tabs {
  set_time_limit(80m)
  seen = look(open_river(), jetty_view)
  expect seen.brightness(7.1, 33.4) < 25               // The dark of his hood.
  expect seen.glows_around(6.3, 39.8, 1.2).is_empty()  // His cloak.
  expect not seen.glows_around(1, 34, 1.2).is_empty()
  expect seen.is_timber(26, 44.6) and not seen.is_timber(26, 38)
}
