import ./rules/deck { metre }
import ./rules/habit

// Each crossing has so many extras, answers so many sights, and ends so many metres out. The first
// five end in a swamping: at a sight, between two, as one comes in range, midway, and after the
// last.
test "however a crossing ends, a sight is gone just when it has been in range, and is out of view" {
  set_time_limit(20m)
  (extras, answers, ending) = each(
    (25_000, 0, 99),
    (20_500, 0, 127),
    (20_000, 0, 167),
    (20_000, 1, 327),
    (15_000, 4, 584),
    (0, 5, 650),
  )

  var ferry = Ferry(265), seen = Set<Longing>(), farthest = 0
  ferry.wave_aboard(extras)
  ferry.cast_off()
  while ferry.phase != :boarding {
    if ferry.tossed.size < answers { habit.answer_sight(edit ferry) }
    ferry.step()
    farthest = max(farthest, ferry.distance)
    for sighting in Report.of(ferry).sights {
      sight = sighting.sight
      is_near = (sight.distance - ferry.distance).abs() <= 44 * metre
      if is_near { seen.add(sight.longing) }
      is_in_view = is_near and ferry.phase == :sailing
      expect (sighting.progress == :passed) == (seen.has(sight.longing) and not is_in_view)
      is_over = ferry.phase is not :last_call | :sailing
      expect (sighting.progress == :unreached) == (is_over and not seen.has(sight.longing))
    }
  }

  expect farthest / metre == ending
}
