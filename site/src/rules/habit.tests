import ./deck { metre }
import ./longings { population }

test "left to habit, Charon has every shade across by dawn, though some of them get wet" {
  set_time_limit(20m)
  var ferry = Ferry(265), habit = Habit(), extras = List<Int>()
  var loads = List<Int>(), spills = List<Int>()
  while ferry.phase != :dawn {
    was = ferry.phase
    _ = habit.act(edit ferry)
    if was == :ready and ferry.phase == :sailing {
      loads.push(ferry.census.aboard.size)
      extras.push(ferry.census.aboard.size - ferry.booked)
    }

    ferry.step()
    if was == :sailing and ferry.phase != :sailing { spills.push(ferry.spilled) }
    expect ferry.invited > ferry.booked or ferry.spilled == 0
  }

  expect extras[..4] == [0, 10_000, 20_000, 30_000]
  expect loads == [30_000, 40_000, 50_000, 60_000, 4940] and spills == [0, 0, 3556, 1384, 0]
  expect (ferry.crossing, ferry.soakings) == (5, 4940)
  expect ferry.census.delivered.sorted() == List.filled_by(population, ticket => u32(ticket))
}

test "with no extras, and each item tossed when habit would, the night is six dry crossings" {
  set_time_limit(20m)
  var ferry = Ferry(265)
  while ferry.phase != :dawn {
    ferry.cast_off()
    answer_sight(edit ferry)
    ferry.step()
  }

  expect (ferry.crossing, ferry.soakings) == (6, 0)
}

test "habit at the end of its count waits for the extras it waves on, but adds none to Charon's" {
  set_time_limit(5m)
  var ferry = Ferry(265), habit = Habit()
  ferry.cast_off()
  while ferry.phase != :ready {
    answer_sight(edit ferry)
    ferry.step()
  }

  // He has only just time left to wave them on.
  habit.ticks_waited = seconds_at_jetty * ticks_per_second
  (has_cast_off, load) = each((false, 40_000), (true, 35_000))
  ferry.wave_aboard(5000)
  if has_cast_off { ferry.cast_off() }
  while ferry.phase != :sailing {
    _ = habit.act(edit ferry)
    ferry.step()
  }

  expect ferry.census.aboard.size == load
}

// The dog is on the left, 80 metres out, and the box has three loaves for it.
test "after a slip, habit tosses the loaf at its usual time, or at once if that has passed" {
  set_time_limit(2m)
  (taken_over_at, tossed_at) = each((0, 35_600), (60 * metre, 60 * metre))
  var ferry = Ferry(265), habit = Habit()
  ferry.cast_off()
  expect ferry.toss_off(:rain, :left)
  while ferry.distance < tossed_at {
    if ferry.distance >= taken_over_at { _ = habit.act(edit ferry) }
    ferry.step()
  }

  expect ferry.tossed.size == 1
  for _ in 0..3 {
    _ = habit.act(edit ferry)
    expect ferry.tossed[1..].map(toss => (toss.longing, Side.of(toss.x))) == [(:bread, :right)]
    ferry.step()
  }
}

test "habit has answered each sight by the time it's level with the bow, and no more than a tick sooner" {
  set_time_limit(2m)
  var ferry = Ferry(265), habit = Habit()
  ferry.cast_off()
  while ferry.phase == :sailing {
    _ = habit.act(edit ferry)
    ferry.step()
    for sight in ferry.sights {
      expect ferry.has_answered(sight) == (sight.distance - ferry.distance <= 44 * metre)
    }
  }
}

test "habit tosses what's planned, and nothing for a sight that has lost its item" {
  set_time_limit(2m)
  var ferry = Ferry(265), habit = Habit()
  expect ferry.change_plan(0, :rain)
  ferry.cast_off()
  expect ferry.toss_off(:music, :right)

  // That answered the dog and freed the umbrella, but the basket's fiddle is gone.
  expect ferry.change_plan(1, :rain)
  while ferry.phase == :sailing {
    _ = habit.act(edit ferry)
    ferry.step()
  }

  expect ferry.tossed.map(toss => toss.longing) == [:music, :rain, :gossip, :bread]
  expect ferry.farthest > ferry.sights[4].distance
}
