import ./census

fn centimetres(ferry: Ferry) -> List<Int?> {
  forecasts(ferry).map(forecast => if forecast is some(:rail(left, _)) { some(left) } else { none })
}

// With 50,400 aboard, a level deck has 300 mm.
test "the verdict turns at 25 cm and at 0, and only a whole four shades count" {
  (load, bread, expected) = each(
    (50_400, 5203, Forecast.rail(25, :safe)),
    (50_400, 5204, Forecast.rail(24, :close)),
    (50_400, 4796, Forecast.rail(24, :close)),
    (50_400, 6203, Forecast.rail(0, :close)),
    (50_400, 6204, Forecast.rail(-1, :wet)),
    (60_000, 4000, Forecast.rail(-9, :wet)),
  )
  expect rail_left([5000, bread, 25_000, load - 30_000 - bread, 0, 0], 0, :dogs, :bread) == expected
}

test "a crowd's own item leaves the deck level, and with nothing planned the whole crowd counts" {
  crowds: List<Size> = [5000, 25_000, 0, 0, 0, 0]
  expect rail_left(crowds, 0, :dogs, :dogs) == :rail(58, :safe)
  expect rail_left(crowds, 0, :dogs, none) == :rail(-67, :wet)
  expect rail_left(crowds, 0, :rain, none) == :rail(58, :safe)
}

test "with extras aboard, a crowd that could lurch further than the rail is no better than close" {
  expect rail_left([13_500, 18_450, 18_450, 0, 0, 0], 0, :dogs, :dogs) == :rail(30, :safe)
  expect rail_left([13_501, 18_450, 18_449, 0, 0, 0], 0, :dogs, :dogs) == :rail(30, :close)
  expect rail_left([13_500, 13_501, 23_399, 0, 0, 0], 0, :dogs, :bread) == :rail(30, :close)
  expect rail_left([30_000, 0, 0, 0, 0, 0], 0, :dogs, :dogs) == :rail(58, :safe)
}

test "the forecasts count the extras as soon as they're waved on, and follow the plan" {
  var ferry = Ferry(265)
  expect centimetres(ferry) == [45, 45, 45, 33, 33] and worst(forecasts(ferry)) == :safe
  ferry.wave_aboard(15_000)
  expect centimetres(ferry) == [37, -50, -63, 25, 25] and worst(forecasts(ferry)) == :wet
  expect ferry.change_plan(1, :gossip)
  expect centimetres(ferry) == [37, 37, 25, 25, 25] and worst(forecasts(ferry)) == :safe
  ferry.wave_aboard(15_000)
  for turn, item in [Longing.dogs, Longing.gossip, Longing.rain] {
    _ = ferry.change_plan(turn, item)
  }

  expect centimetres(ferry) == [16, 16, 16, 16, 16] and worst(forecasts(ferry)) == :close
}

test "a slip leaves no telling for that sight alone, and an answer ends its forecast" {
  var ferry = Ferry(265)
  ferry.cast_off()
  expect ferry.toss_off(:rain, :left)
  expect forecasts(ferry)[..2] == [Forecast.no_telling, Forecast.rail(45, :safe)]
  expect ferry.change_plan(0, :dogs) and forecasts(ferry)[0] == Forecast.no_telling
  expect ferry.toss_off(:dogs, :right) and forecasts(ferry)[0] is none
}

test "under way, the forecasts allow for the bilge, and count only those who are still aboard" {
  set_time_limit(2m)
  var ferry = Ferry(265)
  ferry.cast_off()
  while ferry.is_open(ferry.sights[0]) { ferry.step() }
  expect ferry.bilge > 5000 and ferry.spilled > 2000

  // The gossips have the bone, and it's mostly dog lovers who have gone.
  aboard = ferry.census.aboard
  difference = census.headcount(aboard, :gossip) - census.headcount(aboard, :dogs)
  level = 1000 - aboard.size / 72 - ferry.bilge / 100
  expect difference > 1000
  expect centimetres(ferry)[..2] == [none, (level - difference / 4).floor_div(10)]
}
