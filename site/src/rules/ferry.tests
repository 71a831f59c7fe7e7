import ./forecast { Forecast, forecasts, worst }
import ./habit

fn Ferry.run_while(edit self, phase: Phase) {
  while @phase == phase { @step() }
}

fn sailing_ferry(seed: u32, extras: Size) -> Ferry {
  var ferry = Ferry(seed)
  ferry.wave_aboard(extras)
  while ferry.census.aboard.size < ferry.invited { ferry.step() }
  ferry.cast_off()
  ferry
}

test "there's room for thirty thousand more, and no more than that" {
  var ferry = Ferry(1)
  ferry.wave_aboard(25_000)
  expect ferry.room() == 5000
  ferry.wave_aboard(25_000)
  for _ in 0..160 { ferry.step() }
  expect (ferry.census.aboard.size, ferry.booked, ferry.room()) == (60_000, 30_000, 0)
}

test "the ferry leaves on the tick that the last extra boards, and takes nobody else" {
  set_time_limit(2m)
  (extras, ticks) = each((0, 0), (1, 1), (200, 1), (201, 2), (5000, 25))
  var ferry = Ferry(1)
  expected =
    Set.of(ferry.census.aboard.map(passenger => passenger.shade) + ferry.census.queuing[..extras])
  ferry.wave_aboard(extras)
  ferry.cast_off()
  for _ in 0..ticks {
    ferry.wave_aboard(5000)
    ferry.cast_off()
    expect ferry.phase == :last_call and not ferry.toss_off(ferry.sights[0].packed, :left)
    ferry.step()
  }

  expect (ferry.phase, ferry.distance) == (:sailing, 0)
  ferry.wave_aboard(5000)
  ferry.step()
  expect Set.of(ferry.census.aboard.map(passenger => passenger.shade)) == expected
}

test "the ferry doesn't wait for waders, even if it has room for them" {
  var census = Census(1)
  census.board(population - booked_load - 300, crowd.embarking)
  for index in reverse 0..census.aboard.size {
    if index < 1000 { census.spill(index, 600 * metre) } else { census.deliver(index) }
  }

  census.board(booked_load, crowd.embarking)
  var ferry = Ferry { census, rng: random.new(1) }
  ferry.close_booking()
  ferry.wave_aboard(5000)
  ferry.cast_off()
  for _ in 0..2 { ferry.step() }
  expect (ferry.phase, ferry.census.aboard.size, ferry.census.wading.size)
    == (:sailing, 30_300, 1000)
}

test "orders are ignored while the booked load is still coming aboard" {
  var ferry = Ferry { census: Census(1), rng: random.new(1) }
  ferry.step()
  ferry.wave_aboard(5000)
  ferry.cast_off()
  expect (ferry.phase, ferry.census.aboard.size) == (:boarding, 200)

  ferry.run_while(:boarding)
  ferry.step()
  expect (ferry.phase, ferry.census.aboard.size) == (:ready, 30_000)
}

test "an item can only be tossed under way, lands in the river, and drifts level with the next sight" {
  var ferry = Ferry(1)
  longing = ferry.sights[0].packed
  held = ferry.box.count(longing)
  expect not ferry.toss(longing, -40 * metre, 0)

  ferry.cast_off()
  expect ferry.toss(longing, -1, 900 * metre)
  expect ferry.tossed == [
    Toss {
      longing,
      x: -38 * metre,
      splash: 52 * metre,
      distance: ferry.sights[0].distance,
      tossed_at: 0,
    },
  ]
  expect ferry.box.count(longing) == held - 1
}

test "if a sight goes unanswered, the river slops in and its admirers spill out on that side" {
  var ferry = sailing_ferry(1, 0)
  sight = ferry.sights[0]
  while ferry.distance < sight.distance + 30 * metre { ferry.step() }
  waders = ferry.census.wading
  expect ferry.bilge > 0 and ferry.spilled == waders.size > 300
  expect waders.all(wader => Side.of(wader.x) == sight.side)

  // Bystanders who happen to be at the rail go in too.
  expect waders.count(wader => longings.longing_of(wader.shade) == sight.longing) > waders.size / 2
}

test "a full ferry that's left to itself is swamped, and everyone wades back to the queue" {
  set_time_limit(5m)
  var ferry = sailing_ferry(1, 30_000)
  ferry.run_while(:sailing)
  expect ferry.phase == :swamped

  ferry.run_while(:swamped)
  expect ferry.percent_flooded() == 100
  ferry.run_while(:returning)
  while not ferry.census.wading.is_empty() or ferry.phase == :boarding { ferry.step() }
  expect (ferry.phase, ferry.crossing, ferry.soakings, ferry.bilge) == (:ready, 2, 60_000, 0)
  expect (ferry.census.queuing.size, ferry.census.aboard.size) == (150_000, 30_000)
}

test "what isn't tossed stays in the box, landed or swamped, and can't be used until it's packed again" {
  set_time_limit(5m)
  (extras, ending, kept, packed) = each(
    (0, Phase.landing, [1, 1, 1, 0, 0, 0], 11),
    (30_000, Phase.swamped, [2, 3, 1, 1, 0, 1], 12),
  )
  var ferry = sailing_ferry(265, extras)
  while ferry.phase == :sailing {
    if extras == 0 { habit.answer_sight(edit ferry) }
    ferry.step()
  }

  expect ferry.phase == ending
  while ferry.phase != :ready {
    expect not ferry.toss_off(:rain, :left) and not ferry.change_plan(0, :rain)
    expect ferry.box.contents() == kept
    ferry.step()
  }

  expect ferry.box.size() == packed
  for kind, count in ferry.box.contents() { expect count >= kept[kind] }
  expect ferry.plan() == ferry.sights.map(sight => some(sight.packed))
}

// A booked load under way. Each group has a size and stands at one x, and the rest are on the keel.
fn with_groups(groups: [(Size, Int)]) -> Ferry {
  var census = Census(1)
  for (count, x) in groups {
    census.board(count, _ => deck.Stance { x: deck.Across(x), y: 0 })
  }

  census.board(booked_load - census.aboard.size, _ => deck.Stance { x: 0, y: 0 })
  var ferry = Ferry { census, rng: random.new(1) }
  ferry.close_booking()
  ferry.cast_off()
  ferry
}

test "a ferry that's shipping water floats until the very bucket that fills its bilge" {
  var ferry = with_groups([(5840, 10_000)])
  expect (ferry.lean(), ferry.freeboard()) == (584, 584)

  // A rail that only touches the water lets none in.
  ferry.ship_water()
  expect ferry.bilge == 0

  // With 2 mm of freeboard left, the rail is 582 mm under and lets in 146 buckets.
  ferry.bilge = 58_253
  ferry.ship_water()
  expect (ferry.phase, ferry.bilge, ferry.freeboard()) == (:sailing, 58_399, 1)

  ferry.bilge = 58_254
  ferry.ship_water()
  expect ferry.phase == :swamped
}

test "a rail that's under water loses one of those who stand at it for each 16 mm" {
  sign = each(-1, 1)
  var ferry = with_groups([(4000, sign * 29_000), (220, sign * 28_000), (100, sign * -29_000)])
  expect ferry.lean() == sign * (584 + 38 * 16)
  ferry.ship_water()
  expect ferry.census.wading.map(wader => Int(wader.x)) == List.filled(38, sign * 29_000)
}

test "the bilge doesn't read as full while there's a millimetre of freeboard left" {
  ferry = Ferry { ..sailing_ferry(1, 0), bilge: 58_399 }
  expect (ferry.freeboard(), ferry.percent_flooded()) == (1, 99)
  expect Ferry { ..ferry, bilge: 29_200 }.percent_flooded() == 50
}

// A ferry that's boarding the last shades of a night, with these numbers of each longing.
fn with_only(counts: [Size], seed: u32) -> Ferry {
  var census = Census(seed)
  census.board(population, crowd.embarking)
  for index in reverse 0..population {
    passenger = census.aboard[index]
    if passenger.rank < counts[Int(longings.longing_of(passenger.shade))] {
      census.spill(index, 0)
    } else {
      census.deliver(index)
    }
  }

  while not census.wading.is_empty() { census.wade(_ => 50 * metre) }
  Ferry { census, rng: random.new(seed) }
}

test "no more extras are offered than are left in the queue" {
  left = each(0, 700)
  var ferry = with_only([booked_load, left, 0, 0, 0, 0], 1)
  ferry.run_while(:boarding)
  expect ferry.room() == left

  ferry.wave_aboard(5000)
  expect (ferry.invited, ferry.room()) == (booked_load + left, 0)
}

// Casts off as soon as it can, and tosses each planned item once its sight is within `lead`. It
// stops as the crossing ends, and returns how near a rail came to the water.
fn Ferry.cross(edit self, lead: Int = habit.usual_lead) -> Int {
  @run_while(:boarding)
  @cast_off()
  @run_while(:last_call)
  var clearance = @freeboard()
  while @phase == :sailing {
    habit.answer_sight(edit self, lead: lead)
    @step()
    clearance = min(clearance, @freeboard() - @lean().abs())
  }

  clearance
}

test "the box gets the booked load across without shipping a drop" {
  set_time_limit(5m)
  var ferry = Ferry(u32(each(1..=4)))
  expect ferry.cross(lead: course.notice_range) > 0
  ferry.run_while(:landing)
  expect (ferry.census.delivered.size, ferry.soakings) == (booked_load, 0)
}

// Those who spill rejoin the queue together, so the last loads of a night can be as odd as these.
const lopsided_loads: List<List<Size>> = [
  [30_000, 0, 0, 0, 0, 0],
  [15_500, 14_500, 0, 0, 0, 0],
  [1000, 1000, 25_000, 1000, 1000, 1000],
  [0, 0, 0, 10_500, 9500, 10_000],
  [5500, 4500, 5500, 4500, 5500, 4500],
  [0, 0, 0, 0, 0, 1],
]

test "the box is enough for a lopsided load too" {
  set_time_limit(5m)
  counts = lopsided_loads[each(0..lopsided_loads.size)]
  var ferry = with_only(counts, 1)
  expect ferry.cross(lead: course.notice_range) > 0
  ferry.run_while(:landing)
  ferry.step()
  expect (ferry.phase, ferry.soakings) == (:dawn, 0)
}

// The crowd's ribbons turn with the time. Of 240 lopsided crossings that began at random times,
// this load, course and time came nearest to the water.
test "the box is enough after a wait at the jetty, even for one who tosses two metres late" {
  set_time_limit(5m)
  var ferry = with_only([15_500, 14_500, 0, 0, 0, 0], 241)
  ferry.ticks = 5427
  expect ferry.cross(lead: 42 * metre) > 0
  ferry.run_while(:landing)
  expect (ferry.census.delivered.size, ferry.soakings) == (population, 0)
}

test "the box is enough for loads of all sorts of sizes and mixes" {
  set_time_limit(10m)
  seed = each(0..12)
  var rng = random.new(seed), counts = List<Size>()
  for _ in 0..5 {
    counts.push(rng.below((booked_load - counts.sum()) * 2 / 3 + 1))
  }

  counts.push(if seed % 3 == 0 { 0 } else { booked_load - counts.sum() })
  rng.shuffle(edit counts)

  var ferry = with_only(counts, u32(seed))
  expect ferry.cross(lead: course.notice_range) > 0
  ferry.run_while(:landing)
  expect (ferry.census.delivered.size, ferry.soakings) == (population, 0)
}

test "the next wave is exactly those who board, and the crowds count them from when they're waved on" {
  set_time_limit(2m)
  (seed, already_across) = each((1, 0), (2, 0), (3, 137_123))
  var ferry = Ferry(u32(seed), already_across: already_across)
  while ferry.room() > 0 {
    (before, shown) = (ferry.crowds(), ferry.next_wave())
    ferry.wave_aboard(wave)
    expected = List.filled_by(6, i => before[i] + shown[i])
    for _ in 0..7 {
      expect ferry.crowds() == expected
      ferry.step()
    }
  }

  counted = ferry.crowds()
  expect ferry.next_wave() == List.filled(6, 0) and counted.sum() > ferry.census.aboard.size
  ferry.cast_off()
  ferry.run_while(:last_call)
  expect headcounts(ferry.census.aboard) == counted

  // Under way, whoever has spilled no longer counts.
  while ferry.spilled == 0 { ferry.step() }
  expect ferry.crowds() == headcounts(ferry.census.aboard)
}

// Changes the plan at random until it reads safe, and returns false if it never does.
fn Ferry.stumble_on_safe_plan(edit self, edit rng: Rng) -> Bool {
  for _ in 0..400 {
    unsafe =
      forecasts(self).find_where(forecast => forecast is not some(:rail(_, :safe))) else return true
    _ = @change_plan(unsafe, Longing.all[rng.below(Longing.all.size)])
  }

  false
}

test "with any number of extras, a plan that reads safe spills nobody" {
  set_time_limit(20m)
  (extras, night) = (each(5000, 10_000, 15_000, 20_000, 24_000), each(0..3))
  var rng = random.new(extras + night)
  loop {
    var ferry = Ferry(u32(rng.below(1_000_000)))
    ferry.ticks = rng.below(20_000)
    ferry.wave_aboard(extras)
    if not ferry.stumble_on_safe_plan(edit rng) { continue }
    expect ferry.cross() > 0
    expect (ferry.phase, ferry.census.aboard.size, ferry.soakings)
      == (:landing, booked_load + extras, 0)
    return
  }
}

// Only a box with things kept in it can call on one crowd for sight after sight.
test "a safe plan with a loaf for every sight spills nobody" {
  set_time_limit(10m)
  (seed, extras) = each((265, 0), (564_493, 9600))
  var ferry = Ferry(u32(seed))
  ferry.box = LostProperty.empty()
  ferry.box.pack_for(ferry.sights.map(sight => Sight { ..sight, packed: :bread }), edit ferry.rng)
  ferry.box.pack_for(ferry.sights, edit ferry.rng)
  ferry.wave_aboard(extras)
  for turn in 0..5 { _ = ferry.change_plan(turn, :bread) }
  expect ferry.plan() == List.filled(5, some(Longing.bread)) and worst(forecasts(ferry)) == :safe
  expect ferry.cross() > 0
  expect (ferry.phase, ferry.soakings) == (:landing, 0)
}

// A ferry that's leaving with these crowds, to pass two sights. Each has its side and its item.
fn bound_for(counts: [Size], sights: [(Longing, Side, Longing)], ticks: Int) -> Ferry {
  var ferry = with_only(counts, 1)
  ferry.run_while(:boarding)
  ferry.wave_aboard(booked_load)
  ferry.cast_off()
  ferry.run_while(:last_call)
  ferry.sights = List.filled_by(sights.size, turn => {
    (longing, side, packed) = sights[turn]
    Sight { ..ferry.sights[turn], longing, side, packed }
  })

  ferry.box = LostProperty.empty()
  ferry.box.pack_for(ferry.sights, edit ferry.rng)
  ferry.planned = ferry.sights.map(sight => some(sight.packed))
  ferry.ticks = ticks
  ferry
}

// These and the next are the worst lurches that a search found. In each, a crowd is called to the
// rail again before it has settled.
test "huge crowds can spill from 25 cm of rail, however well they match, and so don't read safe" {
  set_time_limit(10m)
  var ferry = match each(0..2) {
    0 => bound_for(
      [0, 27_000, 0, 0, 0, 27_000],
      [(:music, :left, :bread), (:bread, :right, :bread)],
      750,
    )
    else => bound_for(
      [0, 0, 18_000, 18_000, 0, 18_000],
      [(:gossip, :left, :music), (:rain, :right, :gossip)],
      6250,
    )
  }

  expect forecasts(ferry) == List.filled(2, some(Forecast.rail(25, :close)))
  expect ferry.cross() < 0 and ferry.spilled > 0
}

test "the largest crowds that do read safe stay dry, at their worst" {
  set_time_limit(10m)
  var ferry = match each(0..4) {
    0 => bound_for(
      [11_250, 6000, 11_250, 11_250, 3000, 11_250],
      [(:rain, :left, :dogs), (:gossip, :right, :rain)],
      5690,
    )
    1 => bound_for(
      [7500, 11_250, 11_250, 1500, 11_250, 11_250],
      [(:rain, :left, :bread), (:bread, :right, :music)],
      14_200,
    )
    2 => bound_for(
      [15_500, 9000, 0, 0, 15_500, 7000],
      [(:dogs, :left, :gardens), (:gardens, :left, :gardens)],
      1030,
    )
    else => bound_for(
      [0, 14_500, 0, 15_500, 0, 0],
      [(:gossip, :left, :gossip), (:bread, :left, :gossip)],
      19_200,
    )
  }

  expect worst(forecasts(ferry)) == :safe
  expect ferry.cross() > 0 and ferry.spilled == 0
}
