fn Ferry.run_while(edit self, phase: Phase) {
  while @phase == phase { @step() }
}

fn under_way(seed: u32, extras: Size) -> Ferry {
  var ferry = Ferry(seed)
  ferry.wave_aboard(extras)
  while ferry.census.aboard.size < ferry.invited { ferry.step() }
  ferry.cast_off()
  ferry
}

test "there's room for thirty thousand more, and no more than that" {
  var ferry = Ferry(1)
  ferry.wave_aboard(25_000)
  expect ferry.room() == 5000
  ferry.wave_aboard(25_000)
  for _ in 0..160 { ferry.step() }
  expect (ferry.census.aboard.size, ferry.booked, ferry.room()) == (60_000, 30_000, 0)
}

test "nobody boards after the ferry has cast off" {
  var ferry = Ferry(1)
  ferry.wave_aboard(5000)
  ferry.step()
  ferry.cast_off()
  ferry.wave_aboard(5000)
  ferry.step()
  expect ferry.census.aboard.size == 30_200
}

test "an item can only be tossed under way, and lands in the river within Charon's reach" {
  var ferry = Ferry(1)
  longing = ferry.sights[0].remedy
  held = ferry.box.count(longing)
  expect not ferry.toss(longing, -40 * metre, 0)

  ferry.cast_off()
  expect ferry.toss(longing, -1, 900 * metre)
  expect ferry.tossed == [Item { longing, x: -36 * metre, distance: 64 * metre, tossed_at: 0 }]
  expect ferry.box.count(longing) == held - 1
}

test "if a sight goes unanswered, the river slops in and its admirers spill out on that side" {
  var ferry = under_way(1, 0)
  sight = ferry.sights[0]
  while ferry.distance < sight.distance + 30 * metre { ferry.step() }
  waders = ferry.census.wading
  expect ferry.bilge > 0 and ferry.spilled == waders.size > 300
  expect waders.all(wader => Side.of(wader.x) == sight.side)

  // Bystanders who happen to be at the rail go in too.
  expect waders.count(wader => longings.longing_of(wader.shade) == sight.longing) > waders.size / 2
}

test "a full ferry that's left to itself is swamped, and everyone wades back to the queue" {
  var ferry = under_way(1, 30_000)
  ferry.run_while(:sailing)
  expect ferry.phase == :swamped

  ferry.run_while(:swamped)
  ferry.run_while(:returning)
  while not ferry.census.wading.is_empty() or ferry.phase == :boarding { ferry.step() }
  expect (ferry.phase, ferry.crossing, ferry.soakings, ferry.bilge) == (:ready, 2, 60_000, 0)
  expect (ferry.census.queuing.size, ferry.census.aboard.size) == (150_000, 30_000)
}
