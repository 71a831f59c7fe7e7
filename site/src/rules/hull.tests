import ./deck { Across, Stance }

fn standing(count: Size, x: Across) -> List<Passenger> {
  List.filled(count, Passenger { shade: 0, rank: 0, stance: Stance { x, y: 0 } })
}

test "one crowd at a rail puts it under, and another at the far rail lifts it out" {
  expect lean([]) == 0
  expect lean(standing(5000, -20_000)) == -1000
  expect lean(standing(5000, -20_000) + standing(4000, 20_000)) == -200
  expect 200 < freeboard(booked_load, 0) < 1000
}

test "extras and bilge water both bring the rails down" {
  expect freeboard(booked_load, 0) == 584
  expect freeboard(full_load, 0) == 167
  expect freeboard(full_load, 16_700) == 0
}

test "water comes in faster the deeper the rail is, and is bailed while the rail is clear" {
  expect next_bilge(100, 1) == 101 and next_bilge(100, 300) == 175
  expect next_bilge(100, 0) == 94 and next_bilge(2, 0) == 0
}
