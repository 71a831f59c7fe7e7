import ./longings { population }

test "left to habit, Charon has every shade across by dawn, though some of them get wet" {
  set_time_limit(20m)
  var ferry = Ferry(265), extras = List<Int>()
  while ferry.phase != :dawn {
    was_ready = ferry.phase == :ready
    act(edit ferry)
    if was_ready and ferry.phase == :sailing {
      extras.push(ferry.census.aboard.size - ferry.booked)
    }

    ferry.step()
    expect ferry.invited > ferry.booked or ferry.spilled == 0
  }

  expect extras[..4] == [0, 10_000, 20_000, 30_000] and ferry.soakings > 0
  expect ferry.census.delivered.sorted() == List.filled_by(population, ticket => u32(ticket))
}
