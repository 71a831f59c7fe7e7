fn with_aboard(count: Size) -> Census {
  var census = Census(1)
  census.board(count, _ => Stance { x: -2000, y: 3000 })
  census
}

test "the queue keeps its parties together, in an order that depends on the seed" {
  queue = Census(1).queuing
  expect queue.chunks(party_size)
    .all(party => party.all(shade => longing_of(shade) == longing_of(party[0])))
  expect queue != Census(2).queuing
}

test "passengers are ranked among those who share their longing" {
  var census = with_aboard(4200)
  census.board(3000, _ => Stance { x: 0, y: 0 })
  for longing in Longing.all {
    alike = census.aboard.filter(passenger => longing_of(passenger.shade) == longing)
    for index, passenger in alike { expect passenger.rank == index }
  }
}

test "a shade that spills wades back from where it stood, and joins the end of the queue" {
  var census = with_aboard(3)
  shade = census.aboard[1].shade
  census.spill(1, 10_000)
  expect census.wading == [Wader { shade, x: -2000, distance: 7000 }]

  census.wade(_ => 6999 + deck.mooring)
  expect census.wading.size == 1
  census.wade(_ => 1)
  expect census.wading.is_empty() and census.queuing.last() == shade
}
