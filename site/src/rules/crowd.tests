import ./hull

fn booked() -> Census {
  var census = Census(1)
  census.board(hull.booked_load, embarking)
  settle(edit census)
  census
}

fn watch(edit census: Census, seconds: Int, lures: List<Lure>) {
  for ticks in 0..seconds * ticks_per_second { step(edit census, Surroundings { ticks, lures }) }
}

// The percentage of a crowd that stands more than 12 metres to one side of the keel.
fn percent_toward(census: Census, longing: Longing, side: deck.Side) -> Int {
  crowd = census.aboard.filter(passenger => longing_of(passenger.shade) == longing)
  100 * crowd.count(passenger => side.sign * passenger.stance.x > 12 * deck.metre) / crowd.size
}

const dog = Lure { longing: :dogs, side: :left, abreast: 0 }

test "dog lovers surge toward a dog, and wander back when it has gone" {
  var census = booked()
  expect hull.lean(census.aboard).abs() < 20

  watch(edit census, 7, [dog])
  expect percent_toward(census, :dogs, :left) >= 95
  expect percent_toward(census, :bread, :left) < 40
  expect hull.lean(census.aboard) < -hull.freeboard(hull.booked_load, 0)

  watch(edit census, 8, [])
  expect hull.lean(census.aboard).abs() < 100
}

test "a loaf on the right is a counterweight to a dog on the left" {
  var census = booked()
  watch(edit census, 7, [dog, Lure { longing: :bread, side: :right, abreast: 0 }])
  expect percent_toward(census, :dogs, :left) >= 95
  expect percent_toward(census, :bread, :right) >= 95
}

test "a crowd with something to see on both sides splits evenly" {
  var census = booked()
  watch(edit census, 7, [dog, Lure { longing: :dogs, side: :right, abreast: 0 }])
  expect 48 <= percent_toward(census, :dogs, :left) <= 50
  expect 48 <= percent_toward(census, :dogs, :right) <= 50
}
