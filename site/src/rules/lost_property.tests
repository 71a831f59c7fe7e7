test "the box has a remedy for each sight and three spares, and each can be taken out once" {
  var rng = random.new(1)
  dog = Sight { longing: :dogs, side: :left, distance: 0, remedy: :bread }
  var box = LostProperty.packed_for([dog, dog], edit rng)
  expect box.count(:bread) >= 2

  var taken = 0
  for longing in Longing.all {
    while box.take_out(longing) { taken += 1 }
  }

  expect taken == 5
}
