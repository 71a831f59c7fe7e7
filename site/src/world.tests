fn under_way(pixels: Vec2) -> World {
  var world = World(265)
  world.pixels = pixels
  world.ferry.cast_off()
  world.step(none)
  world
}

// Touches a place in the scene with the loaf in hand. Returns true if that tossed it.
fn World.press(edit self, at: Vec2) -> Bool { @touch(:bread, @stage().to_window(at)) }

test "a press on the crowd at the bow of a leaning ferry raises the spyglass, and tosses nothing" {
  set_time_limit(2m)
  var world = under_way(vec2(800, 500))
  while world.ferry.lean() > -800 { world.step(none) }
  expect not world.press(world.stage().from_deck(vec2(-4, -41)))

  world.step(none)
  expect world.spyglass.is_raised() and world.ferry.tossed.is_empty()
}

test "a press on the queue tosses nothing, though the ferry has cast off" {
  var world = under_way(vec2(800, 500))
  expect not world.press(shades.queuer(world.stage(), 0, 2000).at)
}
