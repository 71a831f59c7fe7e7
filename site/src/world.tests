fn under_way(pixels: Vec2, already_across: HeadStart = 0) -> World {
  var world = World(265, already_across: already_across)
  world.pixels = pixels
  world.ferry.cast_off()
  world.step(none)
  world
}

// Touches a place in the scene with the loaf in hand. Returns true if that tossed it.
fn World.press(edit self, at: Vec2) -> Bool { @touch(:bread, @stage().to_window(at)) }

test "a press on the crowd at the bow of a leaning ferry raises the spyglass, and tosses nothing" {
  set_time_limit(2m)
  var world = under_way(vec2(800, 500))
  while world.ferry.lean() > -800 { world.step(none) }
  expect not world.press(world.stage().from_deck(vec2(-4, -41)))

  world.step(none)
  expect world.spyglass.is_raised() and world.ferry.tossed.is_empty()
}

test "a press on the queue tosses nothing, though the ferry has cast off" {
  var world = under_way(vec2(800, 500))
  expect not world.press(shades.queuer(world.stage(), 0, 2000).at)
}

// Where some of the shades on the deck and on the two banks are drawn.
fn World.dry_shades(self) -> List<Vec2> {
  (stage, census) = (@stage(), @ferry.census)
  var places = census.aboard.chunks(23).map(few => shades.passenger(stage, few[0]).at).list()
  for ahead in 0..min(census.queuing.size, 20_000) by 23 {
    places.push(shades.queuer(stage, census.queuing[ahead], F32(ahead)).at)
  }

  for behind in 0..min(census.delivered.size, 20_000) by 23 {
    places.push(shades.arrival(stage, census.delivered[behind], F32(behind)).at)
  }

  places
}

// With no sight answered, a big load leans hard to each side, and a small one reaches the far bank.
test "all the way across, a press on open water tosses an item to that side, and one on a crowd never does" {
  set_time_limit(10m)
  (already_across, pixels) = each((0, vec2(800, 500)), (179_400, vec2(390, 800)))
  var world = under_way(pixels, already_across: already_across)
  while world.ferry.phase == :sailing {
    if world.ferry.ticks % 20 == 1 {
      for at in world.dry_shades() { expect not world.press(at) }

      untouched = copy world.ferry
      for at in [vec2(-38, 0), vec2(38, 0), vec2(-26, -38), vec2(26, 38)] {
        expect world.press(at)
        expect world.ferry.tossed.map(item => item.x < 0) == [at.x < 0]
        world.ferry = untouched
      }
    }

    world.step(none)
  }
}
