import shading { Rgb, black, rgb }
import ./rules/deck { Side }

fn sailing_world(pixels: Vec2, already_across: HeadStart = 0) -> World {
  var world = World(265, already_across: already_across)
  world.pixels = pixels
  world.ferry.cast_off()
  world.step(none)
  world
}

// Touches a place in the scene with the loaf in hand. Returns true if that tossed it.
fn World.press(edit self, at: Vec2) -> Bool { @touch(:bread, @stage().to_window(at)) }

// The spyglass is put back, so that it doesn't take the next press.
fn World.expect_no_toss(edit self, at: Vec2) {
  lens = copy @spyglass
  expect not @press(at)
  @spyglass = lens
}

// The side that a press would toss the loaf off, if any.
fn World.tossed_by(self, at: Vec2) -> Side? {
  var tried = copy self
  if not tried.press(at) { return none }
  [toss] = tried.ferry.tossed else panic("a press tosses one item")
  Side.of(toss.x)
}

test "a press on the crowd at the bow of a leaning ferry raises the spyglass, and tosses nothing" {
  set_time_limit(2m)
  var world = sailing_world(vec2(800, 500))
  while world.ferry.lean() > -800 { world.step(none) }
  expect not world.press(world.stage().from_deck(vec2(-4, -41)))

  world.step(none)
  expect world.spyglass.is_raised() and world.ferry.tossed.is_empty()
}

test "a press on the queue tosses nothing, though the ferry has cast off" {
  var world = sailing_world(vec2(800, 500))
  expect not world.press(shades.queuer(world.stage(), 0, 2000).at)
}

// Where some of the shades on the deck and on the two banks are drawn.
fn World.dry_shades(self) -> List<Vec2> {
  (stage, census) = (@stage(), @ferry.census)
  var places = census.aboard.chunks(23).map(few => shades.passenger(stage, few[0]).at).list()
  for ahead in 0..min(census.queuing.size, 20_000) by 23 {
    places.push(shades.queuer(stage, census.queuing[ahead], F32(ahead)).at)
  }

  for behind in 0..min(census.delivered.size, 20_000) by 23 {
    places.push(shades.arrival(stage, census.delivered[behind], F32(behind)).at)
  }

  places
}

// With no sight answered, a big load leans hard to each side, and a small one reaches the far bank.
test "all the way across, a press on open water tosses an item to that side, and one on a crowd never does" {
  set_time_limit(10m)
  (already_across, pixels) = each((0, vec2(800, 500)), (179_400, vec2(390, 800)))
  var world = sailing_world(pixels, already_across: already_across)
  while world.ferry.phase == :sailing {
    if world.ferry.ticks % 20 == 1 {
      for at in world.dry_shades() { world.expect_no_toss(at) }
      for at in [vec2(-38, 0), vec2(38, 0), vec2(-26, -38), vec2(26, 38)] {
        expect world.tossed_by(at) == Side.of(at.x.to_int_clamped())
      }
    }

    world.step(none)
  }
}

// The ferry and all that's on it, as the shaders draw them over water of some colour.
fn ferry_over(water: Rgb, stage: Stage, at: Vec2) -> Rgb {
  hull = boat.over(water, stage, at, black)
  charon.over(fittings.over(hull, stage, stage.to_deck(at)), stage, stage.to_deck(at))
}

// What the shaders draw at a place. Right on an edge, in the lantern's glow or on a bank, it's
// `unclear`.
type Drawn = ferry_or_lens | river | unclear

fn drawn_at(stage: Stage, lens: Spyglass, at: Vec2) -> Drawn {
  on_lens = lens.on_lens(stage, at)
  if lens.is_raised() and (on_lens.length() < 1 or spyglass.framed(black, on_lens).r > 0.01) {
    return :ferry_or_lens
  }

  // The river that slops over a low rail is still the river, so it's left out. Edges are drawn
  // sharp, since two blurred ones that meet would hide the water just outside both.
  dry = Stage { ..stage, freeboard: 99, pixel: 0.001 }
  showing = (ferry_over(rgb(1, 1, 1), dry, at) - ferry_over(black, dry, at)).g
  flame = fittings.over(black, stage, stage.to_deck(at)).r
  if showing < 0.1 or flame > 1 { return :ferry_or_lens }
  is_by_rim = lens.is_raised() and on_lens.length() < 1.05
  if showing < 0.99 or flame > 0.3 or is_by_rim or banks.covers(stage, at) {
    :unclear
  } else {
    :river
  }
}

// The dog goes unanswered, so the ferry leans while the oar swings. The spyglass is raised over
// the left rail, and is tried as it opens, while it's up, as it closes and when it has gone.
test "a press never tosses where the ferry or the spyglass is drawn, and always does on the river" {
  set_time_limit(20m)
  (pixels, raised_at) = each((vec2(1280, 800), 80), (vec2(390, 800), 240))
  var world = sailing_world(pixels)
  while world.ferry.ticks < raised_at { world.step(none) }
  expect not world.press(vec2(-24, 0))
  for tick in 1..=40 {
    world.step(none)
    if tick is not 1 | 10 | 31 | 40 { continue }
    stage = world.stage()
    var rivers = 0
    for point in 0..250 * 250 {
      at = vec2(F32(point % 250), F32(point / 250)) * 0.52 - vec2(70, 62)
      match drawn_at(stage, world.spyglass, at) {
        :ferry_or_lens => world.expect_no_toss(at)
        :river => {
          rivers += 1
          if rivers % 97 == 0 { expect world.tossed_by(at) is not none }
        }
        :unclear => {}
      }
    }
  }
}

test "two fingers that land on the spyglass together toss nothing, though the first moves it" {
  var world = sailing_world(vec2(800, 500))
  expect not world.press(vec2(-24, 0))
  for _ in 0..10 { world.step(none) }
  expect not world.press(vec2(-8, 0)) and not world.press(vec2(-40, 0))
}
