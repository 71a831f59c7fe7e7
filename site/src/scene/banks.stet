// The two banks: grey shingle where the queue waits, and a meadow of asphodel across the river.
// A place on either is measured from its jetty, with y running inland.
import math { pi }
import shading { Rgb, Vec2, abs, cos, exp, floor, fract, modulo, noise, rgb, sin, smoothstep, vec2 }
import ./colors { foam, lamplight }
import ./stage { Stage }

const bay_depth: F32 = 24
const row_length: F32 = 190
const row_gap: F32 = 9.5
const first_row: F32 = 13

// Each bank is a bay, which reaches out into the river on both sides of its jetty.
fn bay(x: F32) -> F32 { smoothstep(8, 120, abs(x)) * bay_depth }

pub fn shows_near_bank(stage: Stage) -> Bool {
  stage.astern + stage.span / 2 > stage.near_bank() - bay_depth
}

pub fn shows_far_bank(stage: Stage) -> Bool {
  stage.astern - stage.span / 2 < stage.far_bank() + bay_depth
}

// The place that's so many metres from the head of the queue, which winds inland in long rows.
pub fn queue_line(along: F32) -> Vec2 {
  (jetty, bend) = (first_row + 3 - row_gap / 2, row_gap / 2 * pi)
  if along < jetty { return vec2(0, along - 3) }
  if along < jetty + bend / 2 {
    angle = (along - jetty) / bend * pi
    return vec2(1 - cos(angle), sin(angle)) * (row_gap / 2) + vec2(0, jetty - 3)
  }

  wound = along - jetty - bend / 2 + (row_length + row_gap) / 2
  (row, within) = (floor(wound / (row_length + bend)), modulo(wound, row_length + bend))
  turned = max(within - row_length, 0) / bend * pi
  x = (min(within, row_length) - row_length / 2 + sin(turned) * row_gap / 2) * cos(row * pi)
  y = first_row + (row + 0.5 - cos(turned) / 2) * row_gap
  vec2(x, y - bay(x) + sin(x * 0.09) * sin((y - first_row) * 0.05) * 2.5)
}

// Measures a place in the scene from the nearer jetty, and says whether that's the queue's.
fn on_nearer_bank(stage: Stage, at: Vec2) -> (Vec2, Bool) {
  (near, far) = (at.y - stage.near_bank(), stage.far_bank() - at.y)
  (vec2(at.x, max(near, far)), near > far)
}

fn above_waterline(place: Vec2) -> F32 { place.y + bay(place.x) - 2 - noise(place * 0.11) * 4.5 }

fn outside_jetty(place: Vec2) -> F32 { max(abs(place.x) - 6.5, abs(place.y - 1) - 8) }

// Whether a bank or its jetty is drawn at a place in the scene.
pub fn covers(stage: Stage, at: Vec2) -> Bool {
  (place, _) = on_nearer_bank(stage, at)
  above_waterline(place) > 0 or outside_jetty(place) < 0
}

// Draws whichever bank is nearer over the water at one pixel.
pub fn over(water: Rgb, stage: Stage, at: Vec2, light: Rgb) -> Rgb {
  (place, is_shingle) = on_nearer_bank(stage, at)
  if place.y < -2 * bay_depth { return water }

  inland = above_waterline(place)
  lapping = smoothstep(0.6, 1, sin(inland * 1.7 - stage.time * 1.3)) * exp(min(inland, 0) * 0.5)
  ground = if is_shingle { shingle(place, light) } else { meadow(stage, place, light) }
  shore =
    (water + foam * lapping * 0.09).mix(ground * smoothstep(-3, 4, inland), stage.inside(-inland))
  with_jetty(shore, stage, place, light)
}

fn shingle(place: Vec2, light: Rgb) -> Rgb {
  pebbles = smoothstep(0.3, 0.8, noise(place * 1.6)) * 0.5 + noise(place * 0.13)
  (rgb(0.007, 0.006, 0.013) + light * 0.08) * (0.5 + pebbles)
}

fn meadow(stage: Stage, place: Vec2, light: Rgb) -> Rgb {
  breeze = noise(place * 0.06 + vec2(stage.time * 0.25, 0))
  grass = noise(place * vec2(2.2, 0.6) + breeze * 3) * 0.6 + breeze

  // Some of the cells of a grid have a white flower in them.
  cell = (place / 3).map(floor)
  luck = vec2(noise(cell * 7), noise(cell * 13))
  stalk = (cell + 0.25 + luck * 0.5) * 3 - place
  petals = stalk.length() - (0.34 + cos(stalk.y.atan2(stalk.x) * 6) * 0.12)
  flower = stage.inside(petals) * smoothstep(0.5, 1, noise(cell * 3) * (0.4 + noise(cell * 0.2)))
  (rgb(0.004, 0.014, 0.011) + light * 0.1) * (0.4 + grass) + rgb(0.5, 0.48, 0.36) * flower
}

fn with_jetty(ground: Rgb, stage: Stage, place: Vec2, light: Rgb) -> Rgb {
  to_lamp = (vec2(abs(place.x), place.y) - vec2(7.4, 4)).length()
  lamp = lamplight * (1 + noise(vec2(stage.time * 5, 0)) * 0.3) / (0.12 + to_lamp * to_lamp)
  boards =
    rgb(0.2, 0.12, 0.06) * smoothstep(0, 0.25, fract(place.y * 0.7)) * (light * 0.4 + lamp + 0.12)
  ground.mix(boards, stage.inside(outside_jetty(place))) + lamp * 0.7
}
