// The ferry's timbers, and the river where it comes over them.
import shading { Rgb, Vec2, abs, floor, fract, noise, rgb, smoothstep, sqrt, vec2 }
import ../rules/deck { half_beam, half_length, in_metres }
import ./colors { foam, lamplight }
import ./river
import ./stage { Stage }

const beam = in_metres(half_beam)
const length = in_metres(half_length)
const rail_width: F32 = 1.9

const oak = rgb(0.3, 0.17, 0.085)
const bronze = rgb(0.9, 0.55, 0.18)

// Roughly how far a place is outside the deck.
fn outside_deck(place: Vec2) -> F32 {
  along = abs(place.y) / length
  slope = beam / length * (along * 0.7 + along.powi(3) * 2.6)
  (abs(place.x) - deck.rail_at(place.y)) / sqrt(1 + slope * slope)
}

// The same for the side of the hull, which comes into view under the high rail.
fn outside_strakes(stage: Stage, at: Vec2) -> F32 {
  outside_deck(at + vec2(stage.roll() * 9, 0)) - rail_width + abs(stage.roll()) * 2
}

// Whether the ferry is drawn at a place in the scene, as it leans now.
pub fn covers(stage: Stage, at: Vec2) -> Bool {
  outside_deck(stage.to_deck(at)) < rail_width or outside_strakes(stage, at) < 0
}

// Draws the ferry over the water at one pixel.
pub fn over(water: Rgb, stage: Stage, at: Vec2, light: Rgb) -> Rgb {
  outside_hull = outside_strakes(stage, at)
  afloat = water + river.wake(stage, at, max(outside_hull, 0))
  place = stage.to_deck(at)
  edge = outside_deck(place)
  if min(edge, outside_hull) > 8 { return afloat }

  lit = light * 0.55 + lamplight * (0.2 - place.x * stage.roll() * 0.016)
  timber = afloat
    .mix(strakes(place, edge) * lit, stage.inside(outside_hull))
    .mix(rail(stage, place, edge) * lit, stage.inside(edge - rail_width))
    .mix(planks(place, edge) * lit, stage.inside(edge - 0.2))
  flooded(timber, stage, place, edge).mix(afloat, stage.murk())
}

fn strakes(place: Vec2, edge: F32) -> Rgb {
  grain = noise(vec2(edge * 5, place.y * 0.3))
  rgb(0.26, 0.06, 0.035) * (0.2 + fract(edge * 0.75) * 0.55 + grain * 0.2)
}

fn rail(stage: Stage, place: Vec2, edge: F32) -> Rgb {
  across = edge / rail_width * 2 - 1.1
  grain = noise(vec2(edge * 6, place.y * 0.4))
  stud = vec2(across, (fract(place.y.atan2(place.x) * 10.186) - 0.5) * 3.6).length() - 0.36
  (oak * (1.3 - across * across + grain * 0.5)).mix(bronze * 1.8, stage.inside(stud))
}

fn planks(place: Vec2, edge: F32) -> Rgb {
  plank = floor(place.x / 2.5)
  grain = noise(vec2(place.x * 3, place.y * 0.15 + plank * 7))
  seam = min(
    abs(fract(place.x / 2.5 + 0.5) - 0.5) * 2.5,
    abs(fract(place.y / 19 + plank * 0.38) - 0.5) * 19,
  )
  oak * (0.09 + grain * 0.12) * smoothstep(-0.08, 0.2, seam) * smoothstep(2, -3, edge)
}

// The bilge pools on the low side, and a rail that's under water has the river pouring over it.
fn flooded(timber: Rgb, stage: Stage, place: Vec2, edge: F32) -> Rgb {
  drop = stage.lean * place.x / beam
  inward = vec2(abs(place.x) * 0.3 + stage.time * 2, place.y * 0.36)
  froth = noise(inward) * 0.65 + noise(inward.rotate(vec2(2.1, 1.4))) * 0.35
  lace = smoothstep(0.13, 0, abs(froth - 0.5))

  pool = smoothstep(0, 0.02, stage.flood) * stage.inside(edge)
    * smoothstep(0.3, 0.36, stage.flood + drop * 0.6 + froth * 0.1 + smoothstep(-9, 0, edge) * 0.22)
  wet = timber.mix(rgb(0.003, 0.022, 0.05) + foam * lace * 0.05, pool * 0.85)
  wet.mix(rgb(0.01, 0.08, 0.13) + foam * lace * 0.9, slop(stage, place, edge, froth))
}

fn slop(stage: Stage, place: Vec2, edge: F32, froth: F32) -> F32 {
  depth = stage.lean * shading.clamp(place.x / beam, -1, 1) - stage.freeboard
  reach = min(2.5 + depth * 14, 6)
  smoothstep(0, 0.04, depth)
    * smoothstep(1, 0.3, abs(edge - 1) / max(reach, 1) + (0.5 - froth) * 0.9)
}
