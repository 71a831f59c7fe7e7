// The spot on deck that each passenger would like to stand on, in metres from the middle.
import math { tau }
import shading { Vec2, abs, direction, fract, sin, smoothstep, sqrt, vec2 }
import ./deck { Side }
import ./longings { Shade, offset_in_crowd, quirk }

const ribbons = 4

// The passengers who share a longing. `share` is their fraction of everyone aboard, and `after` is
// the fraction whose longings come before theirs.
pub data Crowd { size: F32, share: F32, after: F32 }

// With nothing to look at, like stands with like. The deck is cut up as a pie is, and then stirred
// into ribbons. Each crowd is dealt evenly among its slices, and each slice has a twin on the far
// side, so an idle deck is level whoever is on it.
pub fn at_ease(shade: Shade, rank: u32, crowd: Crowd, time: F32) -> Vec2 {
  straying = (quirk(shade, :straying) * 2 - 1).powi(9) * 0.3
  slice = F32(rank % ribbons) + crowd.after + crowd.share * quirk(shade, :slice) + straying
  in_pie = direction((slice / ribbons + fract(time * 0.003)) * tau) * sqrt(quirk(shade, :ring))
  wound = stirred(in_pie, Vec2.zero(), 1.3, 2.4 + sin(time * 0.07))
  at_ends = stirred(wound, vec2(0, 0.5) * shading.sign(wound.y), 0.5, sin(time * 0.05 - 1.2) * 2.8)
  at_sides =
    stirred(at_ends, vec2(0.5, 0) * shading.sign(at_ends.x), 0.5, sin(time * 0.08 - 0.7) * 2)
  on_deck(at_sides)
}

// Turning rings about a centre moves everyone without bunching anyone up.
fn stirred(place: Vec2, centre: Vec2, radius: F32, angle: F32) -> Vec2 {
  arm = place - centre
  centre + arm.rotate(direction(angle * smoothstep(radius, 0, arm.length())))
}

// Stretches a circle of radius 1 to fit the deck.
fn on_deck(place: Vec2) -> Vec2 {
  y = place.y * 42.5
  vec2(place.x / sqrt(max(1 - place.y * place.y, 0.001)) * inside_rail(y), y)
}

fn inside_rail(y: F32) -> F32 { deck.rail_at(y) - 0.3 }

// A crowd heaps up against the rail, and follows a thing astern as it passes `abreast`. Everyone
// keeps elbowing to the front, and being elbowed back.
pub fn at_rail(shade: Shade, crowd: Crowd, side: Side, abreast: F32, time: F32) -> Vec2 {
  along = offset_in_crowd(shade)
  row = abs(fract(quirk(shade, :elbows) + time * 0.06) * 2 - 1)
  bulk = min(sqrt(crowd.size / 5000), 1.6)
  y = abreast * 0.25 + along * (12 + 13 * bulk)
  depth = (row * 5 + row.powi(3) * 10) * (1 - along * along) * bulk
  vec2(F32(side.sign) * (inside_rail(y) - depth), y)
}
