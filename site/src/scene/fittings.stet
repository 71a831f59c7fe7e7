// The figurehead, and the lantern that hangs from the prow.
import shading { Rgb, Vec2, noise, sin, vec2 }
import ./colors { ash, bone, lamplight }
import ./sketch { disc, mirrored, stroke }
import ./stage { Stage }

const figurehead = vec2(0, -48)

// The lantern is too bright to see the river through for this far.
const flame_radius: F32 = 1.3

// `place` is measured on the deck, so that these lean with it.
pub fn over(below: Rgb, stage: Stage, place: Vec2) -> Rgb {
  if place.y > 0 { return below }
  prow(below, stage, place - figurehead).mix(below, stage.murk())
}

// Whether `over` draws anything at a place.
pub fn covers(stage: Stage, place: Vec2) -> Bool {
  (at, lantern) = (place - figurehead, lantern_at(stage))
  min(outside_skull(at), outside_pole(at, lantern)) < 0 or (at - lantern).length() < flame_radius
}

// The lantern hangs plumb, and so swings out toward the low side.
fn lantern_at(stage: Stage) -> Vec2 { vec2(stage.roll() * 12 + sin(stage.time * 1.7) * 0.4, -5.2) }

fn outside_pole(place: Vec2, lantern: Vec2) -> F32 { stroke(place, Vec2.zero(), lantern, 0.25) }

fn outside_skull(place: Vec2) -> F32 {
  face = mirrored(place)
  min(disc(face, 0, 0, 2.3), stroke(face, vec2(0, 2), vec2(0.5, 2), 0.95))
}

// The figurehead is a skull.
fn prow(below: Rgb, stage: Stage, place: Vec2) -> Rgb {
  (lantern, face, skull) = (lantern_at(stage), mirrored(place), outside_skull(place))
  hollows = min(
    disc(face, 0.95, 0.3, 0.62),
    min(disc(face, 0, 1.3, 0.26), stroke(face, vec2(0.4, 2.3), vec2(0.4, 3), 0.08)),
  )
  flame = (2.2 + noise(vec2(stage.time * 6, 3))) / (0.15 + (place - lantern).length_squared())
  below
      .mix(ash, stage.inside(outside_pole(place, lantern)))
      .mix(bone * (0.45 - skull * 0.2 - place.y * 0.08), stage.inside(skull))
      .mix(ash * 0.05, stage.inside(max(hollows, skull)))
    + lamplight * flame * 0.45
}
