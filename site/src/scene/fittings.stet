// Charon's sweep at the stern, and the lantern that hangs from the prow.
import shading { Rgb, Vec2, noise, rgb, sin, vec2 }
import ./colors { lamplight }
import ./sketch { disc, merged, mirrored, slab, stroke, turned }
import ./stage { Stage }

const ash = rgb(0.13, 0.06, 0.022)
const bone = rgb(0.62, 0.52, 0.36)

// `place` is measured on the deck, so that these lean with it.
pub fn over(below: Rgb, stage: Stage, place: Vec2) -> Rgb {
  fitted = if place.y > 0 {
    sweep(below, stage, place - vec2(7, 41.5))
  } else {
    prow(below, stage, place + vec2(0, 48))
  }

  fitted.mix(below, stage.sunk * 0.85)
}

fn sweep(below: Rgb, stage: Stage, place: Vec2) -> Rgb {
  oar = turned(place, shading.mix(-1.35, sin(stage.time * 1.4) * 0.4 - 0.35, stage.way))
  outline = merged(
    stroke(oar, Vec2.zero(), vec2(0, 12), 0.4),
    slab(oar, vec2(0, 16), vec2(oar.y * 0.1 - 0.9, 5)) - 0.3,
  )
  below
    .mix(ash * (0.7 - outline * 0.6 + noise(oar * vec2(4, 0.3)) * 0.5), stage.inside(outline))
    .mix(bone * 0.6, stage.inside(place.length() - 0.9))
}

// The figurehead is a skull. The lantern hangs plumb, and so swings out toward the low side.
fn prow(below: Rgb, stage: Stage, place: Vec2) -> Rgb {
  lantern = vec2(stage.roll() * 12 + sin(stage.time * 1.7) * 0.4, -5.2)
  face = mirrored(place)
  skull = min(disc(face, 0, 0, 2.3), stroke(face, vec2(0, 2), vec2(0.5, 2), 0.95))
  hollows = min(
    disc(face, 0.95, 0.3, 0.62),
    min(disc(face, 0, 1.3, 0.26), stroke(face, vec2(0.4, 2.3), vec2(0.4, 3), 0.08)),
  )
  flame = (2.2 + noise(vec2(stage.time * 6, 3))) / (0.15 + (place - lantern).length_squared())
  below
      .mix(ash, stage.inside(stroke(place, Vec2.zero(), lantern, 0.25)))
      .mix(bone * (0.45 - skull * 0.2 - place.y * 0.08), stage.inside(skull))
      .mix(ash * 0.05, stage.inside(max(hollows, skull)))
    + lamplight * flame * 0.45
}
