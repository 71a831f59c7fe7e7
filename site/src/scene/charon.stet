// Charon, hooded and cloaked, working his oar at the stern.
import shading { Rgb, Vec2, abs, exp, noise, rgb, sin, smoothstep, vec2 }
import ./colors { ash, bone, lamplight }
import ./sketch { disc, merged, mirrored, oval, slab, stroke, turned }
import ./stage { Stage }

// He's drawn upright from his feet, which are on the stern rail. The oar turns in his lower hand.
const feet = vec2(6.5, 42.5)
const grip = vec2(3.6, -5)

// Nothing of him or his oar is any farther from his feet than this.
const reach = 30

const cloth = rgb(0.022, 0.02, 0.035)
const moonlight = rgb(0.42, 0.45, 0.6)

// `place` is measured on the deck, so that he leans with it.
pub fn over(below: Rgb, stage: Stage, place: Vec2) -> Rgb {
  at = place - feet
  if at.length() > reach { return below }
  body = swayed(stage, at)
  robed = face(cloaked(below, stage, body, cloak(body, stage.time)), stage, body - vec2(0, -10))
  rowing(robed, stage, at).mix(below, stage.murk())
}

// Whether `over` draws anything at a place.
pub fn covers(stage: Stage, place: Vec2) -> Bool {
  at = place - feet
  Rowing { oar, sleeves, hands, .. } = rowing_at(stage, at)
  min(min(cloak(swayed(stage, at), stage.time), oar), min(sleeves, hands)) < 0
}

fn pull(stage: Stage) -> F32 { sin(stage.time * 1.4) * stage.way }

// He sways from the ankles with each stroke.
fn swayed(stage: Stage, at: Vec2) -> Vec2 { at + vec2(at.y * (0.06 - pull(stage) * 0.05), 0) }

// The robe flares to a ragged hem, and the hood comes to a point.
fn cloak(at: Vec2, time: F32) -> F32 {
  hem = at.y - abs(sin(at.x * 2.2 + sin(time * 2) * 0.3)) * 0.6
  robe = max(stroke(at, vec2(0, -6.4), vec2(0, 2), 2.2 + max(at.y + 6.4, 0) * 0.16), hem)
  peak = stroke(at, vec2(0, -10.5), vec2(-0.7, -13.2), max(at.y + 13.3, 0) * 0.55)
  min(robe, min(oval(at, vec2(0, -10), vec2(1.9, 2.2)), max(peak, at.y + 10)))
}

// Dark cloth with a pale edge, so that it shows against both the crowd and the river.
fn cloaked(below: Rgb, stage: Stage, at: Vec2, outline: F32) -> Rgb {
  folds = 1 + sin(at.x * 26 / (13 + max(at.y, -8))) * smoothstep(-8, -2, at.y) * 0.7
  below.mix(cloth * folds + moonlight * exp(min(outline, 0) * 6), stage.inside(outline))
}

// There's nothing in the hood but two embers.
fn face(below: Rgb, stage: Stage, at: Vec2) -> Rgb {
  hollow = oval(at, vec2(0, 0.2), vec2(1.15, 1.45))
  eyes = disc(mirrored(at), 0.5, 0, 0.24)
  below
    .mix(moonlight * 0.3, stage.inside(hollow - 0.18))
    .mix(shading.black, stage.inside(hollow))
    .mix(lamplight * 4, stage.inside(eyes))
}

// A place as it's measured along the oar, and how far it is outside each of three shapes.
data Rowing { along: Vec2, oar: F32, sleeves: F32, hands: F32 }

fn rowing_at(stage: Stage, at: Vec2) -> Rowing {
  swing = shading.mix(-1.15, -0.6, stage.way) + pull(stage) * 0.3
  along = turned(at - grip, swing)
  oar = merged(
    stroke(along, vec2(0, -4.2), vec2(0, 13), 0.35),
    slab(along, vec2(0, 17), vec2(along.y * 0.1 - 1, 5)) - 0.3,
  )
  upper_grip = grip + turned(vec2(0, -3.2), -swing)
  sleeves = min(
    stroke(at, vec2(-1.2, -6.8), upper_grip - vec2(0.7, -0.2), 0.7),
    stroke(at, vec2(1.9, -7), grip - vec2(0.4, 0.5), 0.75),
  )
  hands = min((at - grip).length(), (at - upper_grip).length()) - 0.55
  Rowing { along, oar, sleeves, hands }
}

fn rowing(below: Rgb, stage: Stage, at: Vec2) -> Rgb {
  Rowing { along, oar, sleeves, hands } = rowing_at(stage, at)
  cloaked(below, stage, at, sleeves)
    .mix(ash * (1.2 - oar * 0.6 + noise(along * vec2(4, 0.3)) * 0.5), stage.inside(oar))
    .mix(bone, stage.inside(hands))
}
