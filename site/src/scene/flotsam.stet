// Puts the sights and the tossed items in the river, with rings spreading from each.
import gpu
import graphics { RenderPass }
import shading { Quad, Rgba, Vec2, exp, mix, saturate, sin, smoothstep, vec2 }
import ../rules/course { Sight }
import ../rules/crowd { ticks_per_second }
import ../rules/deck { half_length, in_metres }
import ../rules/ferry { Ferry, Toss }
import ../rules/longings { Longing }
import ./colors { foam, glow_of }
import ./items
import ./sights
import ./sketch { Sketch, turned }
import ./stage { Stage }

const sight_radius: F32 = 11.5
const item_radius: F32 = 7
const flight_seconds: F32 = 0.55

// How much farther the rings spread than the drawing does.
const ring_reach: F32 = 1.6

// `afloat` is the seconds since it hit the water, and is negative while it's in the air.
pub data Flotsam { longing: Longing, is_sight: Bool, at: Vec2, radius: F32, afloat: F32 }

pub fn around(ferry: Ferry, stage: Stage) -> List<Flotsam> {
  List.filled_by(ferry.sights.size, turn => drifting(stage, ferry.sights[turn], turn))
    + ferry.tossed.map(toss => tossed(stage, toss))
}

// Before a crossing, the sights are all brought into view, dwindling into the distance in turn.
// These are how far out and ahead each one is then, and its radius. They curve round the bow, and
// are far enough apart for all five to be on one side.
table foreseen_at(turn: Int) -> (F32, F32, F32) {
  0    => (46, 12, 9.2)
  1    => (42, 31.5, 7.8)
  2    => (34.5, 46.5, 6.7)
  3    => (24, 56.5, 5.7)
  else => (12.5, 61.5, 4.9)
}

// How far out and ahead their drawings reach.
pub const foreseen_reach = vec2(57, 67.5)

fn drifting(stage: Stage, sight: Sight, turn: Int) -> Flotsam {
  (out, ahead, radius) = foreseen_at(turn)
  foreseen = vec2(F32(sight.side.sign) * out, -ahead)
  Flotsam {
    longing: sight.longing,
    is_sight: true,
    at: in_river(stage, sight.x(), sight.distance).mix(foreseen, stage.peering),
    radius: mix(sight_radius, radius, stage.peering),
    afloat: 99,
  }
}

// An item flies from the stern, and looks larger at the top of its arc.
fn tossed(stage: Stage, toss: Toss) -> Flotsam {
  seconds = max(stage.time - F32(toss.tossed_at) / ticks_per_second, 0)
  flown = saturate(seconds / flight_seconds)
  drifted = in_river(stage, toss.x, toss.splash)
    .mix(in_river(stage, toss.x, toss.distance), smoothstep(flight_seconds, 3, seconds))
  Flotsam {
    longing: toss.longing,
    is_sight: false,
    at: vec2(0, in_metres(half_length)).mix(drifted, flown),
    radius: item_radius * (1 + flown * (1 - flown) * 4),
    afloat: seconds - flight_seconds,
  }
}

fn in_river(stage: Stage, x: Int, distance: Int) -> Vec2 {
  vec2(in_metres(x), stage.travelled - in_metres(distance))
}

pub fn draw(edit pass: RenderPass, stage: Stage, things: List<Flotsam>) {
  pass.draw_quads(
    gpu.Buffer.of(things),
    :premultiplied,
    thing => Quad.square(thing.at, thing.radius * ring_reach),
    (pixel, thing) => thing.color_at(stage, (pixel.position_2d() - thing.at) / thing.radius),
  )
}

fn Flotsam.color_at(self, stage: Stage, at: Vec2) -> Rgba {
  var pen = Sketch {
    pixel: stage.pixel / @radius,
    tint: glow_of(@longing),
    color: @rings(stage, at),
  }

  bobbing = turned(at, sin(stage.time * 1.3 + @at.x) * 0.08 + min(@afloat, 0) * 11)
  if @is_sight {
    sights.draw(edit pen, @longing, bobbing, stage.time)
  } else {
    items.draw(edit pen, @longing, bobbing, stage.time)
  }

  pen.color
}

fn Flotsam.rings(self, stage: Stage, at: Vec2) -> Rgba {
  out = at.length()
  ripples = smoothstep(0.8, 1, sin(out * 19 - stage.time * 3 + sin(at.x * 4 + at.y * 3) * 0.5))
  splash = smoothstep(0.14, 0, (out - 0.3 - @afloat * 1.3).abs()) * exp(max(@afloat, 0) * -2) * 3
  light = glow_of(@longing) * (ripples * 0.07 + 0.02) + foam * splash
  (light * smoothstep(ring_reach, 0.6, out) * shading.step(0, @afloat)).with_alpha(0)
}
