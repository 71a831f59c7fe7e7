// Where Charon is looking. It follows the ferry smoothly from one tick to the next.
import shading { Camera2d, Vec2, mix, vec2 }
import ../rules/crowd { ticks_per_second }
import ../rules/deck { in_metres }
import ../rules/ferry { Ferry, Phase }
import ./stage { Stage }

// The picture is centred `astern` metres behind the middle of the ferry, and is `span` metres high.
data Framing { astern: F32, span: F32 }
Framing is vector

table framing_for(phase: Phase) -> Framing {
  :boarding or :ready  => Framing { astern: 19, span: 148 }
  :sailing or :swamped => Framing { astern: -4, span: 112 }
  :landing             => Framing { astern: -34, span: 170 }
  :returning           => Framing { astern: 0, span: 190 }
  :dawn                => Framing { astern: -62, span: 200 }
}

// A narrow window shows more of the river's length, so that the sights still fit beside the ferry.
const least_width: F32 = 108

// What the picture needs from one tick, in a form that can be blended with the next.
data Reading {
  framing: Framing,
  time: F32,
  travelled: F32,
  way: F32,
  lean: F32,
  freeboard: F32,
  flood: F32,
  sunk: F32,
  hush: F32,
}

Reading is vector

pub type Viewpoint { before: Reading, latest: Reading }

pub fn Viewpoint.of(ferry: Ferry) -> Viewpoint {
  first = Reading.of(ferry)
  Viewpoint { before: first, latest: first }
}

fn Reading.of(ferry: Ferry) -> Reading {
  Reading {
    framing: framing_for(ferry.phase),
    time: F32(ferry.ticks) / ticks_per_second,
    travelled: in_metres(ferry.distance),
    way: if ferry.phase is :sailing | :returning { 1 } else { 0 },
    lean: in_metres(ferry.lean()),
    freeboard: in_metres(ferry.freeboard()),
    flood: F32(ferry.percent_flooded()) / 100,
    sunk: if ferry.phase == :swamped { 1 } else { 0 },
    hush: if ferry.lures().is_empty() { 0 } else { 1 },
  }
}

// Call this after each tick. Whatever would jump with the ferry's phase is eased instead.
pub fn Viewpoint.follow(edit self, ferry: Ferry) {
  @before = @latest
  now = Reading.of(ferry)
  Reading { framing, way, sunk, hush, .. } = @before + (now - @before) * 0.05
  @latest = Reading { ..now, framing, way, sunk, hush }
}

// `progress` is how far the picture has come from the tick before to the latest, from 0 to 1.
pub fn Viewpoint.stage(self, pixels: Vec2, progress: F32) -> Stage {
  Reading { framing, time, travelled, way, lean, freeboard, flood, sunk, hush } =
    @before + (@latest - @before) * progress
  pixel = max(framing.span / pixels.y, least_width / pixels.x)
  size = pixels * pixel
  camera = Camera2d { top_left: vec2(0, framing.astern) - size / 2, size }
  lag = (1 - progress) / ticks_per_second
  Stage { camera, pixel, time, lag, travelled, way, lean, freeboard, flood, sunk, hush }
}
