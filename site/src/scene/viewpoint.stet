// Where Charon is looking. It follows the ferry smoothly from one tick to the next.
import shading { Vec2, mix, vec2 }
import ../rules/course { river_width }
import ../rules/crowd { ticks_per_second }
import ../rules/deck { in_metres }
import ../rules/ferry { Ferry }
import ../rules/phase { Phase }
import ./flotsam { foreseen_reach }
import ./stage { Stage }

const least_width = 108

// How far astern the picture is centred, and how much of the river's length it shows.
table framing_for(phase: Phase) -> (F32, F32) {
  :boarding or :ready or :last_call => (10, 162)
  :sailing or :swamped              => (-3, 118)
  :landing                          => (-36, 170)
  :returning                        => (0, 190)
  :dawn                             => (-72, 250)
}

pub type Viewpoint { before: Stage, latest: Stage }

pub fn Viewpoint.of(ferry: Ferry) -> Viewpoint {
  Viewpoint { before: stage_of(ferry), latest: stage_of(ferry) }
}

fn stage_of(ferry: Ferry) -> Stage {
  (astern, span) = framing_for(ferry.phase)
  Stage {
    astern,
    span,
    time: F32(ferry.ticks) / ticks_per_second,
    travelled: in_metres(ferry.distance),
    river_width: if ferry.sights.is_empty() { 1000 } else { in_metres(river_width(ferry.sights)) },
    lean: in_metres(ferry.lean()),
    freeboard: in_metres(ferry.freeboard()),
    aboard: F32(ferry.census.aboard.size),
    flood: F32(ferry.percent_flooded()) / 100,
    way: if ferry.phase is :sailing | :returning { 1 } else { 0 },
    sunk: if ferry.phase == :swamped { 1 } else { 0 },
    hush: if ferry.lures().is_empty() { 0 } else { 1 },
    peering: if ferry.phase.is_at_jetty() { 1 } else { 0 },
    unloading: if ferry.phase == :landing { 1 } else { 0 },
  }
}

// Call this after each tick. Whatever would jump with the ferry's phase is eased instead.
pub fn Viewpoint.follow(edit self, ferry: Ferry) {
  @before = @latest
  now = stage_of(ferry)
  Stage { astern, span, way, sunk, hush, peering, unloading, .. } = @before + (now - @before) * 0.05
  @latest = Stage { ..now, astern, span, way, sunk, hush, peering, unloading }
}

// `progress` is how far the picture has come from the tick before to the latest, from 0 to 1.
// `covered` is the share of the window that panels take at each side, and at the top.
pub fn Viewpoint.stage(self, pixels: Vec2, progress: F32, covered: Vec2 = Vec2.zero()) -> Stage {
  change = @latest - @before
  between = @before + change * progress

  // A narrow window shows more of the river's length, so that the sights still fit in it.
  usual = max(between.span / pixels.y, least_width / pixels.x)

  // At the jetty, Charon stands back until they clear the panels too, if those leave any room.
  room = (vec2(0.5, 0.5) - covered).max(vec2(0.05, 0.05)) * pixels
  needed = ((foreseen_reach + vec2(0, between.astern)) / room).max_abs_component()
  pixel = mix(usual, max(usual, needed), between.peering)
  Stage {
    ..between,
    span: pixels.y * pixel,
    width: pixels.x * pixel,
    pixel,
    lag: (1 - progress) / ticks_per_second,
    boarding_rate: change.aboard * ticks_per_second,
  }
}
