// A lens that's strong enough to show the shades' faces.
import shading { Rgb, Vec2, abs, mix, rgb, smoothstep }
import ./stage { Stage }

// How many metres across the lens shows.
const field: F32 = 4.4

// The lens's radius once it's open, as a share of the window's height.
const radius: F32 = 0.19

// It stays up for this long after the pointer lets go, so that a tap is enough to use it.
const lingering_ticks = 30

// How far the brass reaches to each side of the lens's edge, as a share of its radius.
const rim: F32 = 0.04

// `spot` is where it's drawn in the window, and it goes to `aim` at the next tick. `opening` goes
// from 0 to 1 as it's raised.
pub type Spyglass {
  spot: Vec2 = Vec2.zero(),
  aim: Vec2 = Vec2.zero(),
  opening: F32 = 0,
  ticks_left: u32 = 0,
}

pub fn Spyglass.new() -> Spyglass { Spyglass {} }

pub fn Spyglass.raise(edit self, spot: Vec2) { (@aim, @ticks_left) = (spot, lingering_ticks) }

// `held` is where the pointer is, if it's down.
pub fn Spyglass.step(edit self, held: Vec2?) {
  if @ticks_left > 0 {
    if held is some(spot) { @raise(spot) } else { @ticks_left -= 1 }
  }

  @spot = @aim
  @opening = mix(@opening, if @ticks_left > 0 { 1 } else { 0 }, 0.5)
}

pub fn Spyglass.is_raised(self) -> Bool { @opening > 0.05 }

// The scene as it's seen through the lens, for a square picture that's `pixels` wide.
pub fn Spyglass.close_up(self, stage: Stage, pixels: F32) -> Stage {
  centre = stage.from_window(@spot)
  Stage {
    ..stage,
    aside: centre.x,
    astern: centre.y,
    width: field,
    span: field,
    pixel: field / pixels,
  }
}

// Where a place in the scene falls on the lens, whose rim is a circle of radius 1.
pub fn Spyglass.on_lens(self, stage: Stage, at: Vec2) -> Vec2 {
  (at - stage.from_window(@spot)) / (stage.span * radius * max(@opening, 0.01))
}

// Whether the lens or its rim is drawn at a place in the scene.
pub fn Spyglass.covers(self, stage: Stage, at: Vec2) -> Bool {
  @is_raised() and @on_lens(stage, at).length() < 1 + rim
}

// Adds the brass rim, and its shadow.
pub fn framed(scene: Rgb, on_lens: Vec2) -> Rgb {
  from_rim = abs(on_lens.length() - 1)
  brass = rgb(0.5, 0.28, 0.07) * (1.1 - from_rim * 24) * (1 - on_lens.y * 0.6)
  (scene * smoothstep(-0.05, 0.22, from_rim)).mix(brass, smoothstep(rim, 0.032, from_rim))
}
