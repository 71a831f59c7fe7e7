// What every shader needs to know about this frame. The scene is measured in metres from the middle
// of the ferry, whose bow points up the screen.
import shading { Camera2d, Vec2, cos, sin, vec2 }
import ../rules/deck { in_metres, mooring }

pub data Stage {
  // The picture is `width` by `span`, and its centre is `aside` and `astern` of the ferry's.
  width: F32 = 0,
  span: F32,
  aside: F32 = 0,
  astern: F32,
  pixel: F32 = 0,

  // `lag` is how many seconds the picture is behind the latest tick.
  time: F32,
  lag: F32 = 0,

  // These come from the rules. The rate is in shades a second, and is negative while they leave.
  travelled: F32,
  river_width: F32,
  lean: F32,
  freeboard: F32,
  aboard: F32,
  boarding_rate: F32 = 0,

  // These go from 0 to 1, as the ferry gathers speed, fills with water, and goes under.
  way: F32,
  flood: F32,
  sunk: F32,

  // This does so when a rush begins, and dims the bystanders so that the rush stands out.
  hush: F32,

  // And these do when Charon peers ahead before a crossing, and while he's unloading after one.
  peering: F32,
  unloading: F32,
}

pub Stage is vector

pub fn Stage.camera(self) -> Camera2d {
  size = vec2(@width, @span)
  Camera2d { top_left: vec2(@aside, @astern) - size / 2, size }
}

// A spot in the window runs from (0, 0) to (1, 1).
pub fn Stage.from_window(self, spot: Vec2) -> Vec2 { @camera().top_left + spot * @camera().size }

pub fn Stage.to_window(self, at: Vec2) -> Vec2 { (at - @camera().top_left) / @camera().size }

pub fn Stage.near_bank(self) -> F32 { @travelled + in_metres(mooring) }

pub fn Stage.far_bank(self) -> F32 { @travelled - @river_width - in_metres(mooring) }

// The true angle would be too slight to see from above, so the picture exaggerates it.
pub fn Stage.roll(self) -> F32 { shading.tanh(@lean * 1.2) * 0.34 }

// How much of the ferry the water hides as it goes under. A little always shows through.
pub fn Stage.murk(self) -> F32 { @sunk * 0.85 }

// Where a place on the deck appears. The high side is nearer to the eye, and so looks larger.
pub fn Stage.from_deck(self, place: Vec2) -> Vec2 {
  roll = @roll()
  vec2(place.x * cos(roll), place.y) / (1 + place.x * sin(roll) / 80) + vec2(sin(roll) * 18, 0)
}

// The reverse of `from_deck`.
pub fn Stage.to_deck(self, at: Vec2) -> Vec2 {
  roll = @roll()
  across = at.x - sin(roll) * 18
  x = across / (cos(roll) - across * sin(roll) / 80)
  vec2(x, at.y * (1 + x * sin(roll) / 80))
}

// A place on the riverbed, which slides astern as the ferry goes.
pub fn Stage.to_riverbed(self, at: Vec2) -> Vec2 { at - vec2(0, @travelled) }

// 1 inside a shape and 0 outside it, given the distance to its edge.
pub fn Stage.inside(self, distance: F32) -> F32 { shading.saturate(0.5 - distance / @pixel) }
