// What every shader needs to know about this frame. The scene is measured in metres from the middle
// of the ferry, whose bow points up the screen.
import shading { Camera2d, Vec2, cos, sin, vec2 }

// `pixel` is the width of one pixel, and `lag` is how many seconds the picture is behind the latest
// tick. `lean` and `freeboard` are the rules' own, in metres. `way`,
// `flood` and `sunk` go from 0 to 1, as the ferry gathers speed, fills with water and goes under.
// `hush` does so when a rush begins, and dims the bystanders so that the rush stands out.
pub data Stage {
  camera: Camera2d,
  pixel: F32,
  time: F32,
  lag: F32,
  travelled: F32,
  way: F32,
  lean: F32,
  freeboard: F32,
  flood: F32,
  sunk: F32,
  hush: F32,
}

// The true angle would be too slight to see from above, so the picture exaggerates it.
pub fn Stage.roll(self) -> F32 { shading.tanh(@lean * 1.2) * 0.34 }

// Where a place on the deck appears. The high side is nearer to the eye, and so looks larger.
pub fn Stage.from_deck(self, place: Vec2) -> Vec2 {
  roll = @roll()
  vec2(place.x * cos(roll), place.y) / (1 + place.x * sin(roll) / 80) + vec2(sin(roll) * 18, 0)
}

// The reverse of `from_deck`.
pub fn Stage.to_deck(self, at: Vec2) -> Vec2 {
  roll = @roll()
  across = at.x - sin(roll) * 18
  x = across / (cos(roll) - across * sin(roll) / 80)
  vec2(x, at.y * (1 + x * sin(roll) / 80))
}

// A place on the riverbed, which slides astern as the ferry goes.
pub fn Stage.to_riverbed(self, at: Vec2) -> Vec2 { at - vec2(0, @travelled) }

// 1 inside a shape and 0 outside it, given the distance to its edge.
pub fn Stage.inside(self, distance: F32) -> F32 { shading.saturate(0.5 - distance / @pixel) }
