// Places on the ferry and in the river. The rules measure them in whole millimetres.
import shading { Vec2, vec2 }

pub const metre = 1000
pub const half_beam = 30 * metre
pub const half_length = 44 * metre

// How far the middle of the deck is from a bank that the ferry is moored to.
pub const mooring = half_length + 4 * metre

pub table Side | sign: Int {
  left         | -1
  right        | 1
}

pub fn Side.of(x: Int) -> Side {
  claim result.sign * x >= 0

  if x < 0 { :left } else { :right }
}

pub fn Side.opposite(self) -> Side {
  claim result != self

  if self == :left { :right } else { :left }
}

pub type Across = i32 where -half_beam <= it <= half_beam
pub type Along = i32 where -half_length <= it <= half_length

// Where a passenger stands, from the middle of the deck: x runs to the right, and y to the stern.
// The other fields are only for walking. They're in metres and seconds, and `thrill` is from 0
// to 1.
pub data Stance {
  x: Across,
  y: Along,
  speed_x: F32 = 0,
  speed_y: F32 = 0,
  goal_x: F32 = 0,
  goal_y: F32 = 0,
  thrill: F32 = 0,
}

pub fn in_metres(millimetres: Int) -> F32 { F32(millimetres) / metre }

pub fn Stance.place(self) -> Vec2 { vec2(F32(@x), F32(@y)) * 0.001 }

pub fn Stance.velocity(self) -> Vec2 { vec2(@speed_x, @speed_y) }

pub fn Stance.goal(self) -> Vec2 { vec2(@goal_x, @goal_y) }

pub fn Stance.aim_for(edit self, goal: Vec2) { (@goal_x, @goal_y) = (goal.x, goal.y) }

// Steps to a place in metres, or as near to it as the rails allow.
pub fn Stance.move_to(edit self, place: Vec2) {
  @y = Along((place.y * metre).to_int_clamped(-half_length, half_length))
  rail = (rail_at(place.y) * metre).to_int_clamped(0, half_beam)
  @x = Across((place.x * metre).to_int_clamped(-rail, rail))
}

// How many metres it is from the keel to either rail. The deck narrows to a point at each end.
pub fn rail_at(y: F32) -> F32 {
  taper = (y * (1 / in_metres(half_length))).powi(2)
  in_metres(half_beam) * (1 - taper * (0.35 + taper * 0.65))
}

pub fn Stance.is_at_rail(self, side: Side) -> Bool {
  claim if result { side.sign * @x > 0 }

  side.sign * @x > 0 and @place().x.abs() > rail_at(@place().y) - 1.2
}

pub fn Stance.is_at_bow(self) -> Bool { @y < 2 * metre - half_length }

expect Side.of(-200) == :left and Side.of(200) == :right
expect rail_at(0) == 30 and rail_at(44) == 0 and rail_at(-44) == 0
expect Stance { x: -29_500, y: 0 }.is_at_rail(:left)
expect not Stance { x: -29_500, y: 0 }.is_at_rail(:right)
expect not Stance { x: -28_000, y: 0 }.is_at_rail(:left)

// Halfway to the bow, the rail has curved in to about 26.2 metres.
expect Stance { x: 25_100, y: -22_000 }.is_at_rail(:right)
expect not Stance { x: 24_800, y: -22_000 }.is_at_rail(:right)
