// Ghostly line drawings. A shape is given by the distance to its edge, which is negative inside it.
import shading { Rgb, Rgba, Vec2, abs, black, direction, exp, saturate, transparent, vec2 }

// The colour of one pixel, as shapes are laid over each other.
pub data Sketch { pixel: F32, tint: Rgb, color: Rgba = transparent }

// A shape with a bright outline. `tone` is how brightly it's filled.
pub fn Sketch.shape(edit self, distance: F32, tone: F32) {
  @paint(distance, @tint * (tone + exp(min(distance, 0) * 16) * 0.3))
  @line(distance)
}

pub fn Sketch.line(edit self, distance: F32) { @light(abs(distance) - 0.01) }

pub fn Sketch.light(edit self, distance: F32) { @paint(distance, @tint * 1.7 + 0.22) }

pub fn Sketch.dark(edit self, distance: F32) { @paint(distance, black) }

pub fn Sketch.paint(edit self, distance: F32, color: Rgb) {
  @color = @color.mix(color.opaque(), saturate(0.5 - distance / @pixel))
}

pub fn disc(at: Vec2, x: F32, y: F32, radius: F32) -> F32 { (at - vec2(x, y)).length() - radius }

pub fn oval(at: Vec2, centre: Vec2, radii: Vec2) -> F32 {
  scaled = (at - centre) / radii
  (scaled.length() - 1) * (scaled.length() + 0.001) / ((scaled / radii).length() + 0.001)
}

pub fn slab(at: Vec2, centre: Vec2, half_size: Vec2) -> F32 {
  beyond = (at - centre).abs() - half_size
  beyond.max(Vec2.zero()).length() + min(max(beyond.x, beyond.y), 0)
}

pub fn stroke(at: Vec2, from: Vec2, to: Vec2, radius: F32) -> F32 {
  along = saturate((at - from).dot(to - from) / (to - from).length_squared())
  (at - from.mix(to, along)).length() - radius
}

// Two shapes as one, with the corner between them rounded off.
pub fn merged(a: F32, b: F32) -> F32 { min(a, b) - saturate(1 - abs(a - b) / 0.1).powi(2) * 0.025 }

// Whatever is drawn at the place that this returns appears turned clockwise.
pub fn turned(at: Vec2, angle: F32) -> Vec2 { at.rotate(direction(-angle)) }

// Whatever is drawn on the right at the place that this returns appears on the left too.
pub fn mirrored(at: Vec2) -> Vec2 { vec2(abs(at.x), at.y) }
