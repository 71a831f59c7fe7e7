// How one shade looks: a round head, and a tail that streams out behind it when it runs.
import gpu
import graphics { RenderPass }
import shading { Rgb, Rgba, Vec2, abs, mix, saturate, sin, smoothstep, vec2 }
import ../rules/longings { Shade, longing_of, quirk }
import ./colors { glow_of }
import ./stage { Stage }

pub data Wisp { shade: Shade, at: Vec2, velocity: Vec2, brightness: F32 }

// In `within`, the head is a circle of radius 1 at the origin, and the tail runs down the y axis.
data Corner { within: Vec2, color: Rgb, flutter: F32 }

const head_radius: F32 = 0.17
const tail_end: F32 = 2.2

pub fn draw<T: Plain>(
  edit pass: RenderPass,
  stage: Stage,
  items: gpu.Buffer<T>,
  wisp_of: pure fn(Size, T) -> Wisp?,
) {
  pass.draw(
    :triangles,
    items.size * 6,
    1,
    :premultiplied,
    (vertex, _) => {
      // Each wisp is a quad, whose two triangles have the corners 0, 1, 2 and 1, 2, 3.
      (index, of_six) = (u32.wrap(vertex) / 6, u32.wrap(vertex) % 6)
      number = of_six % 3 + of_six / 3
      wisp = try wisp_of(index, try items.items().get(index))
      within = vec2(if number % 2 == 0 { -1 } else { 1 }, if number < 2 { -1 } else { tail_end })
      (stage.camera().project(place(stage, wisp, within)), corner(stage, wisp, within))
    },
    (_, blended, _) => color(blended, closeness(stage)),
  )
}

// A shade is never drawn much smaller than a pixel, or it would flicker.
fn drawn_radius(stage: Stage) -> F32 { max(head_radius, stage.pixel * 0.9) }

// This is 1 when shades are drawn large enough to have faces, and 0 when they're specks.
fn closeness(stage: Stage) -> F32 { smoothstep(5, 12, head_radius / stage.pixel) }

fn place(stage: Stage, wisp: Wisp, within: Vec2) -> Vec2 {
  tailward = (vec2(0, mix(2.5, 14, closeness(stage))) - wisp.velocity).normalize_or_zero()
  stretch =
    saturate(within.y) * min(wisp.velocity.length(), 30) * mix(0.045, 0.006, closeness(stage))
  wisp.at
    + (tailward.perpendicular() * within.x + tailward * within.y) * drawn_radius(stage)
    + tailward * stretch
}

fn corner(stage: Stage, wisp: Wisp, within: Vec2) -> Corner {
  own = quirk(wisp.shade, :sparkle)
  twinkle = 0.55 + own.powi(4) * 1.8 + sin(stage.time * 2 + own * 90) * 0.2

  // One that's drawn too large is dimmed, or the crowd would wash out in a small window.
  dimming = (head_radius / drawn_radius(stage)).pow(0.7)
  color = (glow_of(longing_of(wisp.shade)) + 0.02) * (wisp.brightness * twinkle * dimming)
  Corner { within, color, flutter: own * 40 - stage.time * 7 }
}

fn color(at: Corner, close: F32) -> Rgba {
  y = at.within.y
  x = at.within.x + sin(y * 2.5 + at.flutter) * saturate(y * 0.5) * 0.25
  body = if y < 0 { vec2(x, y).length() } else { abs(x) + y * y * 0.2 }
  cover = smoothstep(1, mix(0.7, 0.9, close), body) * smoothstep(2.6, 0, y)
  features = mix(1, face(at) * (0.75 + min(body, 1).powi(6) * 1.3), close)

  // A shade hides only part of what's behind it, so a thick crowd is a bright one.
  (at.color * (cover * features)).with_alpha(cover * mix(0.65, 1, close))
}

// This is 0 in the eyes and the mouth, which never stops moving.
fn face(at: Corner) -> F32 {
  eye = vec2(abs(at.within.x) - 0.34, (at.within.y + 0.15) * 0.7).length()
  mouth = vec2(at.within.x, (at.within.y - 0.42) * (1.5 + sin(at.flutter * 0.6) * 0.7)).length()
  smoothstep(0.14, 0.21, min(eye, mouth))
}
