// Each shade is a round head with a tail, which streams out behind it when it runs.
import gpu
import graphics { Fragment, RenderPass }
import shading { Quad, Rgb, Rgba, Vec2, abs, saturate, sin, smoothstep, vec2 }
import ../rules/census { Passenger }
import ../rules/longings { Shade, longing_of, quirk }
import ./colors { glow_of }
import ./stage { Stage }

pub fn draw_passengers(edit pass: RenderPass, stage: Stage, aboard: gpu.Buffer<Passenger>) {
  pass.draw_quads(
    aboard,
    :alpha,
    passenger => {
      stance = passenger.stance
      outline(
        stage,
        stage.from_deck(stance.place() - stance.velocity() * stage.lag),
        stance.velocity(),
      )
    },
    (pixel, passenger) => wisp(stage, pixel, passenger.shade, 0.62 + passenger.stance.thrill * 1.1),
  )
}

// A shade is never drawn much smaller than a pixel, or it would flicker.
pub fn outline(stage: Stage, head: Vec2, velocity: Vec2) -> Quad {
  radius = max(0.2, stage.pixel * 1.05)
  heading = (velocity + vec2(0, -1.5)).normalize_or_zero()
  tail = radius * 0.6 + min(velocity.length(), 30) * 0.035
  Quad {
    center: head - heading * tail,
    across: heading.perpendicular() * radius,
    down: heading * -(radius + tail),
  }
}

pub fn wisp(stage: Stage, pixel: Fragment, shade: Shade, brightness: F32) -> Rgba {
  own = quirk(shade, 3)

  // The head is a circle of radius 1 at the origin, and the tail ends at a y of 2.2.
  y = pixel.uv.y * 3.2 - 1
  x = pixel.uv.x * 2 - 1 + sin(y * 2.5 - stage.time * 7 + own * 40) * saturate(y * 0.5) * 0.25
  body = if y < 0 { vec2(x, y).length() } else { abs(x) + y * y * 0.2 }
  twinkle = 0.75 + own * own * 0.8 + sin(stage.time * 2 + own * 90) * 0.2
  (glow_of(longing_of(shade)) * (brightness * twinkle)).with_alpha(
    smoothstep(1, 0.7, body) * smoothstep(2.6, 0, y)
  )
}
