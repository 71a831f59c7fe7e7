// Each shade is a round head with a tail, which streams out behind it when it runs.
import gpu
import graphics { Fragment, RenderPass }
import shading { Quad, Rgb, Rgba, Vec2, abs, mix, saturate, sin, smoothstep, vec2 }
import ../rules/census { Passenger }
import ../rules/longings { Shade, longing_of, quirk }
import ./colors { glow_of }
import ./stage { Stage }

pub const unseen = Quad.square(Vec2.zero(), 0)

// Those who are rushing are drawn last, so that they pass in front.
pub fn draw_passengers(edit pass: RenderPass, stage: Stage, aboard: gpu.Buffer<Passenger>) {
  idle = mix(0.42, 0.15, stage.hush)
  for is_rushing in [false, true] {
    pass.draw_quads(
      aboard,
      :premultiplied,
      passenger => {
        stance = passenger.stance
        if (stance.thrill > 0.2) != is_rushing { return unseen }
        outline(
          stage,
          stage.from_deck(stance.place() - stance.velocity() * stage.lag),
          stance.velocity(),
        )
      },
      (pixel, passenger) => wisp(
        stage,
        pixel,
        passenger.shade,
        mix(idle, 1.15, passenger.stance.thrill),
      ),
    )
  }
}

// A shade is never drawn much smaller than a pixel, or it would flicker.
pub fn outline(stage: Stage, head: Vec2, velocity: Vec2) -> Quad {
  radius = max(0.17, stage.pixel * 0.9)
  heading = (velocity + vec2(0, -1.5)).normalize_or_zero()
  tail = radius * 0.6 + min(velocity.length(), 30) * 0.022
  Quad {
    center: head - heading * tail,
    across: heading.perpendicular() * radius,
    down: heading * -(radius + tail),
  }
}

pub fn wisp(stage: Stage, pixel: Fragment, shade: Shade, brightness: F32) -> Rgba {
  own = quirk(shade, 3)

  // The head is a circle of radius 1 at the origin, and the tail ends at a y of 2.2.
  y = pixel.uv.y * 3.2 - 1
  x = pixel.uv.x * 2 - 1 + sin(y * 2.5 - stage.time * 7 + own * 40) * saturate(y * 0.5) * 0.25
  body = if y < 0 { vec2(x, y).length() } else { abs(x) + y * y * 0.2 }
  twinkle = 0.55 + own.powi(4) * 1.8 + sin(stage.time * 2 + own * 90) * 0.2
  cover = smoothstep(1, 0.7, body) * smoothstep(2.6, 0, y)

  // A shade hides only part of what's behind it, so a thick crowd is a bright one.
  ((glow_of(longing_of(shade)) + 0.03) * (brightness * twinkle * cover)).with_alpha(cover * 0.6)
}
