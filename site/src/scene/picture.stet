// Puts a frame together. Whatever glows is drawn first, and a blurred copy of it then lights the
// water and the timbers.
import browser
import gpu
import graphics { Fragment, Frame, Texture }
import shading { Rgb, Vec2, black, exp, transparent, vec2 }
import ../rules/ferry { Ferry }
import ./boat
import ./river
import ./shades
import ./stage { Stage }

const glow_pixels = 256
const blur_taps = 8

pub fn draw(canvas: HTMLCanvasElement, ferry: Ferry, stage: Stage) {
  var frame = Frame.new(canvas)
  figures = frame.render_to_texture(frame.width, frame.height, transparent, (edit pass) => {
    pass.camera = stage.camera
    shades.draw_passengers(edit pass, stage, gpu.Buffer.of(ferry.census.aboard))
  })

  halo = blurred(edit frame, figures, vec2(1.6, 1.6) / stage.camera.size)
  glow = blurred(edit frame, halo, vec2(13, 13) / stage.camera.size)
  frame.render_to_screen(black, (edit pass) => {
    pass.camera = stage.camera
    pass.fill(pixel => {
      figure = figures.sample(pixel.uv)
      color = backdrop(stage, pixel, glow) * (1 - figure.a)
        + figure.rgb()
        + halo.sample(pixel.uv).rgb() * 0.28
      color.map(amount => 1 - exp(amount * -1.25))
    })
  })
}

fn backdrop(stage: Stage, pixel: Fragment, glow: Texture) -> Rgb {
  at = pixel.position_2d()
  ripple = river.ripple(stage, at)
  reflected = glow.sample(pixel.uv + ripple * vec2(14, 4) / stage.camera.size).rgb()
  water = river.water(stage, at, ripple, reflected) + river.mist(stage, at)
  boat.over(water, stage, at, glow.sample(pixel.uv).rgb())
}

// `reach` is a share of the picture's width and height.
fn blurred(edit frame: Frame, sharp: Texture, reach: Vec2) -> Texture {
  wide = smeared(edit frame, sharp, vec2(reach.x, 0))
  smeared(edit frame, wide, vec2(0, reach.y))
}

fn smeared(edit frame: Frame, sharp: Texture, reach: Vec2) -> Texture {
  frame.render_to_texture(glow_pixels, glow_pixels, transparent, (edit pass) => pass.fill(pixel => {
    var sum = black, total: F32 = 0
    for tap in -blur_taps..=blur_taps {
      offset = F32(tap) / blur_taps
      weight = exp(offset * offset * -3)
      sum += sharp.sample(pixel.uv + reach * offset).rgb() * weight
      total += weight
    }

    sum / total
  }))
}
