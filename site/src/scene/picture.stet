// Puts a frame together. Whatever glows is drawn first, and a blurred copy of it then lights the
// water and the timbers.
import browser
import graphics { Fragment, Frame, Texture }
import shading { Rgb, Vec2, black, exp, transparent, vec2 }
import ./banks
import ./boat
import ./fittings
import ./flotsam { Flotsam }
import ./river
import ./shades { Shades }
import ./stage { Stage }

const glow_pixels = 256
const blur_taps = 8

// Neither the wake nor the lantern shows any farther to the side than this.
const ferry_reach = 120

pub fn draw(canvas: HTMLCanvasElement, shades: Shades, things: List<Flotsam>, stage: Stage) {
  var frame = Frame.new(canvas)
  figures = frame.render_to_texture(frame.width, frame.height, transparent, (edit pass) => {
    pass.camera = stage.camera()
    shades.draw(edit pass, stage)
    flotsam.draw(edit pass, stage, things)
  })

  halo = blurred(edit frame, figures, vec2(1.6, 1.6) / stage.camera().size)
  glow = blurred(edit frame, halo, vec2(13, 13) / stage.camera().size)
  frame.render_to_screen(black, (edit pass) => {
    pass.camera = stage.camera()
    pass.fill(pixel => {
      figure = figures.sample(pixel.uv)
      color = backdrop(stage, pixel, glow) * (1 - figure.a)
        + figure.rgb()
        + halo.sample(pixel.uv).rgb() * 0.28
      (color * (1.1 - (pixel.uv - 0.5).length_squared())).map(developed)
    })
  })
}

// Deepens the shadows, and lets the brightest colours fade gently to white.
fn developed(amount: F32) -> F32 { (1 - exp(max(amount, 0) * -1.6)).pow(1.12) }

fn backdrop(stage: Stage, pixel: Fragment, glow: Texture) -> Rgb {
  at = pixel.position_2d()
  ripple = river.ripple(stage, at)
  reflected = glow.sample(pixel.uv + ripple * vec2(14, 4) / stage.camera().size).rgb()
  water = river.water(stage, at, ripple, reflected) + river.mist(stage, at)
  light = glow.sample(pixel.uv).rgb()
  land = banks.over(water, stage, at, light)
  if at.x.abs() > ferry_reach { return land }
  fittings.over(boat.over(land, stage, at, light), stage, stage.to_deck(at))
}

// `reach` is a share of the picture's width and height.
fn blurred(edit frame: Frame, sharp: Texture, reach: Vec2) -> Texture {
  wide = smeared(edit frame, sharp, vec2(reach.x, 0))
  smeared(edit frame, wide, vec2(0, reach.y))
}

fn smeared(edit frame: Frame, sharp: Texture, reach: Vec2) -> Texture {
  frame.render_to_texture(glow_pixels, glow_pixels, transparent, (edit pass) => pass.fill(pixel => {
    var sum = black, total: F32 = 0
    for tap in -blur_taps..=blur_taps {
      offset = F32(tap) / blur_taps
      weight = exp(offset * offset * -3)
      sum += sharp.sample(pixel.uv + reach * offset).rgb() * weight
      total += weight
    }

    sum / total
  }))
}
