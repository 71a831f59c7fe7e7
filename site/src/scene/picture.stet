// Puts a frame together. Whatever glows is drawn first, and a blurred copy of it then lights the
// water and the timbers.
import browser
import graphics { Frame, RenderPass, Texture }
import shading { Rgb, Vec2, black, exp, transparent, vec2 }
import ./banks
import ./boat
import ./charon
import ./fittings
import ./flotsam { Flotsam }
import ./river
import ./shades { Shades }
import ./spyglass { Spyglass }
import ./stage { Stage }

const glow_pixels = 256
const lens_pixels = 640
const blur_taps = 8

// Neither the wake nor the lantern shows any farther to the side than this.
const ferry_reach = 120

// `halo` is a slight blur of `figures`, and `glow` is a wide one.
data Layers { figures: Texture, magnified: Texture, halo: Texture, glow: Texture }

pub fn draw(
  canvas: HTMLCanvasElement,
  stage: Stage,
  shades: Shades,
  things: List<Flotsam>,
  lens: Spyglass,
) {
  var frame = Frame.new(canvas)
  figures = frame.render_to_texture(
    frame.width,
    frame.height,
    transparent,
    (edit pass) => draw_figures(edit pass, stage, shades, things),
  )
  magnified = frame.render_to_texture(lens_pixels, lens_pixels, transparent, (edit pass) => {
    if lens.is_raised() {
      draw_figures(edit pass, lens.close_up(stage, lens_pixels), shades, things)
    }
  })

  halo = blurred(edit frame, figures, vec2(1.6, 1.6) / stage.camera().size)
  glow = blurred(edit frame, halo, vec2(13, 13) / stage.camera().size)
  layers = Layers { figures, magnified, halo, glow }
  frame.render_to_screen(
    black,
    (edit pass) => pass.fill(pixel => layers.color_at(stage, lens, pixel.uv)),
  )
}

fn Layers.color_at(self, stage: Stage, lens: Spyglass, spot: Vec2) -> Rgb {
  var at = stage.from_window(spot)
  var figure = @figures.sample(spot) + @halo.sample(spot).rgb().with_alpha(0) * 0.28
  on_lens = lens.on_lens(stage, at)
  if lens.is_raised() and on_lens.length() < 1 {
    at = lens.close_up(stage, lens_pixels).from_window(on_lens / 2 + 0.5)
    figure = @magnified.sample(on_lens / 2 + 0.5)
  }

  crowded = backdrop(stage, at, @glow) * (1 - figure.a) + figure.rgb()
  scene = if at.x.abs() > ferry_reach {
    crowded
  } else {
    charon.over(crowded, stage, stage.to_deck(at))
  }

  color = if lens.is_raised() { spyglass.framed(scene, on_lens) } else { scene }
  vignette = 1.1 - (spot - 0.5).length_squared()
  (color * vignette).map(developed)
}

fn draw_figures(edit pass: RenderPass, stage: Stage, shades: Shades, things: List<Flotsam>) {
  pass.camera = stage.camera()
  shades.draw(edit pass, stage)
  flotsam.draw(edit pass, stage, things)
}

// Deepens the shadows, and lets the brightest colours fade gently to white.
fn developed(amount: F32) -> F32 { (1 - exp(max(amount, 0) * -1.6)).pow(1.12) }

fn backdrop(stage: Stage, at: Vec2, glow: Texture) -> Rgb {
  ripple = river.ripple(stage, at)
  reflected = glow.sample(stage.to_window(at + ripple * vec2(14, 4))).rgb()
  water = river.water(stage, at, ripple, reflected) + river.mist(stage, at)
  light = glow.sample(stage.to_window(at)).rgb()
  land = banks.over(water, stage, at, light)
  if at.x.abs() > ferry_reach { return land }
  fittings.over(boat.over(land, stage, at, light), stage, stage.to_deck(at))
}

// `reach` is a share of the picture's width and height.
fn blurred(edit frame: Frame, sharp: Texture, reach: Vec2) -> Texture {
  wide = smeared(edit frame, sharp, vec2(reach.x, 0))
  smeared(edit frame, wide, vec2(0, reach.y))
}

fn smeared(edit frame: Frame, sharp: Texture, reach: Vec2) -> Texture {
  frame.render_to_texture(glow_pixels, glow_pixels, transparent, (edit pass) => pass.fill(pixel => {
    var sum = black, total: F32 = 0
    for tap in -blur_taps..=blur_taps {
      offset = F32(tap) / blur_taps
      weight = exp(offset * offset * -3)
      sum += sharp.sample(pixel.uv + reach * offset).rgb() * weight
      total += weight
    }

    sum / total
  }))
}
