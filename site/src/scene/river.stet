// The Styx: black water, slow eddies, mist, and the ferry's wake.
import shading { Rgb, Vec2, exp, noise, rgb, sin, smoothstep, vec2 }
import ./colors { foam }
import ./stage { Stage }

// Which way the surface tilts, which bends whatever is reflected in it.
pub fn ripple(stage: Stage, at: Vec2) -> Vec2 {
  bed = stage.to_riverbed(at) * vec2(0.16, 0.5)
  vec2(noise(bed + vec2(stage.time * 0.4, 0)), noise(bed * 1.7 + vec2(9, stage.time * 0.7))) - 0.5
}

// `light` is the glow of whatever is near.
pub fn water(stage: Stage, at: Vec2, ripple: Vec2, light: Rgb) -> Rgb {
  bed = stage.to_riverbed(at)
  swirl = noise(bed * 0.035 + vec2(stage.time * 0.03, 0))
  eddy = noise(bed * vec2(0.03, 0.07) + vec2(swirl * 2.2 - stage.time * 0.05, swirl * 1.5))

  // The contours of the eddies show as fine threads of current.
  thread = smoothstep(0.86, 1, sin(eddy * 46 + ripple.x * 2.5)) * smoothstep(0.2, 0.8, swirl)

  // The six colours blur to a brownish grey, which the water turns cool.
  vivid = light * 1.3
    - min(light.r, min(light.g, light.b)) * 0.6
    + rgb(-0.5, 0, 0.5) * min(light.r, light.b)
  glint = smoothstep(0.05, 0.5, ripple.x + ripple.y)
  rgb(0.001, 0.003, 0.008).mix(rgb(0.002, 0.013, 0.022), eddy)
    + rgb(0.004, 0.017, 0.024) * thread
    + vivid * (0.1 + glint * 0.7 + thread * 0.5)
}

// `outside` is how far the water is from the hull.
pub fn wake(stage: Stage, at: Vec2, outside: F32) -> Rgb {
  churn = noise(stage.to_riverbed(at) * vec2(0.9, 0.25))
  reach = 1.6 + stage.way * smoothstep(-70, 60, at.y) * 7
  waves = smoothstep(0.5, 1, sin(outside * 1.5 - stage.time * 2.4 + churn * 2.5))
  collar = exp(-outside * 1.1) * (0.1 + stage.way * 0.5) * churn
  foam * (waves * exp(-outside / reach) * churn * 0.13 + collar * 0.6)
}

pub fn mist(stage: Stage, at: Vec2) -> Rgb {
  drift = stage.to_riverbed(at) * vec2(0.012, 0.026) + vec2(stage.time * 0.025, 0)
  thickness = noise(drift) * 0.65 + noise(drift * 2.9 + 5) * 0.35
  rgb(0.008, 0.01, 0.022) * smoothstep(0.4, 0.95, thickness)
}
