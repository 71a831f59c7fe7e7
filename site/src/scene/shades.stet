// Draws the shades in each of their four places. Every one in the census has a wisp of its own.
import gpu
import graphics { RenderPass }
import math { pi }
import shading { direction, exp, mix, sign, sin, smoothstep, sqrt, vec2 }
import ../rules/census { Census, Passenger, Wader }
import ../rules/longings { Shade, longing_of, offset_in_crowd, quirk }
import ./banks
import ./stage { Stage }
import ./wisps { Wisp }

const queuers_per_metre = 52

// A copy of the census on the GPU.
pub type Shades {
  queuing: gpu.Buffer<Shade>,
  aboard: gpu.Buffer<Passenger>,
  wading: gpu.Buffer<Wader>,
  delivered: gpu.Buffer<Shade>,
}

pub fn Shades.of(census: Census) -> Shades {
  Shades {
    queuing: gpu.Buffer.of(census.queuing),
    aboard: gpu.Buffer.of(census.aboard),
    wading: gpu.Buffer.of(census.wading),
    delivered: gpu.Buffer.of(census.delivered),
  }
}

pub fn Shades.draw(self, edit pass: RenderPass, stage: Stage) {
  if banks.shows_near_bank(stage) {
    wisps.draw(edit pass, stage, @queuing, (index, shade) => queuer(stage, shade, F32(index)))
  }

  if banks.shows_far_bank(stage) {
    total = F32(@delivered.size)
    wisps.draw(
      edit pass,
      stage,
      @delivered,
      (index, shade) => arrival(stage, shade, total - F32(index)),
    )
  }

  wisps.draw(edit pass, stage, @wading, (_, soaked) => wader(stage, soaked))

  // Those who are rushing are drawn last, so that they pass in front.
  for is_rushing in [false, true] {
    wisps.draw(edit pass, stage, @aboard, (_, standing) => {
      if (standing.stance.thrill > 0.2) == is_rushing { passenger(stage, standing) } else { none }
    })
  }
}

pub fn passenger(stage: Stage, standing: Passenger) -> Wisp {
  stance = standing.stance
  Wisp {
    shade: standing.shade,
    at: stage.from_deck(stance.place() - stance.velocity() * stage.lag),
    velocity: stance.velocity(),
    brightness: mix(mix(0.46, 0.21, stage.hush), 1.1, stance.thrill),
  }
}

// Waders flail as they hit the water, and then give the hull a wide berth, in a file for each
// longing.
pub fn wader(stage: Stage, soaked: Wader) -> Wisp {
  (own, fell_at) = (quirk(soaked.shade, :lane), F32(soaked.x) / 1000)
  (shock, distance) = (exp(F32(soaked.ticks_wet) * -0.07), F32(soaked.distance) / 1000)
  file = F32(Int(longing_of(soaked.shade)))
  lane = sign(fell_at) * (35 + file * 3.2 + own * 3 + quirk(soaked.shade, :dawdling).powi(3) * 7)
    + sin(distance * 0.11 + own) * 1.8
  Wisp {
    shade: soaked.shade,
    at: vec2(
      mix(lane, stage.from_deck(vec2(fell_at, 0)).x, shock),
      stage.travelled - distance - stage.lag * 4,
    ),
    velocity: vec2((lane - fell_at) * shock + sin(stage.time * 9 + own * 70) * 2, 5),
    brightness: 0.6 + shock * 0.8,
  }
}

pub fn queuer(stage: Stage, shade: Shade, ahead: F32) -> Wisp {
  pace = max(stage.boarding_rate, 0) / queuers_per_metre
  along = ahead / queuers_per_metre + pace * stage.lag + quirk(shade, :dawdling).powi(3) * 7
  spine = banks.queue_line(along)
  forward = (banks.queue_line(along - 0.5) - spine).normalize_or_zero()
  across = offset_in_crowd(shade) * 3.7 + sin(along * 0.3 - stage.time) * 0.25
  Wisp {
    shade,
    at: spine + forward.perpendicular() * across + vec2(0, stage.near_bank()),
    velocity: forward * (pace * 0.3),
    brightness: 0.13 + 0.3 * exp(along * -0.003),
  }
}

// On the far bank each longing takes a path of its own, and newcomers push the others along it.
pub fn arrival(stage: Stage, shade: Shade, behind: F32) -> Wisp {
  clearing_jetty = (1 - stage.unloading) * 1600
  since = max(behind + min(stage.boarding_rate, 0) * stage.lag, 0) + clearing_jetty
  on_jetty = vec2(quirk(shade, :lane) * 7 - 3.5, stage.far_bank() + 7 - min(since / 110, 13))

  radius = sqrt(since) * (0.25 + quirk(shade, :dawdling).powi(4) * 0.09)
  sway = sin(radius * 0.09 - stage.time * 0.5) * 0.22
  across = offset_in_crowd(shade) * 0.6 + sway
  outward = direction((F32(Int(longing_of(shade))) - 2.5 + across) * 0.42 - pi / 2)
  at = on_jetty + outward * radius * smoothstep(4, 16, radius)
  Wisp {
    shade,
    at,
    velocity: outward * 3,
    brightness: 0.6 + sin(radius * 0.2 - stage.time * 1.5) * 0.2,
  }
}
