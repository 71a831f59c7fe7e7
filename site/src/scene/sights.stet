// The six things that drift past. Each is drawn in a square from -1 to 1.
import shading { Vec2, abs, cos, floor, fract, sin, vec2 }
import ../rules/longings { Longing }
import ./sketch { Sketch, disc, merged, mirrored, oval, slab, stroke, turned }

pub fn draw(edit pen: Sketch, longing: Longing, at: Vec2, time: F32) {
  match longing {
    :dogs => paddling_dog(edit pen, at, time)
    :bread => bread_basket(edit pen, at, time)
    :rain => rain_cloud(edit pen, at, time)
    :gossip => gossips_in_a_teacup(edit pen, at, time)
    :gardens => flower_bed(edit pen, at, time)
    :music => piano(edit pen, at, time)
  }
}

// It swims down the screen, looking up at Charon.
fn paddling_dog(edit pen: Sketch, at: Vec2, time: F32) {
  (both, kick) = (mirrored(at), sin(time * 7) * shading.sign(at.x) * 0.1)
  pen.shape(stroke(at, vec2(0, -0.55), vec2(sin(time * 11) * 0.2, -0.9), 0.045), 0.3)
  paw(edit pen, turned(both - vec2(0.33, -0.56 - kick * 0.6), -2.5))
  paw(edit pen, turned(both - vec2(0.3, 0.66 + kick), -0.25))
  pen.shape(merged(oval(at, vec2(0, -0.05), vec2(0.28, 0.45)), disc(at, 0, -0.34, 0.29)), 0.12)
  pen.shape(oval(at, vec2(0.06, -0.3), vec2(0.1, 0.14)), 0.4)

  head = turned(at - vec2(0, 0.26), sin(time * 1.6) * 0.25)
  face = mirrored(head)
  pen.shape(oval(head, vec2(0, 0.36 + sin(time * 9) * 0.015), vec2(0.065, 0.12)), 0.8)
  pen.shape(disc(head, 0, 0, 0.29), 0.25)
  pen.shape(oval(turned(face - vec2(0.33, 0.03), -0.3), Vec2.zero(), vec2(0.1, 0.25)), 0.02)
  pen.shape(disc(face, 0.07, 0.19, 0.12), 0.7)
  pen.dark(min(disc(face, 0.115, -0.04, 0.05), oval(head, vec2(0, 0.12), vec2(0.075, 0.055))))
  pen.light(disc(face, 0.105, -0.055, 0.014))
}

fn paw(edit pen: Sketch, at: Vec2) {
  pen.shape(merged(stroke(at, vec2(0, -0.35), Vec2.zero(), 0.07), at.length() - 0.1), 0.14)
  pen.line(stroke(mirrored(at), vec2(0.033, 0.04), vec2(0.04, 0.09), 0))
}

fn bread_basket(edit pen: Sketch, at: Vec2, time: F32) {
  baguette(edit pen, turned(at - vec2(-0.33, -0.08), -0.42))
  baguette(edit pen, turned(at - vec2(-0.02, -0.17), -0.05))
  pen.shape(disc(at, 0.33, 0.1, 0.29), 0.3)
  pen.line(stroke(mirrored(at - vec2(0.33, 0)), vec2(-0.1, -0.07), vec2(0.1, 0.07), 0))
  steam(edit pen, at - vec2(0.42, -0.48), time)

  basket = max(oval(at, vec2(0, 0.2), vec2(0.7, 0.56)), 0.2 - at.y)
  pen.shape(basket, 0.03)
  weave = abs(fract(at.y * 6.5 + sin(at.x * 22) * 0.2) - 0.5) / 6.5 - 0.012
  pen.paint(max(basket, weave), pen.tint * 0.7)
  pen.shape(stroke(at, vec2(-0.7, 0.2), vec2(0.7, 0.2), 0.055), 0.3)
}

fn baguette(edit pen: Sketch, at: Vec2) {
  pen.shape(stroke(at, vec2(0, -0.5), vec2(0, 0.4), 0.125), 0.25)
  for cut in 0..4 {
    pen.light(stroke(at + vec2(0, F32(cut) * 0.19), vec2(-0.05, 0.14), vec2(0.05, 0.07), 0.018))
  }
}

pub fn steam(edit pen: Sketch, at: Vec2, time: F32) {
  x = at.x + sin(at.y * 16 + time * 4) * 0.035
  pen.light(max(min(abs(x), abs(abs(x) - 0.16)) - 0.012, abs(at.y) - 0.18))
}

fn rain_cloud(edit pen: Sketch, at: Vec2, time: F32) {
  slanted = at.x * 7 + at.y * 1.2
  fall = fract(at.y * 2.6 - time * 2.2 + floor(slanted) * 0.38)
  drops = slab(vec2((fract(slanted) - 0.5) / 7, (fall - 0.5) / 2.6), Vec2.zero(), vec2(0, 0.07))
  pen.light(max(drops - 0.014, max(abs(slanted - 0.5) - 4.4, abs(at.y - 0.3) - 0.38)))
  for puddle in 0..3 {
    spread = 0.04 + fract(time * 0.9 + F32(puddle) * 0.37) * 0.2
    pen.line(oval(at, vec2(F32(puddle) * 0.44 - 0.5, 0.76), vec2(spread, spread * 0.36)))
  }

  billows = min(disc(at, -0.3, -0.42, 0.25), disc(at, 0.13, -0.48, 0.35 + sin(time) * 0.015))
  pen.shape(merged(billows, stroke(at, vec2(-0.56, -0.2), vec2(0.56, -0.2), 0.2)), 0.22)
  pen.line(max(disc(mirrored(at), 0.18, -0.33, 0.065).abs(), -0.32 - at.y))
}

fn gossips_in_a_teacup(edit pen: Sketch, at: Vec2, time: F32) {
  chatter = sin(time * 2.2) * shading.sign(at.x)
  gossip = turned(mirrored(at) - vec2(0.27, 0.2), -0.1 - chatter * 0.1)
  pen.shape(disc(gossip, 0.13, -0.5, 0.085), 0.5)
  pen.shape(merged(disc(gossip, 0, -0.33, 0.17), disc(gossip, 0.02, 0.02, 0.21)), 0.3)
  mouth =
    oval(gossip, vec2(-0.08, -0.26), vec2(0.045, 0.03 + max(chatter, 0) * sin(time * 15) * 0.02))
  pen.dark(min(disc(gossip, -0.06, -0.37, 0.028), mouth))

  remark = at - vec2(shading.sign(sin(time * 2.2)) * 0.2, -0.68)
  pen.shape(merged(oval(remark, Vec2.zero(), vec2(0.3, 0.16)), disc(remark, 0, 0.2, 0.02)), 0.03)
  pen.light(min(disc(remark, 0, 0, 0.035), disc(mirrored(remark), 0.13, 0, 0.035)))

  pen.shape(oval(at, vec2(0, 0.7), vec2(0.72, 0.12)), 0.1)
  pen.shape(abs(disc(at, 0.62, 0.36, 0.15)) - 0.035, 0.2)
  pen.shape(max(disc(at, 0, 0.14, 0.58), 0.16 - at.y), 0.1)
  pen.light(max(abs(at.y - 0.34 + sin(at.x * 22) * 0.03) - 0.012, abs(at.x) - 0.53))
}

fn flower_bed(edit pen: Sketch, at: Vec2, time: F32) {
  for plant in 0..5 {
    from_middle = F32(plant) - 2
    lean = from_middle * 0.2 + sin(time * 1.5 + from_middle) * 0.07
    flower(
      edit pen,
      turned(at - vec2(from_middle * 0.17, 0.5), lean),
      0.86 + cos(from_middle * 3.1) * 0.2,
    )
  }

  tufts = abs(fract(at.x * 9) - 0.5) * 0.12 * shading.step(at.y, 0.56)
  pen.shape(oval(at, vec2(0, 0.58), vec2(0.7, 0.17)) - tufts, 0.1)
}

// It grows up from the origin.
pub fn flower(edit pen: Sketch, at: Vec2, height: F32) {
  pen.line(stroke(at, Vec2.zero(), vec2(0, -height), 0))
  leaf = turned(mirrored(at) - vec2(0.1, height * -0.42), -0.7)
  pen.shape(oval(leaf, Vec2.zero(), vec2(0.12, 0.045)), 0.2)
  bloom = at + vec2(0, height)
  pen.shape(bloom.length() - 0.12 - abs(cos(bloom.y.atan2(bloom.x) * 3)) * 0.08, 0.12)
  pen.light(bloom.length() - 0.055)
}

fn piano(edit pen: Sketch, at: Vec2, time: F32) {
  top = turned(at - vec2(-0.05, 0.1), -0.2)
  case = merged(
    stroke(top, vec2(-0.22, -0.45), vec2(-0.22, 0.1), 0.3),
    slab(top, vec2(0, 0.2), vec2(0.4, 0.2)) - 0.13,
  )
  pen.shape(case, 0.04)
  pen.paint(max(case + 0.09, abs(fract(top.x * 12) - 0.5) / 12 - 0.007), pen.tint * 0.8)

  keys = slab(top, vec2(0, 0.5), vec2(0.52, 0.13))
  is_struck = sin(floor(top.x * 10) * 2.3 + floor(time * 5) * 1.7) > 0.75
  pen.paint(keys, if is_struck { pen.tint } else { pen.tint * 1.4 + 0.4 })
  gap = abs(fract(top.x * 10 + 0.5) - 0.5) / 10
  has_black_key = top.y < 0.52 and fract(floor(top.x * 10 + 0.5) * 0.286) > 0.28
  pen.dark(max(keys + 0.015, gap - (if has_black_key { 0.028 } else { 0.006 })))

  for note in 0..2 {
    risen = fract(time * 0.35 + F32(note) * 0.5)
    quaver(edit pen, at - vec2(0.36 + risen * 0.25, -0.15 - risen * 0.6), sin(risen * 3.1) + 0.01)
  }
}

fn quaver(edit pen: Sketch, at: Vec2, size: F32) {
  note = at / size
  stem = stroke(note, vec2(0.06, 0), vec2(0.06, -0.26), 0.014)
  flag = stroke(note, vec2(0.06, -0.26), vec2(0.17, -0.17), 0.022)
  pen.light(min(disc(note, 0, 0, 0.07), min(stem, flag)) * size)
}
