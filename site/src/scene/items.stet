// The six kinds of lost property. Each is drawn in a square from -1 to 1.
import shading { Vec2, abs, sin, vec2 }
import ../rules/longings { Longing }
import ./sights { flower, steam }
import ./sketch { Sketch, disc, merged, mirrored, oval, slab, stroke, turned }

pub fn draw(edit pen: Sketch, longing: Longing, at: Vec2, time: F32) {
  match longing {
    :dogs => bone(edit pen, turned(at, -0.6))
    :bread => loaf(edit pen, at, time)
    :rain => umbrella(edit pen, turned(at, 0.3))
    :gossip => letter(edit pen, turned(at, -0.25))
    :gardens => potted_flower(edit pen, at)
    :music => fiddle(edit pen, turned(at, 0.6))
  }
}

fn bone(edit pen: Sketch, at: Vec2) {
  pen.shape(merged(slab(at, Vec2.zero(), vec2(0.5, 0.11)), disc(at.abs(), 0.55, 0.14, 0.17)), 0.4)
}

fn loaf(edit pen: Sketch, at: Vec2, time: F32) {
  pen.shape(max(oval(at, vec2(0, 0.24), vec2(0.74, 0.46)), at.y - 0.48), 0.3)
  for cut in -1..=1 {
    pen.light(stroke(at - vec2(F32(cut) * 0.3, 0), vec2(0.06, -0.07), vec2(-0.06, 0.18), 0.035))
  }

  steam(edit pen, at - vec2(0, -0.52), time)
}

fn umbrella(edit pen: Sketch, at: Vec2) {
  pen.light(stroke(at, vec2(0, -0.76), vec2(0, 0.55), 0.025))
  pen.light(max(abs(disc(at, -0.13, 0.55, 0.13)) - 0.03, 0.55 - at.y))
  hem = at.y + abs(sin(at.x * 9)) * 0.1
  pen.shape(max(disc(at, 0, 0.05, 0.7), hem), 0.25)
  pen.shape(max(oval(at, vec2(0, 0.05), vec2(0.35, 0.7)), hem), 0.6)
}

fn letter(edit pen: Sketch, at: Vec2) {
  pen.shape(slab(at, Vec2.zero(), vec2(0.62, 0.4)), 0.2)
  pen.light(stroke(mirrored(at), vec2(0.6, -0.38), vec2(0, 0.1), 0.016))
  pen.shape(disc(at, 0, 0.08, 0.13), 1)
}

fn potted_flower(edit pen: Sketch, at: Vec2) {
  flower(edit pen, (at - vec2(0, 0.25)) * 0.7, 0.52)
  pen.shape(slab(at, vec2(0, 0.48), vec2(0.38 - at.y * 0.2, 0.24)), 0.15)
  pen.shape(slab(at, vec2(0, 0.24), vec2(0.4, 0.07)), 0.4)
}

fn fiddle(edit pen: Sketch, at: Vec2) {
  pen.shape(merged(disc(at, 0, 0.44, 0.34), disc(at, 0, -0.02, 0.26)), 0.25)
  pen.dark(stroke(mirrored(at), vec2(0.12, 0.24), vec2(0.17, 0.48), 0.024))
  pen.shape(stroke(at, vec2(0, -0.7), vec2(0, 0.52), 0.04), 0)
  pen.shape(disc(at, 0, -0.76, 0.09), 0.6)
}
