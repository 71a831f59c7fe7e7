// One night on the river: the ferry, and what it takes to show it smoothly.
import browser
import graphics
import shading { Vec2, vec2 }
import ./chatter { Chatter }
import ./rules/deck { metre }
import ./rules/ferry { Ferry }
import ./scene/flotsam
import ./scene/picture
import ./scene/shades { Shades }
import ./scene/stage { Stage }
import ./scene/viewpoint { Viewpoint }
import ./rules/longings { Longing }

// `shades` is only a copy for the GPU, and is made again after each tick.
pub type World { pub ferry: Ferry, pub readonly chatter: Chatter, viewpoint: Viewpoint, pixels: Vec2 = vec2(1, 1), shades: Shades? = none }

pub fn World.new(seed: u32) -> World {
  ferry = Ferry(seed)
  World { chatter: Chatter(seed), viewpoint: Viewpoint.of(ferry), ferry }
}

pub fn World.step(edit self) {
  @ferry.step()
  @viewpoint.follow(@ferry)
  @chatter.step(@ferry, @stage())
  @forget_gpu()
}

// Returns false if nothing was tossed, as when that spot in the window is on the deck.
pub fn World.toss_at(edit self, longing: Longing, spot: Vec2) -> Bool {
  at = @stage().from_window(spot)
  (x, ahead) = ((at.x * metre).to_int_clamped(), (-at.y * metre).to_int_clamped())
  at.x.abs() > deck.rail_at(at.y) and @ferry.toss(longing, x, ahead)
}

pub fn World.forget_gpu(edit self) { @shades = none }

fn World.stage(self) -> Stage { @viewpoint.stage(@pixels, 1) }

// `progress` is how much of the next tick has gone by, from 0 to 1.
pub fn World.draw(edit self, canvas: HTMLCanvasElement, progress: F32) {
  graphics.resize_to_display(canvas)
  @pixels = vec2(F32(max(canvas.width, 1)), F32(max(canvas.height, 1)))
  stage = @viewpoint.stage(@pixels, progress)
  shades = @shades.take() else Shades.of(@ferry.census)
  picture.draw(canvas, shades, flotsam.around(@ferry, stage), stage)
  @shades = shades
}
