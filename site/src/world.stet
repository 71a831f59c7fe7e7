// One night on the river: the ferry, and what it takes to show it smoothly.
import browser
import shading { Vec2, vec2 }
import ./rules/deck { metre }
import ./rules/ferry { Ferry }
import ./scene/flotsam
import ./scene/picture
import ./scene/shades { Shades }
import ./scene/stage { Stage }
import ./scene/viewpoint { Viewpoint }
import ./rules/longings { Longing }

// `shades` is only a copy for the GPU, and is made again after each tick.
pub type World { pub ferry: Ferry, viewpoint: Viewpoint, shades: Shades? = none }

pub fn World.new(seed: u32) -> World {
  ferry = Ferry(seed)
  World { viewpoint: Viewpoint.of(ferry), ferry }
}

pub fn World.step(edit self) {
  @ferry.step()
  @viewpoint.follow(@ferry)
  @forget_gpu()
}

// Returns false if nothing was tossed, as when the place is on the deck.
pub fn World.toss_at(edit self, longing: Longing, at: Vec2) -> Bool {
  (x, ahead) = ((at.x * metre).to_int_clamped(), (-at.y * metre).to_int_clamped())
  at.x.abs() > deck.rail_at(at.y) and @ferry.toss(longing, x, ahead)
}

pub fn World.forget_gpu(edit self) { @shades = none }

// `progress` is how much of the next tick has gone by, from 0 to 1.
pub fn World.stage(self, canvas: HTMLCanvasElement, progress: F32) -> Stage {
  @viewpoint.stage(vec2(F32(max(canvas.width, 1)), F32(max(canvas.height, 1))), progress)
}

pub fn World.draw(edit self, canvas: HTMLCanvasElement, stage: Stage) {
  shades = @shades.take() else Shades.of(@ferry.census)
  picture.draw(canvas, shades, flotsam.around(@ferry, stage), stage)
  @shades = shades
}
