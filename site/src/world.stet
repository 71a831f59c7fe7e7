// One night on the river: the ferry, and what it takes to show it smoothly.
import browser
import graphics
import shading { Vec2, vec2 }
import ./chatter { Chatter }
import ./rules/deck { metre }
import ./rules/ferry { Ferry, HeadStart }
import ./rules/hand { lets_hand_stay }
import ./rules/longings { Longing }
import ./scene/banks
import ./scene/boat
import ./scene/charon
import ./scene/fittings
import ./scene/flotsam
import ./scene/picture
import ./scene/shades { Shades }
import ./scene/spyglass { Spyglass }
import ./scene/stage { Stage }
import ./scene/viewpoint { Viewpoint }

// `shades` is only a copy for the GPU, and is made again after each tick.
pub type World {
  pub ferry: Ferry,
  pub readonly chatter: Chatter,
  viewpoint: Viewpoint,
  spyglass: Spyglass = Spyglass(),
  pixels: Vec2 = vec2(1, 1),
  covered: Vec2 = Vec2.zero(),
  shades: Shades? = none,
}

pub fn World.new(seed: u32, already_across: HeadStart = 0) -> World {
  ferry = Ferry(seed, already_across: already_across)
  World { chatter: Chatter(seed), viewpoint: Viewpoint.of(ferry), ferry }
}

// `held` is where the pointer is, if it's down.
pub fn World.step(edit self, held: Vec2?) {
  claim lets_hand_stay(old @ferry, @ferry)

  @spyglass.step(held)
  @ferry.step()
  @viewpoint.follow(@ferry)
  @chatter.step(@ferry, @stage())
  @drop_gpu_copy()
}

// A touch on the river tosses an item there, if it can. Any other raises the spyglass, and returns
// false.
pub fn World.touch(edit self, longing: Longing, spot: Vec2) -> Bool {
  stage = @stage()
  at = stage.from_window(spot)
  (x, ahead) = ((at.x * metre).to_int_clamped(), (-at.y * metre).to_int_clamped())
  if @shows_river(stage, at) and @ferry.toss(longing, x, ahead) { return true }
  @spyglass.raise(spot)
  false
}

// Raises it in the middle of the window.
pub fn World.raise_spyglass(edit self) { @spyglass.raise(vec2(0.5, 0.5)) }

fn World.shows_river(self, stage: Stage, at: Vec2) -> Bool {
  place = stage.to_deck(at)
  is_ferry = boat.covers(stage, at) or fittings.covers(stage, place) or charon.covers(stage, place)
  not is_ferry and not banks.covers(stage, at) and not @spyglass.covers(stage, at)
}

// The shades are copied afresh for the next frame. Call this if they've moved, or the GPU may have
// gone.
pub fn World.drop_gpu_copy(edit self) { @shades = none }

fn World.stage(self) -> Stage { @viewpoint.stage(@pixels, 1, covered: @covered) }

// `progress` is how much of the next tick has gone by, from 0 to 1. `covered` is the share of the
// window that panels take at each side, and at the top.
pub fn World.draw(edit self, canvas: HTMLCanvasElement, progress: F32, covered: Vec2) {
  graphics.resize_to_display(canvas)
  @pixels = vec2(F32(max(canvas.width, 1)), F32(max(canvas.height, 1)))
  @covered = covered
  stage = @viewpoint.stage(@pixels, progress, covered: covered)
  shades = @shades.take() else Shades.of(@ferry.census)
  picture.draw(canvas, stage, shades, flotsam.around(@ferry, stage), @spyglass)
  @shades = shades
}
