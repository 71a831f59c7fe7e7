// The state of the page. One task owns the ferry, steps it twenty times a second, and draws it on
// every frame.
import browser
import gpu
import graphics
import shading { vec2 }
import ./rules/crowd { ticks_per_second }
import ./rules/ferry { Ferry }
import ./scene/flotsam
import ./scene/picture
import ./scene/shades { Shades }
import ./scene/viewpoint { Viewpoint }

// This seed opens with a dog on the left, and a loaf in the box.
const first_night = 265

pub var has_gpu: Bool? = none

// A browser may take its GPU away, as after a long sleep, and then have none for a while.
task find_gpu {
  loop {
    @has_gpu = await gpu.start()
    if @has_gpu == true {
      await gpu.lost()
      @has_gpu = none
    }

    await sleep(2s)
  }
}

// The GPU only ever has a copy of the shades, so without one the night just waits where it is.
pub fn play(canvas: HTMLCanvasElement) {
  var ferry = Ferry(first_night)
  var viewpoint = Viewpoint.of(ferry)
  var shades: Shades? = none
  var last_frame = await Window.next_frame(), ticks_due = 0.0
  loop {
    now = await Window.next_frame()
    seconds = (now - replace(edit last_frame, now)) / 1000.0
    if @has_gpu != true {
      shades = none
      continue
    }

    // A hidden tab gets no frames, so the gap is limited.
    ticks_due += min(seconds, 0.25) * ticks_per_second
    while ticks_due >= 1 {
      ferry.step()
      viewpoint.follow(ferry)
      shades = none
      ticks_due -= 1
    }

    graphics.resize_to_display(canvas)
    pixels = vec2(F32(max(canvas.width, 1)), F32(max(canvas.height, 1)))
    uploaded = shades.take() else Shades.of(ferry.census)
    stage = viewpoint.stage(pixels, F32(ticks_due))
    picture.draw(canvas, uploaded, flotsam.around(ferry, stage), stage)
    shades = uploaded
  }
}
