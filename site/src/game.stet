// The state of the page. One task owns the ferry, steps it twenty times a second, and draws it on
// every frame.
import browser
import gpu
import graphics
import ./report { Report }
import ./rules/crowd { ticks_per_second }
import ./world { World }

// This seed opens with a dog on the left, and a loaf in the box.
const first_night = 265

pub var has_gpu: Bool? = none
pub var report: Report? = none

// A browser may take its GPU away, as after a long sleep, and then have none for a while.
task find_gpu {
  loop {
    @has_gpu = await gpu.start()
    if @has_gpu == true {
      await gpu.lost()
      @has_gpu = none
    }

    await sleep(2s)
  }
}

// The GPU only ever has a copy of the shades, so without one the night just waits where it is.
pub fn play(canvas: HTMLCanvasElement) {
  var world = World(first_night)
  var last_frame = await Window.next_frame(), ticks_due = 1.0
  loop {
    now = await Window.next_frame()
    seconds = (now - replace(edit last_frame, now)) / 1000.0
    if @has_gpu != true {
      world.forget_gpu()
      continue
    }

    // A hidden tab gets no frames, so the gap is limited.
    ticks_due += min(seconds, 0.25) * ticks_per_second
    while ticks_due >= 1 {
      tick(edit world)
      ticks_due -= 1
    }

    graphics.resize_to_display(canvas)
    world.draw(canvas, world.stage(canvas, F32(ticks_due)))
  }
}

fn tick(edit world: World) {
  world.step()
  @report = Report.of(world.ferry)
}
