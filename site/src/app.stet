// The page: the river fills the window, and the panels lie over it.
import browser
import shading { Vec2, vec2 }
import ./game
import ./keyboard
import ./night { FromDusk, Night }
import ./panels/box { LostPropertyBox }
import ./panels/bubbles { Bubbles }
import ./panels/helm { Helm }
import ./panels/help { Help }
import ./panels/ledger { Ledger }
import ./panels/lookout { Lookout }
import ./panels/menu { Menu }
import ./panels/trim { Trim }
import ./stray_clicks

with Night = FromDusk {}

view Page() {
  <main class="dark" on.keydown={keyboard.hear(event)} on.mount={stray_clicks.watch(element)}>
    <canvas
      role="img"
      aria-label="Charon's ferry from above, packed with shades that glow in six colours."
      on.pointerdown={if event.button == 0 { game.press(spot_of(event)) }}
      on.pointermove={game.drag(spot_of(event))}
      on.pointerup={game.let_go()}
      on.pointercancel={game.let_go()}
      on.mount={await game.play(element)}
    ></canvas>
    <Bubbles remarks={game.remarks}/>
    if game.has_gpu == false { <p class="no-gpu" role="alert">"This page needs WebGPU."</p> }
    if game.report is some(report) {
      <div class="panels">
        <Ledger report={report}/>
        <Lookout report={report}/>
        <Helm report={report}/>
        <Trim report={report}/>
        <LostPropertyBox report={report}/>
        <Menu/>
        <div class="gap" on.mount={game.watch_gap(element)}></div>
      </div>
    }
    if game.is_paused { <Help/> }
  </main>
}

fn spot_of(event: PointerEvent) -> Vec2 {
  vec2(F32(event.x / max(event.width, 1.0)), F32(event.y / max(event.height, 1.0)))
}
