// The page: the river fills the window, and the panels lie over it.
import browser
import ./game
import ./panels/ledger { Ledger }
import ./panels/lookout { Lookout }
import ./panels/trim { Trim }

view Page() {
  <main class="dark">
    <canvas
      role="img"
      aria-label="Charon's ferry from above, packed with shades that glow in six colours."
      on.mount={await game.play(element)}
    ></canvas>
    if game.has_gpu == false { <p class="no-gpu" role="alert">"This page needs WebGPU."</p> }
    if game.report is some(report) {
      <div class="panels">
        <Ledger report={report}/>
        <Lookout report={report}/>
        <Trim report={report}/>
      </div>
    }
  </main>
}
