// The page: the river fills the window.
import browser
import ./game

view Page() {
  <main>
    <canvas
      role="img"
      aria-label="Charon's ferry from above, packed with shades that glow in six colours."
      on.mount={await game.play(element)}
    ></canvas>
    if game.has_gpu == false { <p role="alert">"This page needs WebGPU."</p> }
  </main>
}
