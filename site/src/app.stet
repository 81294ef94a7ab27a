// The page.
import browser
import ./show

view Page() {
  <main>
    <canvas
      role="img"
      aria-label="A retirement village, seen from above."
      on.mount={await show.play(element, 0)}
    ></canvas>
    if show.has_gpu == false { <p>"This page needs WebGPU."</p> }
  </main>
}
