// The page.
import browser
import gpu
import graphics
import shading { vec2 }
import ./camera { Camera }
import ./draw/scene { Scene }
import ./ride/afternoon { Afternoon }
import ./ride/scooter { ticks_per_second }

var screen: HTMLCanvasElement? = none
var has_gpu: Bool? = none

// A browser may take its GPU away, as after a long sleep, and then have none for a while.
task find_gpu {
  loop {
    @has_gpu = await gpu.start()
    if @has_gpu == true {
      await gpu.lost()
      @has_gpu = none
    }

    await sleep(2s)
  }
}

task play {
  run while @has_gpu == true and @screen is some(canvas)

  scene = Scene()
  var afternoon = Afternoon(0), last_frame = await Window.next_frame(), unspent = 0.0
  loop {
    now = await Window.next_frame()

    // A hidden tab gets no frames, so the gap is limited.
    unspent += min(now - last_frame, 1000.0) / 1000 * ticks_per_second
    last_frame = now
    while unspent >= 1 {
      afternoon.tick()
      unspent -= 1
    }

    graphics.resize_to_display(canvas)
    size = vec2(F32(max(canvas.client_width, 1)), F32(max(canvas.client_height, 1)))
    scene.draw(
      canvas,
      Camera.framing(camera.whole_village, size).area(size),
      afternoon,
      F32(unspent),
    )
  }
}

view Page() {
  <main>
    <canvas
      role="img"
      aria-label="A retirement village, seen from above."
      on.mount={@screen = element}
    ></canvas>
    if @has_gpu == false { <p>"This page needs WebGPU."</p> }
  </main>
}
