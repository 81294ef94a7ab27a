// Finds a GPU, aims the camera, and draws the afternoon on the canvas or into a file.
import browser
import gpu
import graphics
import shading { vec2 }
import ./camera
import ./controls
import ./draw/scene { Scene }
import ./draw/tracks
import ./looking
import ./notice
import ./ride/afternoon { Afternoon }

// This is none while the page is looking for a GPU.
pub var has_gpu: Bool? = none
var gpus_lost = 0

// A browser may take its GPU away, as after a long sleep, and then have none for a while.
task find_gpu {
  loop {
    @has_gpu = await gpu.start()
    if @has_gpu == true {
      await gpu.lost()
      @has_gpu = none
      @gpus_lost += 1
    }

    await sleep(2s)
  }
}

// The scene was made when `losses` GPUs had been lost, and goes with the next one. `served_for` is
// how many seconds the viewer has had to see everybody seated.
pub type Screen {
  canvas: HTMLCanvasElement,
  scene: Scene? = none,
  losses: Int = 0,
  served_for: F32,
}

pub fn Screen.new(canvas: HTMLCanvasElement, afternoon: Afternoon) -> Screen {
  // Someone who comes back to a dinner has come for the picture.
  Screen { canvas, served_for: if afternoon.is_served() { camera.lingers_for } else { 0 } }
}

pub fn Screen.is_ready(self) -> Bool { @scene is not none and @losses == screen.gpus_lost }

// The afternoon outlives a lost GPU, and a new scene draws all of its tracks again.
pub fn Screen.get_ready(edit self) {
  @scene = if screen.has_gpu == true { Scene() } else { none }
  @losses = screen.gpus_lost
}

// `share` is how far through the latest tick the riders are, and `seconds` is this frame's length.
pub fn Screen.draw(edit self, afternoon: Afternoon, share: F32, seconds: F32) {
  @aim_camera(afternoon, share, seconds)
  if afternoon.is_served() { @served_for += seconds }
  if edit @scene is some(scene) {
    scene.draw(@canvas, looking.lens.area(), afternoon, share, chosen_tracks(afternoon))
    if controls.take_picture_request() {
      download(scene.picture(afternoon, controls.percent_shown), afternoon.menu.file_name())
    }
  }
}

fn Screen.aim_camera(self, afternoon: Afternoon, share: F32, seconds: F32) {
  graphics.resize_to_display(@canvas)
  size = vec2(F32(max(@canvas.client_width, 1)), F32(max(@canvas.client_height, 1)))
  if looking.is_riding and afternoon.favourite is some(id) {
    // The camera hurries to reach a rider.
    at = afternoon.riders[id].scooter.middle_at(share)
    looking.follow(size, id, at, seconds * 2 * max(controls.pace.speed, 1))
  } else {
    // While the GPU is away, a closed card stays up, and can start a ride with nobody.
    looking.end_ride()
    action = camera.best_view(afternoon, size, @served_for)
    looking.update(size, action, seconds * camera.haste(afternoon, controls.pace.speed))
  }
}

fn chosen_tracks(afternoon: Afternoon) -> tracks.Choice {
  spotlight = if controls.shows_tracks { afternoon.favourite } else { none }
  tracks.Choice { percent: controls.percent_shown, spotlight }
}

action download(picture: HTMLCanvasElement, name: Text) {
  overlap if running

  // Drawing isn't sent to the GPU until the page next waits, and the canvas is blank till then.
  await sleep(0s)
  if await picture.blob("image/png") is some(png) {
    Files.download(File([png], name, type: "image/png"))
  } else {
    notice.show("The browser couldn't make the picture.")
  }
}
