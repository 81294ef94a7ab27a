// Runs the afternoon, and draws it on each frame.
import browser
import gpu
import graphics
import shading { vec2 }
import widgets/toasts
import ./camera
import ./commentary { Bulletin }
import ./controls
import ./draw/scene { Scene }
import ./draw/tracks
import ./looking
import ./ride/afternoon { Afternoon }
import ./ride/scooter { ticks_per_second }
import ./wishes

// This is none while the page is looking for a GPU.
pub var has_gpu: Bool? = none
pub var news = Bulletin {}
var gpus_lost = 0

// A browser may take its GPU away, as after a long sleep, and then have none for a while.
task find_gpu {
  loop {
    @has_gpu = await gpu.start()
    if @has_gpu == true {
      await gpu.lost()
      @has_gpu = none
      @gpus_lost += 1
    }

    await sleep(2s)
  }
}

pub fn play(canvas: HTMLCanvasElement, seed: Int) {
  controls.start_afresh()
  @news = Bulletin {}
  var afternoon = Afternoon(seed), unspent: F32 = 0, served_for: F32 = 0
  loop {
    var last_frame = await Window.next_frame()
    if @has_gpu != true { continue }

    // The afternoon outlives a lost GPU, and a new scene draws all of its tracks again.
    var scene = Scene()
    losses = @gpus_lost
    loop {
      now = await Window.next_frame()
      if @gpus_lost != losses { break }

      // A hidden tab gets no frames, so the gap is limited.
      seconds = F32(min(now - replace(edit last_frame, now), 250.0)) / 1000
      grant_wishes(edit afternoon, unspent)
      unspent += seconds * controls.pace.speed * ticks_per_second
      while unspent >= 1 {
        afternoon.tick()
        unspent -= 1
      }

      @news = commentary.bulletin(afternoon)
      aim_camera(canvas, afternoon, unspent, seconds, served_for)
      if @news.is_served() { served_for += seconds }
      scene.draw(canvas, looking.lens.area(), afternoon, unspent, chosen_tracks(afternoon))
    }
  }
}

fn grant_wishes(edit afternoon: Afternoon, share: F32) {
  for wish in controls.take_wishes() {
    wishes.grant(wish, edit afternoon, share) catch refusal { toasts.show(wishes.excuse(refusal)) }
  }
}

fn aim_camera(
  canvas: HTMLCanvasElement,
  afternoon: Afternoon,
  share: F32,
  seconds: F32,
  served_for: F32,
) {
  graphics.resize_to_display(canvas)
  size = vec2(F32(max(canvas.client_width, 1)), F32(max(canvas.client_height, 1)))
  if looking.is_riding and afternoon.favourite is some(id) {
    // The camera hurries to reach a rider.
    at = afternoon.riders[id].scooter.middle_at(share)
    looking.follow(size, id, at, seconds * 2 * max(controls.pace.speed, 1))
  } else {
    // While the GPU is away, a closed card stays up, and can start a ride with nobody.
    looking.end_ride()
    action = camera.best_view(afternoon, size, served_for)
    looking.update(size, action, seconds * camera.haste(afternoon, controls.pace.speed))
  }
}

fn chosen_tracks(afternoon: Afternoon) -> tracks.Choice {
  spotlight = if controls.shows_tracks { afternoon.favourite } else { none }
  tracks.Choice { percent: controls.percent_shown, spotlight }
}
