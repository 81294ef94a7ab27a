// Runs the afternoon, and draws it on each frame.
import browser
import gpu
import graphics
import shading { vec2 }
import ./camera
import ./commentary { Bulletin }
import ./controls { Pace }
import ./day { Day }
import ./draw/scene { Scene }
import ./draw/tracks
import ./looking
import ./notice
import ./ride/afternoon { Afternoon }
import ./ride/scooter { ticks_per_second }
import ./scrapbook
import ./visit
import ./wishes

const ticks_at_a_time = 24

// Dinner is served after about this many ticks.
const usual_length = 220 * ticks_per_second

// This is none while the page is looking for a GPU.
pub var has_gpu: Bool? = none
pub var news = Bulletin {}

// How far the page has got with bringing an afternoon back, while it's doing that.
pub var brought_back: F64? = none
var gpus_lost = 0

pub live may_meddle = not visit.is_replay and @brought_back is none

// A browser may take its GPU away, as after a long sleep, and then have none for a while.
task find_gpu {
  loop {
    @has_gpu = await gpu.start()
    if @has_gpu == true {
      await gpu.lost()
      @has_gpu = none
      @gpus_lost += 1
    }

    await sleep(2s)
  }
}

pub fn play(canvas: HTMLCanvasElement) {
  opening = copy visit.opening
  controls.start_afresh(if opening.is_paused { :paused } else { :usual })
  (@news, @brought_back) = (Bulletin {}, none)
  var day = Day(opening.diary), unspent: F32 = 0
  await bring_back(edit day, opening.ticks)

  // Someone who comes back to a dinner has come for the picture.
  var served_for = if day.afternoon.is_served() { camera.lingers_for } else { 0 }
  loop {
    var last_frame = await Window.next_frame()
    if visit.opening.number != opening.number { return }

    // The riders wait for a GPU, but what the viewer does meanwhile counts, and is saved.
    if @has_gpu != true {
      heed_the_viewer(edit day, unspent)
      visit.keep_up_with(day, true)
      continue
    }

    // The afternoon outlives a lost GPU, and a new scene draws all of its tracks again.
    var scene = Scene()
    losses = @gpus_lost
    loop {
      now = await Window.next_frame()
      if @gpus_lost != losses { break }

      // The next visit may have begun since the page was last brought up to date.
      if visit.opening.number != opening.number { return }

      // A hidden tab gets no frames, so the gap is limited.
      seconds = F32(min(now - replace(edit last_frame, now), 250.0)) / 1000
      heed_the_viewer(edit day, unspent)
      pace: Pace = if scrapbook.is_open { :paused } else { controls.pace }
      was_served = day.afternoon.is_served()
      unspent += seconds * pace.speed * ticks_per_second
      while unspent >= 1 {
        day.tick()
        unspent -= 1
      }

      // A dinner that's only been brought back isn't kept, or no page would stay removed.
      if day.afternoon.is_served() and not was_served { scrapbook.keep(day) }
      visit.keep_up_with(day, pace == :paused)
      afternoon = day.afternoon
      @news = commentary.bulletin(afternoon, visit.is_replay)
      aim_camera(canvas, afternoon, unspent, seconds, served_for)
      if @news.is_served() { served_for += seconds }
      scene.draw(canvas, looking.lens.area(), afternoon, unspent, chosen_tracks(afternoon))
      if controls.take_picture_request() {
        download(scene.picture(afternoon, controls.percent_shown), afternoon.menu.file_name())
      }
    }
  }
}

action download(picture: HTMLCanvasElement, name: Text) {
  overlap if running

  // Drawing isn't sent to the GPU until the page next waits, and the canvas is blank till then.
  await sleep(0s)
  if await picture.blob("image/png") is some(png) {
    Files.download(File([png], name, type: "image/png"))
  } else {
    notice.show("The browser couldn't make the picture.")
  }
}

// Rides the afternoon again as fast as it'll go, a little at a time so that the page still answers.
// Nothing is drawn meanwhile, which would only hold it up.
fn bring_back(edit day: Day, ticks: Int?) {
  goal = ticks else Int.max_value()
  while day.afternoon.ticks < goal and not day.afternoon.is_served() {
    if day.afternoon.ticks % ticks_at_a_time == 0 {
      grant_wishes(edit day, 0)
      @news = commentary.bulletin(day.afternoon, visit.is_replay)
      @brought_back = F64(day.afternoon.ticks) / F64(min(goal, usual_length))
      await sleep(4ms)
    }

    day.tick()
  }

  @brought_back = none
}

fn heed_the_viewer(edit day: Day, share: F32) {
  if not visit.is_replay { day.take_over() }
  grant_wishes(edit day, share)
}

fn grant_wishes(edit day: Day, share: F32) {
  for wish in controls.take_wishes() {
    day.grant(wish, share) catch refusal { notice.show_about_cones(wishes.excuse(refusal)) }
  }
}

fn aim_camera(
  canvas: HTMLCanvasElement,
  afternoon: Afternoon,
  share: F32,
  seconds: F32,
  served_for: F32,
) {
  graphics.resize_to_display(canvas)
  size = vec2(F32(max(canvas.client_width, 1)), F32(max(canvas.client_height, 1)))
  if looking.is_riding and afternoon.favourite is some(id) {
    // The camera hurries to reach a rider.
    at = afternoon.riders[id].scooter.middle_at(share)
    looking.follow(size, id, at, seconds * 2 * max(controls.pace.speed, 1))
  } else {
    // While the GPU is away, a closed card stays up, and can start a ride with nobody.
    looking.end_ride()
    action = camera.best_view(afternoon, size, served_for)
    looking.update(size, action, seconds * camera.haste(afternoon, controls.pace.speed))
  }
}

fn chosen_tracks(afternoon: Afternoon) -> tracks.Choice {
  spotlight = if controls.shows_tracks { afternoon.favourite } else { none }
  tracks.Choice { percent: controls.percent_shown, spotlight }
}
