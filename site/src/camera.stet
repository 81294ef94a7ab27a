// The part of the village that the window shows.
import shading { Camera2d, Vec2, clamp, exp, mix, vec2 }
import ./ride/afternoon { Afternoon }
import ./ride/timetable
import ./rules/seating { RiderId, rider_count }

// `scale` is how many of the page's pixels there are to a metre, and `window` is in those pixels.
pub type Camera { middle: Vec2, pub readonly scale: F32, pub readonly window: Vec2 }

pub const whole_village = Camera2d { top_left: vec2(-26, -26), size: vec2(218, 142) }
const park_only = Camera2d { top_left: vec2(-4, -14), size: vec2(152, 118) }
const park_and_beds = Camera2d { top_left: vec2(-15, -23), size: vec2(208, 131) }
const park_and_diner = Camera2d { top_left: vec2(-7, -23), size: vec2(201, 128) }
pub const closest_scale: F32 = 60

// This is in the viewer's seconds, so that no pace cuts it short and a pause doesn't prolong it.
pub const lingers_for: F32 = 4

// The closest view that shows all of an area.
pub fn Camera.framing(area: Camera2d, window: Vec2) -> Camera {
  fit = window / area.size
  Camera { middle: area.top_left + area.size / 2, scale: min(fit.x, fit.y), window }
}

pub fn Camera.area(self) -> Camera2d {
  Camera2d { top_left: @place_under(Vec2.zero()), size: @window / @scale }
}

pub fn Camera.place_under(self, pixel: Vec2) -> Vec2 { @middle + (pixel - @window / 2) / @scale }

pub fn Camera.glide_to(edit self, area: Camera2d, seconds: F32) {
  goal = Camera.framing(area, @window)
  @middle = @middle.mix(goal.middle, progress(seconds))
  @glide_to_scale(goal.scale, seconds)
}

fn Camera.glide_to_scale(edit self, scale: F32, seconds: F32) {
  @scale = 1 / mix(1 / @scale, 1 / scale, progress(seconds))
}

// The share of the way that a glide goes in this time.
fn progress(seconds: F32) -> F32 { 1 - exp(seconds * -1.6) }

// The nearest scale to this one that a viewer may zoom to.
fn Camera.allowed(self, scale: F32) -> F32 {
  clamp(scale, Camera.framing(whole_village, @window).scale, closest_scale)
}

// Brings what's under one pixel to another, and zooms about it. The village can't be lost.
pub fn Camera.drag(edit self, from: Vec2, to: Vec2, zoom: F32) {
  held = @place_under(from)
  @scale = @allowed(@scale * zoom)
  @middle += held - @place_under(to)
  @middle = @middle.max(whole_village.top_left).min(whole_village.top_left + whole_village.size)
}

// Keeps the scale, unless the village would no longer span the window.
pub fn Camera.resize(edit self, window: Vec2) {
  @window = window
  @scale = max(@scale, Camera.framing(whole_village, window).scale)
}

fn close_up(at: Vec2) -> Camera2d { Camera2d { top_left: at - 19, size: vec2(38, 38) } }

// A ride along with somebody. The camera moves with them, so no speed or zoom can shake it off.
// `to_go` is how many pixels it still is from them, and only shrinks until the rider is changed.
pub type Ride { rider: RiderId? = none, to_go: Vec2 = Vec2.zero(), chosen_scale: F32? = none }

pub fn Ride.new() -> Ride { Ride {} }

// The scale that the camera is making for, which is a close-up's until the viewer zooms.
pub fn Ride.scale(self, camera: Camera) -> F32 {
  if @chosen_scale is some(chosen) { return camera.allowed(chosen) }
  Camera.framing(close_up(camera.middle), camera.window).scale
}

pub fn Ride.zoom(edit self, edit camera: Camera, zoom: F32) {
  before = @scale(camera)
  @chosen_scale = camera.allowed(before * zoom)
  camera.scale = camera.allowed(camera.scale * @scale(camera) / before)
}

// This is called on each frame, with the place where the rider is drawn.
pub fn Ride.follow(
  edit self,
  edit camera: Camera,
  window: Vec2,
  rider: RiderId,
  at: Vec2,
  seconds: F32,
) {
  if @rider != rider {
    (@rider, @to_go) = (rider, (at - camera.middle) * camera.scale)
  }

  if camera.window != window {
    camera.window = window
    (camera.scale, @to_go) = (@scale(camera), Vec2.zero())
  }

  camera.glide_to_scale(@scale(camera), seconds)
  @to_go *= 1 - progress(seconds)
  camera.middle = at - @to_go / camera.scale
}

// Where to look, if the viewer hasn't chosen. `served_for` is how many seconds they've had to see
// everybody seated.
pub fn best_view(afternoon: Afternoon, window: Vec2, served_for: F32) -> Camera2d {
  (last, cherry) = (afternoon.slowest().scooter.pose.at, afternoon.painting.easel.study.cherry)
  if afternoon.seated() >= rider_count - 4 and (last - cherry).length() < 25 {
    return close_up(cherry)
  }

  if afternoon.seconds() < timetable.last_away { return whole_village }

  // A tall window has no room for the diner, so the camera goes there with the slowest rider.
  if window.x < window.y * 1.3 {
    is_dining = afternoon.slowest().shine_done_at is not none and served_for < lingers_for
    return if is_dining { close_up(last) } else { park_only }
  }

  if afternoon.seated() > 0 { park_and_diner } else { park_and_beds }
}

// How much faster than usual to glide, at this pace. The slowest rider dashes in to dinner, and
// would be there before the camera.
pub fn haste(afternoon: Afternoon, pace: F32) -> F32 {
  if afternoon.slowest().errand is :heading_in(_) { max(pace, 1) } else { 1 }
}
