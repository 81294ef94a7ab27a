// Riding along keeps a rider in the middle, until the viewer moves the view away.
import test_tabs { BrowserTab, css, wait }
import ./framing { shows_the_frame, usual_view }
import ./looking { Move, make }
import ./tabs { is_on, open_village, skip }

with test_tabs

fn ride_with_blodwen() -> BrowserTab {
  tab = open_village()
  tab.click("Pick a rider")
  wait(22s)
  tab.click("Someone else")
  tab.click("Ride along")
  wait(4s)
  expect tab.texts(css(".rider h2")) == ["Blodwen Butterworth"]
  tab
}

// How many pixels there are to a metre when a ride begins.
fn usual_scale(tab: BrowserTab) -> F64 { tab.bounding_box(css("canvas")).height / 38 }

// Whether the chosen rider's halo is round the middle of the canvas, at this many pixels to a
// metre. It's a bright ring inside a dark one, in any light, and a heart or two may lie over it.
pub fn follows_at(tab: BrowserTab, scale: F64, right_of_middle: F64 = 0.0) -> Bool {
  skip(tab, 0s)
  box = tab.bounding_box(css("canvas"))
  (left, top) = (box.width / 2 + right_of_middle, box.height / 2)
  matches = List.filled_by(8, k => F64(k) * 0.785).count(angle => {
    (x, y) = (angle.cos() * scale, angle.sin() * scale)
    bright = tab.color_at(css("canvas"), left + x * 2.5, top + y * 2.5)
    dark = tab.color_at(css("canvas"), left + x * 2.75, top + y * 2.75)
    dark.r < 70 and bright.r > max(dark.r + 50, bright.b)
  })

  matches >= 6
}

test "Zoom in doesn't lose the rider who's being followed" {
  set_time_limit(15m)
  tab = ride_with_blodwen()
  tab.click("Zoom in")
  wait(3s)
  expect not tab.is_visible("Follow the action") and is_on(tab, "Ride along")
  expect follows_at(tab, usual_scale(tab) * 2)
}

test "a zoom only changes how close a ride is, and any other move of the view ends it" {
  set_time_limit(15m)
  tab = ride_with_blodwen()
  tab.click("Their tracks")
  var wrong = List<Move>()
  for move in Move.all {
    make(tab, move)
    wait(3s)
    (is_riding, is_steered) = (is_on(tab, "Ride along"), tab.is_visible("Follow the action"))
    is_right = if move.zoom is some(zoom) {
      is_riding and not is_steered and follows_at(tab, usual_scale(tab) * zoom)
    } else {
      is_steered and not is_riding
    }

    if not is_right { wrong.push(move) }
    expect tab.texts(css(".rider h2")) == ["Blodwen Butterworth"] and is_on(tab, "Their tracks")

    // The next ride starts from the usual close-up, whatever became of this one.
    if is_riding { tab.click("Ride along") }
    tab.click("Ride along")
    wait(3s)
  }

  expect wrong == []
}

test "the closest ride keeps up with a speed demon at 5×, and carries on with someone else" {
  set_time_limit(15m)
  tab = ride_with_blodwen()
  for _ in 0..3 { tab.click("Zoom in") }
  tab.click("5×")
  while not tab.has_text(css(".doing"), "Tucking in") {
    wait(6s)
    expect follows_at(tab, 60.0) and tab.is_disabled("Zoom in")
  }

  tab.click("Someone else")
  wait(500ms)
  expect tab.texts(css(".rider h2")) == ["Sidney Chen"] and is_on(tab, "Ride along")
  expect follows_at(tab, 60.0)
}

test "after a drag has ended a ride, the view stays put, and then follows the action" {
  set_time_limit(15m)
  tab = ride_with_blodwen()
  tab.click("Pause")
  tab.click("Zoom in")
  make(tab, :drag)
  wait(3s)
  expect follows_at(tab, usual_scale(tab) * 2, right_of_middle: 100.0)

  tab.click("Follow the action")
  skip(tab, 5s)
  expect not is_on(tab, "Ride along") and not tab.is_visible("Follow the action")
  expect shows_the_frame(tab, usual_view(tab, 0, 27))

  tab.click("Ride along")
  wait(3s)
  expect follows_at(tab, usual_scale(tab))
}

test "a ride with nobody, begun while the GPU was away, doesn't swallow the viewer's zooms" {
  set_time_limit(15m)
  tab = open_village()
  tab.click("Pick a rider")
  wait(500ms)
  tab.lose_gpu(missing_for: 1s)
  tab.click("Close")
  tab.click("Ride along")
  wait(5s)
  tab.click("Zoom in")
  expect tab.count(css(".rider")) == 0 and tab.is_visible("Follow the action")
}

test "pressing Pick a rider again doesn't take the viewer's rider away" {
  set_time_limit(15m)
  tab = ride_with_blodwen()
  tab.click("Their tracks")
  tab.click("Pick a rider")
  wait(500ms)
  expect tab.texts(css(".rider h2")) == ["Blodwen Butterworth"]
  expect is_on(tab, "Ride along") and is_on(tab, "Their tracks")
}
